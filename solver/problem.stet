// What a caller asks for, and the check of it.

// One end of a link: a hub, counted from 0, or an index into the problem's points.
pub type End = hub(Int) | point(Int)

// A link costs its weight times its length. With a weight of 0, it's as if it weren't there.
pub data Link { from: End, to: End, weight: F64 = 1.0 }

pub data Problem {
  points: List<List<F64>>,
  hub_count: Size,
  links: List<Link>,
  // A layout to improve on, with a position for each hub. The answer is never worse than it.
  start: List<List<F64>>? = none,
}

// Why a problem was refused. Each number is an index into the list of that name.
pub type Invalid =
  | point_dimension(Int)
  | point_not_finite(Int)
  | link_end(Int)
  | link_weight(Int)
  | start_count
  | start_dimension(Int)
  | start_not_finite(Int)
  | weight_count
  | tolerance
  | customer_point(Int)
  | customer_weight(Int)
  | customer_choice(Int)
  | customer_no_choices(Int)

pub Invalid is Shown {
  fn text(self) -> Text {
    match self {
      :point_dimension(i) => "point {i} doesn't have as many coordinates as point 0"
      :point_not_finite(i) => "point {i} has a coordinate that isn't finite"
      :link_end(i) => "link {i} names a hub or a point that doesn't exist"
      :link_weight(i) => "link {i} has a weight that's negative or isn't finite"
      :start_count => "the start doesn't have one position for each hub"
      :start_dimension(i) => "the start of hub {i} has the wrong number of coordinates"
      :start_not_finite(i) => "the start of hub {i} has a coordinate that isn't finite"
      :weight_count => "there isn't one weight for each point"
      :tolerance => "the tolerance isn't from 0 to 1"
      :customer_point(i) => "customer {i} is at a point that doesn't exist"
      :customer_weight(i) => "customer {i} has a weight that's negative or isn't finite"
      :customer_choice(i) => "customer {i} lists a hub or a point that doesn't exist"
      :customer_no_choices(i) => "customer {i} has no choices that could serve it"
    }
  }
}

// The number of coordinates in a position. It's taken from the first one that the problem has.
pub fn Problem.dimension(self) -> Size {
  // The claims on refusals rest on this, or a wrong size here could refuse every problem.
  spec positions = @points + (@start else [])
  claim positions.is_empty() or any position in positions { position.size == result }

  if @points.first() is some(point) { return point.size }
  if @start is some(start) and start.first() is some(position) { return position.size }
  0
}

pub fn check(problem: Problem) fails Invalid {
  claim succeeds == makes_sense(problem)
  claim if fails reason { has_fault(problem, reason) }

  dimension = problem.dimension()
  for i, point in problem.points {
    if point.size != dimension { fail :point_dimension(i) }
    if not point.all(x => x.is_finite()) { fail :point_not_finite(i) }
  }

  for i, link in problem.links {
    if not (has_end(problem, link.from) and has_end(problem, link.to)) { fail :link_end(i) }
    if not link.weight.is_finite() or link.weight < 0.0 { fail :link_weight(i) }
  }

  start = problem.start else return
  if start.size != problem.hub_count { fail :start_count }
  for i, position in start {
    if position.size != dimension { fail :start_dimension(i) }
    if not position.all(x => x.is_finite()) { fail :start_not_finite(i) }
  }
}

// This is for a problem that the package has built from one that passed the check.
pub fn recheck(problem: Problem) {
  claim makes_sense(problem)

  check(problem) catch _ { panic("a problem that's built from a sound one is sound") }
}

pub fn has_end(problem: Problem, end: End) -> Bool {
  match end {
    :hub(hub) => 0 <= hub < problem.hub_count
    :point(point) => 0 <= point < problem.points.size
  }
}

// Gives each end a number of its own, to sort by.
pub fn key_of(end: End) -> Int {
  match end {
    :hub(hub) => hub
    :point(point) => -1 - point
  }
}

// Says whether the link costs nothing and has no pull, wherever its ends are.
pub fn Link.is_idle(self) -> Bool { @weight == 0.0 or @from == @to }

pub spec fn makes_sense(problem: Problem) -> Bool {
  are_positions(problem.points, problem.dimension())
    and (every link in problem.links { is_link_of(problem, link) })
    and (if problem.start is some(start) {
      start.size == problem.hub_count and are_positions(start, problem.dimension())
    })
}

// The problem really has the fault that the reason names, at the index that it gives.
pub spec fn has_fault(problem: Problem, reason: Invalid) -> Bool {
  start = problem.start else []
  match reason {
    :point_dimension(i) => problem.points.get(i) is some(at) and at.size != problem.dimension()
    :point_not_finite(i) => problem.points.get(i) is some(at) and any x in at { not x.is_finite() }
    :link_end(i) => problem.links.get(i) is some(link)
      and not (is_end_of(problem, link.from) and is_end_of(problem, link.to))
    :link_weight(i) =>
      problem.links.get(i) is some(link) and not (link.weight.is_finite() and link.weight >= 0.0)
    :start_count => problem.start is not none and start.size != problem.hub_count
    :start_dimension(i) => start.get(i) is some(at) and at.size != problem.dimension()
    :start_not_finite(i) => start.get(i) is some(at) and any x in at { not x.is_finite() }
    :weight_count | :tolerance => false
    :customer_point(_) | :customer_weight(_) | :customer_choice(_) | :customer_no_choices(_) =>
      false
  }
}

spec fn are_positions(positions: [List<F64>], dimension: Int) -> Bool {
  every position in positions {
    position.size == dimension and every x in position { x.is_finite() }
  }
}

spec fn is_link_of(problem: Problem, link: Link) -> Bool {
  is_end_of(problem, link.from)
    and is_end_of(problem, link.to)
    and link.weight.is_finite()
    and link.weight >= 0.0
}

pub spec fn is_end_of(problem: Problem, end: End) -> Bool {
  (if end is :hub(hub) { hub >= 0 and hub < problem.hub_count })
    and (if end is :point(point) { point >= 0 and point < problem.points.size })
}
