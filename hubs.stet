// Places one or several linked hubs so that the total weighted straight-line distance is least.

pub module

part serving, claims, proofs/serving

import math
import ./solver/demand
import ./solver/descent { Descent }
import ./solver/groups
import ./solver/problem as problems
import ./solver/search { search }
import ./solver/totals as sums
import ./solver/vectors { Vectors }

pub type End = problems.End
pub type Link = problems.Link
pub type Problem = problems.Problem
pub type Customer = demand.Customer
pub type Invalid = problems.Invalid

pub data Options {
  // The gap to reach, as a share of the total. Rounding keeps the gap above about 1e-14 of it.
  tolerance: F64 = 1e-9,
  // The most rounds of averaging for each group of linked hubs. The search ends without one too.
  // With customers, it's for each placing of the hubs, and also caps how often they're shared out
  // again.
  max_rounds: Size? = none,
}

pub data Placement {
  // Each hub's position, or none if it's undetermined: no chain of links joins it to a fixed point.
  positions: List<List<F64>?>,
  // The force that each link puts on its `from` end. Its `to` end feels the opposite.
  pulls: List<List<F64>>,
  // The sum of each link's weight times its length. Links among undetermined hubs add nothing.
  total: F64,
  // No layout has a total under `total - gap`.
  gap: F64,
  // The total at the start, and after each accepted step.
  totals: List<F64>,
}

// Returns the numbers of the hubs that have no position.
pub fn Placement.undetermined(self) -> List<Int> {
  claim every hub: Int {
    result.has(hub) == (0 <= hub < @positions.size and @positions[hub] is none)
  }

  var hubs = List<Int>()
  for hub, position in @positions {
    if position is none { hubs.push(hub) }
  }

  hubs
}

pub type Unsolved = too_large | gap_too_wide | move_left

Unsolved is Shown {
  fn text(self) -> Text {
    match self {
      :too_large => "a length or the total of the starting layout is too large for an F64"
      :gap_too_wide => "max_rounds or the precision of an F64 ran out before the tolerance was met"
      :move_left => "max_rounds ran out while moving a hub could still save more than the tolerance"
    }
  }
}

// Returns a placement whose gap is within the tolerance, or fails with :gap_too_wide.
pub fn place(problem: Problem, options: Options = Options {}) -> Placement
    fails Invalid | Unsolved {
  claim if succeeds { result.gap <= options.tolerance * result.total }
  claim (fails Invalid) == not is_sound(problem, options)
  claim if fails Invalid(reason) { is_true_reason(problem, options, reason) }
  claim if succeeds { has_anchored_positions(problem, result) }
  claim if succeeds { has_true_totals(problem, result) and never_rises(result) }
  claim if succeeds { identical(result, place_best_effort(problem, options)) }
  claim if fails Unsolved.gap_too_wide {
    found = place_best_effort(problem, options)
    not found.gap <= options.tolerance * found.total
  }

  claim never fails Unsolved.move_left

  placement = place_best_effort(problem, options)
  if not placement.gap <= options.tolerance * placement.total { fail Unsolved.gap_too_wide }
  placement
}

// Does the same search as `place`, but returns what it found however wide the gap is.
pub fn place_best_effort(problem: Problem, options: Options = Options {}) -> Placement
    fails Invalid | Unsolved {
  claim (fails Invalid) == not is_sound(problem, options)
  claim if fails Invalid(reason) { is_true_reason(problem, options, reason) }
  claim if succeeds { has_anchored_positions(problem, result) }
  claim if succeeds { has_true_totals(problem, result) and never_rises(result) }
  claim never fails Unsolved.gap_too_wide
  claim never fails Unsolved.move_left
  claim before search(_, _, max_rounds) { max_rounds == options.max_rounds }

  solve(problem, options, :move)
}

// With :stay, the search only supplies the pulls and the gap, and the hubs are left at their start.
// With :save, so is each group that wouldn't surely save by moving.
type Motion = move | save | stay

fn solve(problem: Problem, options: Options, motion: Motion) -> Placement fails Invalid | Unsolved {
  claim (fails Invalid) == not is_sound(problem, options)
  claim if fails Invalid(reason) { is_true_reason(problem, options, reason) }
  claim if succeeds { has_anchored_positions(problem, result) }
  claim if succeeds { has_true_totals(problem, result) and never_rises(result) }
  claim never fails Unsolved.gap_too_wide
  claim never fails Unsolved.move_left
  claim before search(_, _, max_rounds) { max_rounds == options.max_rounds }

  problems.check(problem)
  if not 0.0 <= options.tolerance <= 1.0 { fail Invalid.tolerance }

  is_anchored = groups.anchored_hubs(problem)
  var positions = Vectors.zeros(problem.hub_count, problem.dimension())
  var pulls = List.filled(problem.links.size, List.filled(problem.dimension(), 0.0))
  var floors = List<F64>(), histories = List<List<F64>>()
  all_groups = groups.split(problem, is_anchored)
  spec parts = all_groups
  spec var layouts = List<Vectors>()
  for at, group in take all_groups {
    invariant histories.size == at and layouts.size == at
    invariant every done in 0..at { sums.is_history(histories[done], parts[done], layouts[done]) }
    invariant every done in 0..at { positions.has_rows(parts[done].hubs, layouts[done]) }

    descent = Descent.new(take group.network, take group.start)
    if not descent.total().is_finite() { fail Unsolved.too_large }

    unmoved = if motion is :move { none } else { some(copy descent) }

    // Half the tolerance leaves room for rounding when the groups are added up.
    found = search(descent, options.tolerance / 2.0, options.max_rounds)
    is_saving = motion is :save
      and unmoved is some(start)
      and start.network.surely_falls(start.layout, found.descent.layout)
    kept = if is_saving { found.descent } else { unmoved else found.descent }
    positions.set_rows(group.hubs, kept.layout)
    spec layouts = layouts + [kept.layout]
    for index, source in group.sources {
      weight = problem.links[source.link].weight
      factor = if source.is_reversed { -weight } else { weight }
      vectors.add_scaled(edit pulls[source.link], factor, found.strains.vectors.at(index))
    }

    floors.push(found.floor)
    histories.push(kept.totals)
  }

  totals = side_by_side(histories)
  if not totals[0].is_finite() { fail Unsolved.too_large }

  // No group's total rises, and their exact sum is rounded once, which keeps its order.
  for step in 1..totals.size {
    if not totals[step] <= totals[step - 1] { panic("a sum rose though none of its parts did") }
  }

  total = totals[totals.size - 1]
  found_positions = List.filled_by(problem.hub_count, hub => {
    if is_anchored[hub] { some(copy positions.at(hub)) } else { none }
  })

  spec layout = found_positions.map(position => position else [])
  proof sums.histories_add_up(problem, is_anchored, layout, parts, layouts, histories, totals)
  gap = gap_between(total, math.exact_sum(floors))
  Placement { positions: found_positions, pulls, total, gap, totals }
}

// Returns the problem of one hub with a link to each point, in order. Without weights, each is 1.
pub fn lone_hub(points: [List<F64>], weights: List<F64>? = none) -> Problem fails Invalid {
  claim fails == (weights is some(given) and given.size != points.size)
  claim if fails { fails :weight_count }
  claim if succeeds {
    identical(result.points, points)
      and result.hub_count == 1
      and result.start is none
      and result.links.size == points.size
  }

  claim if succeeds {
    every point, link in result.links {
      link.from == :hub(0)
        and link.to == :point(point)
        and identical(link.weight, if weights is some(given) { given[point] } else { 1.0 })
    }
  }

  if weights is some(given) and given.size != points.size { fail Invalid.weight_count }
  links = List.filled_by(points.size, point => {
    weight = if weights is some(given) { given[point] } else { 1.0 }
    Link { from: :hub(0), to: :point(point), weight }
  })

  Problem { points, hub_count: 1, links }
}

// Returns the geometric median: the place with the least total weighted distance to the points.
// It's none if no point has any weight. If an F64 has too few digits for that place, it's the best
// that was found. Sound input only fails with :too_large.
pub fn median(points: [List<F64>], weights: List<F64>? = none) -> List<F64>?
    fails Invalid | Unsolved {
  claim never fails Unsolved.gap_too_wide
  claim never fails Unsolved.move_left
  claim if not (weights is some(given) and given.size != points.size) {
    (fails Invalid) == not problems.makes_sense(lone_hub(points, weights))
  }

  claim if succeeds and result is some(position) {
    every k, x in position { is_within_range(x, points, weights, k) }
  }

  claim if succeeds {
    found = place_best_effort(lone_hub(points, weights)).positions[0]
    (result is none) == (found is none)
      and if result is some(position) and found is some(best) {
        position.size == best.size and every k, x in best {
          if is_within_range(x, points, weights, k) { identical(position[k], x) }
        }
      }
  }

  var position = try place_best_effort(lone_hub(points, weights)).positions[0]

  // Rounding could leave a coordinate just out of range, where it's further from every point.
  for k in 0..position.size { position[k] = brought_in(position[k], points, weights, k) }
  position
}

// Returns the nearest number to x in the range of coordinate k of the points that have a weight.
fn brought_in(x: F64, points: [List<F64>], weights: List<F64>?, k: Size) -> F64 {
  claim is_within_range(result, points, weights, k)
  claim if is_within_range(x, points, weights, k) { identical(result, x) }

  var values = List<F64>()
  for i, point in points {
    invariant every done in 0..i {
      if has_weight(weights, done) {
        any value in values { identical(points[done].get(k), some(value)) }
      }
    }

    if weights is some(given) and not given[i] > 0.0 { continue }
    values.push(point[k])
  }

  if values.all(value => x < value) { return values.min() else panic("some point has a weight") }
  if values.all(value => x > value) { return values.max() else panic("some point has a weight") }
  x
}

// Among the points that have a weight, coordinate k is neither always above x nor always below it.
spec fn is_within_range(x: F64, points: [List<F64>], weights: List<F64>?, k: Int) -> Bool {
  (any i, point in points {
    has_weight(weights, i) and point.get(k) is some(low) and not x < low
  })
    and any i, point in points {
      has_weight(weights, i) and point.get(k) is some(high) and not x > high
    }
}

spec fn has_weight(weights: List<F64>?, point: Int) -> Bool {
  if weights is some(given) { given.get(point) is some(weight) and weight > 0.0 }
}

// Returns total - floor, rounded up. Rounding to the nearest could promise a higher floor.
fn gap_between(total: F64, floor: F64) -> F64 {
  // The floor or the gap is at least half of the total, so one of these subtractions is exact.
  gap = total - floor
  if total - gap > floor { gap.nextafter(total) } else { gap }
}

// Adds up the groups' totals step by step. A group that has finished stays at its last total.
fn side_by_side(histories: [List<F64>]) -> List<F64> {
  proved require every totals in histories { totals.size > 0 }
  claim sums.sums_the_ends(result, histories)

  var steps = 1
  for done, totals in histories {
    invariant steps >= 1 and every earlier in histories[..done] { earlier.size <= steps }

    steps = max(steps, totals.size)
  }

  List.filled_by(steps, step => {
    math.exact_sum(histories.map(totals => totals[min(step, totals.size - 1)]))
  })
}
