// Checks a placement against the rules, with plain arithmetic and none of the package's own.

import hubs { End, Placement, Problem }

pub fn norm(vector: [F64]) -> F64 {
  var size = 0.0
  for x in vector { size = size.hypot(x) }
  size
}

// The combined pull of the other points on a hub at the last one, which needs no weight.
pub fn pull_on_last(points: [List<F64>], weights: [F64]) -> F64 {
  last = points[weights.size]
  var pull = List.filled(last.size, 0.0)
  for i, weight in weights {
    if points[i] == last { continue }
    span = List.filled_by(last.size, k => points[i][k] - last[k])
    for k, x in span { pull[k] += weight * x / norm(span) }
  }

  norm(pull)
}

pub fn position_of(problem: Problem, found: Placement, end: End) -> List<F64>? {
  match end {
    :hub(hub) => found.positions[hub]
    :point(point) => problem.points[point]
  }
}

// The total with each hub that has a position in `found` put at `layout`'s.
pub fn total_at(problem: Problem, found: Placement, layout: [List<F64>]) -> F64 {
  // Each cost is kept as a number near 1 and a power of two, so that none of them underflows.
  var costs = List<(F64, Int)>()
  for link in problem.links {
    if link.weight == 0.0 or position_of(problem, found, link.from) is none { continue }
    [from, to] = [link.from, link.to].map(end => match end {
      :hub(hub) => layout[hub]
      :point(point) => problem.points[point]
    }) else panic("a link has two ends")

    if from == to { continue }
    span = List.filled_by(from.size, k => to[k] - from[k])
    span_power = norm(span).frexp().1
    (weight, weight_power) = link.weight.frexp()
    costs.push((weight * norm(span.map(x => x.ldexp(-span_power))), span_power + weight_power))
  }

  top = costs.map(((_, power)) => power).max() else return 0.0
  costs.sum(((cost, power)) => cost.ldexp(power - top)).ldexp(top)
}

// The rules that hold however early the search was stopped. `pull_grain` is for weights so small
// that a pull's coordinates have only a digit or two.
pub fn expect_honest(problem: Problem, found: Placement, pull_grain: F64 = 0.0) {
  for step in 1..found.totals.size { expect found.totals[step] <= found.totals[step - 1] }
  expect found.totals.last() == found.total and 0.0 <= found.gap <= found.total

  // Each group's total is an F64, so it's a multiple of the smallest one.
  grain = 5e-324 * F64(problem.hub_count + 1)
  total = total_at(problem, found, found.positions.map(position => position else []))
  expect found.total.is_near(total, max(1e-13 * total, grain))
  if problem.start is some(start) {
    first = total_at(problem, found, start)
    expect found.totals[0].is_near(first, max(1e-13 * first, grain))
  }

  expect found.pulls.size == problem.links.size
  for index, link in problem.links {
    pull = found.pulls[index]
    expect pull.size == problem.dimension()
    expect norm(pull) <= link.weight * (1.0 + 1e-14) + pull_grain
    if link.from == link.to or position_of(problem, found, link.from) is none {
      expect pull.all(x => x == 0.0)
    }
  }
}

pub fn expect_balanced(problem: Problem, found: Placement) {
  var net = List.filled(problem.hub_count, List.filled(problem.dimension(), 0.0))
  var strength = List.filled(problem.hub_count, 0.0)
  for index, link in problem.links {
    for (end, sign) in [(link.from, 1.0), (link.to, -1.0)] {
      :hub(hub) = end else continue
      for k, x in found.pulls[index] { net[hub][k] += sign * x }
      strength[hub] += link.weight
    }
  }

  for hub, pull in net { expect norm(pull) <= 1e-9 * strength[hub] }
}

// Each link that has a length pulls along it with its whole weight. If the pulls are balanced too,
// that shows that the layout is the best, without any use of the gap.
pub fn expect_taut(problem: Problem, found: Placement) {
  for index, link in problem.links {
    from = position_of(problem, found, link.from) else continue
    to = position_of(problem, found, link.to) else continue
    span = List.filled_by(from.size, k => to[k] - from[k])
    size = norm(span)
    if size == 0.0 { continue }
    miss = List.filled_by(span.size, k => found.pulls[index][k] - link.weight * (span[k] / size))
    rounding = 1e-15 * min(norm(from), norm(to)) / size
    expect norm(miss) <= link.weight * (1e-9 + rounding)
  }
}

// Each hub that has no link to another is exactly on any point that outweighs the rest of its
// links.
pub fn expect_held(problem: Problem, found: Placement) {
  for hub, position in found.positions {
    var points = List<List<F64>>(), weights = List<F64>(), is_lone = true
    for link in problem.links {
      if link.weight == 0.0 or (link.from == :hub(hub)) == (link.to == :hub(hub)) { continue }
      match if link.from == :hub(hub) { link.to } else { link.from } {
        :hub(_) => is_lone = false
        :point(point) => {
          points.push(problem.points[point])
          weights.push(link.weight)
        }
      }
    }

    if not is_lone { continue }
    for point in points {
      var own = 0.0, rest = 0.0
      for i, weight in weights {
        if points[i] == point { own += weight } else { rest += weight }
      }

      if own > pull_on_last(points + [point], weights) + 1e-12 * rest { expect position == point }
    }
  }
}
