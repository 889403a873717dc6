// Checks a placement against the rules, with plain arithmetic and none of the package's own.

import hubs { End, Placement, Problem }

pub fn norm(vector: [F64]) -> F64 {
  var size = 0.0
  for x in vector { size = size.hypot(x) }
  size
}

// The combined pull of the other points on a hub at the last one, which needs no weight.
pub fn pull_on_last(points: [List<F64>], weights: [F64]) -> F64 {
  last = points[weights.size]
  var pull = List.filled(last.size, 0.0)
  for i, weight in weights {
    if points[i] == last { continue }
    span = List.filled_by(last.size, k => points[i][k] - last[k])
    for k, x in span { pull[k] += weight * x / norm(span) }
  }

  norm(pull)
}

pub fn position_of(problem: Problem, found: Placement, end: End) -> List<F64>? {
  match end {
    :hub(hub) => found.positions[hub]
    :point(point) => problem.points[point]
  }
}

// The total with each hub that has a position in `found` put at `layout`'s.
pub fn total_at(problem: Problem, found: Placement, layout: [List<F64>]) -> F64 {
  var total = 0.0
  for link in problem.links {
    if link.weight == 0.0 or position_of(problem, found, link.from) is none { continue }
    [from, to] = [link.from, link.to].map(end => match end {
      :hub(hub) => layout[hub]
      :point(point) => problem.points[point]
    }) else panic("a link has two ends")

    total += link.weight * norm(List.filled_by(from.size, k => to[k] - from[k]))
  }

  total
}

// The rules that hold however early the search was stopped.
pub fn expect_honest(problem: Problem, found: Placement) {
  for step in 1..found.totals.size { expect found.totals[step] <= found.totals[step - 1] }
  expect found.totals.last() == found.total and 0.0 <= found.gap <= found.total

  total = total_at(problem, found, found.positions.map(position => position else []))
  expect found.total.is_near(total, 1e-13 * total)
  if problem.start is some(start) {
    first = total_at(problem, found, start)
    expect found.totals[0].is_near(first, 1e-13 * first)
  }

  expect found.pulls.size == problem.links.size
  for index, link in problem.links {
    pull = found.pulls[index]
    expect pull.size == problem.dimension() and norm(pull) <= link.weight * (1.0 + 1e-14)
    if link.from == link.to or position_of(problem, found, link.from) is none {
      expect pull.all(x => x == 0.0)
    }
  }
}

pub fn expect_balanced(problem: Problem, found: Placement) {
  var net = List.filled(problem.hub_count, List.filled(problem.dimension(), 0.0))
  var strength = List.filled(problem.hub_count, 0.0)
  for index, link in problem.links {
    for (end, sign) in [(link.from, 1.0), (link.to, -1.0)] {
      :hub(hub) = end else continue
      for k, x in found.pulls[index] { net[hub][k] += sign * x }
      strength[hub] += link.weight
    }
  }

  for hub, pull in net { expect norm(pull) <= 1e-9 * strength[hub] }
}

// Each link that has a length pulls along it with its whole weight. If the pulls are balanced too,
// that shows that the layout is the best, without any use of the gap.
pub fn expect_taut(problem: Problem, found: Placement) {
  for index, link in problem.links {
    from = position_of(problem, found, link.from) else continue
    to = position_of(problem, found, link.to) else continue
    span = List.filled_by(from.size, k => to[k] - from[k])
    size = norm(span)
    if size == 0.0 { continue }
    miss = List.filled_by(span.size, k => found.pulls[index][k] - link.weight * (span[k] / size))
    rounding = 1e-15 * min(norm(from), norm(to)) / size
    expect norm(miss) <= link.weight * (1e-9 + rounding)
  }
}
