// Customers with numbers of very different sizes, and totals that rounding blurs.

import hubs { Customer, Link, Options, Problem, Unsolved }
import random
import ../solver/moves
import ./helpers/cases { Case, any_case, rescaled }
import ./helpers/examples { at, line, one_at_each }
import ./helpers/move_model { best_saving }
import ./helpers/service_rules { expect_fair, expect_fair_from_start, expect_from_start, served }

test "no move is left in any unit, even if the total rounds to 0" (seed: u32) {
  (length, weight) = each((-990, 300), (990, -990), (-300, 1000), (-660, -660), (0, -1000))
  case = any_case(seed, false)
  scaled = rescaled(case, (1.0).ldexp(length), (1.0).ldexp(weight))
  found = hubs.serve(scaled.problem, scaled.customers)
  expect_fair(scaled.problem, scaled.customers, found)

  layout = found.placement.positions.map(site => site.map(xs => xs.map(x => x.ldexp(-length))))
  expect best_saving(case, layout)
    <= 1e-9 * service_rules.total_of(case.problem, case.customers, layout)
}

test "an outlier doesn't keep the other customers from their nearest hubs" (seed: u32, grid: Bool) {
  var case = any_case(seed, grid)
  far = each(1e9, 1e16, 1e17, 1e40, 1e300)
  outlier = case.problem.points.size
  case.problem.points.push(List.filled(case.problem.dimension(), far))

  // No hub can remove this one's cost by going to it.
  case.problem.links.push(Link { from: :hub(0), to: :point(0), weight: 1.5 })
  case.customers.push(Customer { point: outlier, choices: [:hub(0)] })
  found = hubs.serve(case.problem, case.customers)
  expect_fair_from_start(case.problem, case.customers, found)
}

test "an outlier that comes first isn't refused" {
  problem = Problem { points: line([1e308, 0.0, 1.0, 2.0, 3.0]), hub_count: 1, links: [] }
  expect served(problem, one_at_each(problem)).placement.positions == [at(2.0)]
}

test "customers whose distance apart overflows are refused, unless each can have a hub" {
  one = Problem { points: line([-1e308, 1e308]), hub_count: 1, links: [] }
  expect hubs.serve(one, one_at_each(one)) fails Unsolved.too_large
  expect hubs.serve_best_effort(one, one_at_each(one)) fails Unsolved.too_large

  found = served(Problem { ..one, hub_count: 2 }, one_at_each(one)).placement
  expect found.positions == [at(-1e308), at(1e308)] and found.total == 0.0
}

test "with a finer tolerance, a very distant customer doesn't hide a poor layout" {
  points = line([0.0, 1.0, 2.0, 100.0, 101.0, 102.0, 1e12, 50.0])
  problem = Problem { points, hub_count: 2, links: [], start: line([0.0, -5.0]) }
  var customers = List.filled_by(7, point => Customer { point })
  customers[6].choices = [:point(7)]
  found = hubs.serve(problem, customers, Options { tolerance: 1e-12 }).placement
  expect found.positions == [at(101.0), at(1.0)] and found.total == 999_999_999_954.0
}

test "numbers of any size give an honest answer or a refusal" (seed: u32, grid: Bool) {
  var rng = random.new(seed), case = any_case(seed, grid)
  sizes = [5e-324, 1e-321, 1e-300, 1e-150, 0.1, 1.0, 1e17, 1e150, 1e300, 2e307]
  lengths = List.filled_by(2, _ => sizes[rng.below(sizes.size)])
  weights = List.filled_by(2, _ => sizes[rng.below(sizes.size)])
  for edit point in case.problem.points {
    size = lengths[rng.below(2)]
    for edit x in point { x = (x - 3.0) * size }
  }

  for edit link in case.problem.links { link.weight *= weights[rng.below(2)] }
  for edit customer in case.customers { customer.weight *= weights[rng.below(2)] }
  options = Options { max_rounds: if rng.below(2) == 0 { rng.below(5) } else { none } }
  found = hubs.serve_best_effort(case.problem, case.customers, options) catch Unsolved.too_large {
    return
  }

  expect_fair(case.problem, case.customers, found, pull_grain: 5e-324)
}

test "a step that only rounding makes costlier is left out of the totals" {
  points = line([2.5, 0.1, 1.3, 0.7])
  problem = Problem { points, hub_count: 2, links: [], start: line([0.4, 2.1]) }
  customers = one_at_each(problem)
  totals = hubs.serve(problem, customers).placement.totals
  expect totals == [1.7999999999999998, 1.7999999999999998, 1.2]
}

// The start's total comes to 3.0999999999999996 with its own sharing, and the answer's to 3.1.
test "an answer that ties with the start isn't given a higher total" {
  points = line([3.9, 3.3, 2.3, 0.3, 2.8])
  problem = Problem { points, hub_count: 2, links: [], start: line([1.6, 3.3]) }
  customers = one_at_each(problem)
  found = hubs.serve(problem, customers)
  expect_fair(problem, customers, found)
  expect found.placement.totals.all(total => total == 3.1)
}

test "the totals never rise when ties are rounded" (seed: u32) {
  Case { problem, customers } = rescaled(any_case(seed, true), 0.1, each(1.0, 0.3))
  found = hubs.serve(problem, customers)
  expect_fair_from_start(problem, customers, found)
}

test "a chain counts in the start's total if it's a customer's nearest by the last digit" {
  far = 6.0 * 0.1
  problem = Problem {
    points: [[far, 0.5]],
    hub_count: 3,
    links: [Link { from: :hub(1), to: :hub(2) }],
    start: [[0.2, far], [0.5, -0.9], [0.5, 0.1]],
  }

  found = hubs.serve(problem, [Customer { point: 0 }])
  expect found.placement.totals[0].is_near(1.0 + (0.17).sqrt(), 1e-15)
  expect_from_start(problem, [Customer { point: 0 }], found)
}

test "a call with tiny coordinates ends, in both forms" {
  problem = Problem {
    points: [[8e-320, -3e-320], [-6e-320, -7e-320], [9e-320, 1e-320]],
    hub_count: 2,
    links: [Link { from: :hub(0), to: :hub(1) }],
  }

  customers = [Customer { point: 0 }, Customer { point: 1, weight: 3.0 }, Customer { point: 2 }]
  expect hubs.serve(problem, customers) fails Unsolved.gap_too_wide
  found = hubs.serve_best_effort(problem, customers)
  expect_fair(problem, customers, found)
  expect found.placement.undetermined().is_empty() and found.placement.total < 1.9e-319
}

// Hubs in a chain, and customers on a grid whose step is `length`.
fn on_a_small_grid(seed: u32, side: Int, length: F64, weight: F64) -> Case {
  var rng = random.new(seed)
  points = List.filled_by(3 + rng.below(4), _ => List.filled_by(2, _ => F64(rng.below(side))))
  links = List.filled_by(1 + rng.below(3), hub => {
    Link { from: :hub(hub), to: :hub(hub + 1), weight: 0.3 + rng.float() }
  })

  customers =
    List.filled_by(points.size, point => Customer { point, weight: 0.5 + 2.0 * rng.float() })
  rescaled(
    Case { problem: Problem { points, hub_count: links.size + 1, links }, customers },
    length,
    weight,
  )
}

test "every call ends with no move left, however few digits there are" (seed: u32) {
  (length, weight) = each((5e-324, 1.0), (5e-324, 1e-100), (1e-322, 1e-3), (5e-324, 5e-324))
  Case { problem, customers } = on_a_small_grid(seed, each(4, 6, 30), length, weight)
  found = hubs.serve_best_effort(problem, customers)
  expect_fair(problem, customers, found, pull_grain: 5e-324)
  expect moves.improved(problem, customers, found.placement.positions, 1e-9) is none
}
