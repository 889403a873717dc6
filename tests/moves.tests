// The moves that get hubs out of a poor layout: examples first, and then generated problems, which
// are checked against a model that tries every move.

import hubs { Customer, Link, Options, Problem, Unsolved }
import ../solver/moves
import ./helpers/cases { any_case, with_spare_hubs }
import ./helpers/examples { at, line, one_at_each }
import ./helpers/move_model { best_saving }
import ./helpers/service_rules { expect_fair_from_start, served }

fn two_roads() -> Problem {
  points: List<List<F64>> = [[0.0, 0.0], [0.0, 1.0], [10.0, 0.0], [10.0, 1.0]]
  Problem { points, hub_count: 2, links: [], start: [[5.0, 0.0], [5.0, 1.0]] }
}

test "hubs that are each at a best place still leave a poor layout" {
  found = served(two_roads(), one_at_each(two_roads()))
  expect found.placement.totals[0] == 20.0 and found.placement.total == 2.0
  [a, b, c, d] = found.served_by else panic("there are four customers")
  expect a == b and c == d and a != c
}

test "a move that the limit leaves open fails, unless it's within the tolerance" {
  customers = one_at_each(two_roads())
  options = Options { max_rounds: 0 }
  expect hubs.serve(two_roads(), customers, options) fails Unsolved.move_left
  expect hubs.serve_best_effort(two_roads(), customers, options).placement.total == 20.0
  expect hubs.serve(two_roads(), customers, Options { max_rounds: 1 }).placement.total == 2.0

  // A move saves 18 of the 20.
  expect hubs.serve(two_roads(), customers, Options { ..options, tolerance: 0.89 }) fails Unsolved
  expect hubs.serve(two_roads(), customers, Options { ..options, tolerance: 0.91 }) succeeds
}

test "hubs swap places when one of them is tied to a plant" {
  problem = Problem {
    points: line([0.0, 1.0, 10.0, 12.0]),
    hub_count: 2,
    links: [Link { from: :hub(0), to: :point(0), weight: 2.0 }],
    start: line([10.0, 1.0]),
  }

  customers = [Customer { point: 1 }, Customer { point: 2, weight: 3.0 }, Customer { point: 3 }]
  found = served(problem, customers)
  expect found.placement.totals[0] == 22.0 and found.placement.total == 3.0
  expect found.placement.positions == [at(0.0), at(10.0)]
  expect found.served_by == [some(:hub(0)), some(:hub(1)), some(:hub(1))]
}

test "hubs swap places when a customer may use only the one that's far away" {
  problem = Problem { points: line([0.0, 10.0]), hub_count: 2, links: [], start: line([0.0, 10.0]) }
  found = served(problem, [
    Customer { point: 0, weight: 5.0 },
    Customer { point: 1, weight: 5.0 },
    Customer { point: 0, choices: [:hub(1)] },
  ])

  expect found.placement.positions == [at(10.0), at(0.0)] and found.placement.total == 0.0
}

test "an undetermined hub takes along the hubs chained to it" {
  problem = Problem {
    points: line([0.0, 10.0]),
    hub_count: 3,
    links: [Link { from: :hub(1), to: :hub(2), weight: 100.0 }],
    start: line([0.0, 50.0, 90.0]),
  }

  found = served(problem, [Customer { point: 0, weight: 2.0 }, Customer { point: 1 }])
  expect found.placement.totals[0] == 10.0
  expect found.placement.positions == [at(0.0), at(10.0), at(10.0)]
}

test "a move saves the links of a chain that it leaves with no customers" {
  homes: List<List<F64>> = [[-3.0, 4.0], [-3.0, -4.0], [5.0, 4.0], [5.0, -4.0]]
  depots: List<List<F64>> = [[-3.0, 9.25], [-3.0, -9.25], [5.0, 9.25], [5.0, -9.25]]
  problem = Problem {
    points: homes + depots,
    hub_count: 2,
    links: [Link { from: :hub(0), to: :hub(1), weight: 6.0 }],
    start: [[0.0, 0.0], [2.0, 0.0]],
  }

  customers = List.filled_by(4, point => {
    Customer { point, weight: 5.0, choices: [:hub(point / 2), :point(4 + point)] }
  })

  // A swap sends everyone to a depot for 5 more, and saves the 12 of the link. The chain can then
  // go to one customer.
  found = served(problem, customers).placement
  expect found.totals[0] == 112.0 and found.totals.has(105.0) and found.total == 78.75
}

test "an undetermined hub takes over from one that a customer needs elsewhere" {
  start: List<List<F64>>? = each(none, some(line([0.0, 99.0])))
  problem = Problem { points: line([0.0, 10.0]), hub_count: 2, links: [], start }
  found = served(problem, [Customer { point: 0 }, Customer { point: 1, choices: [:hub(0)] }])
  expect found.placement.positions == [at(10.0), at(0.0)] and found.placement.total == 0.0
  expect found.served_by == [some(:hub(1)), some(:hub(0))]
  if start is not none { expect found.placement.totals[0] == 10.0 }
}

test "that move is left if customers may not be shared out again" {
  problem = Problem { points: line([0.0, 10.0]), hub_count: 2, links: [], start: line([0.0, 99.0]) }
  customers = [Customer { point: 0 }, Customer { point: 1, choices: [:hub(0)] }]
  expect hubs.serve(problem, customers, Options { max_rounds: 0 }) fails Unsolved.move_left
  stopped = hubs.serve_best_effort(problem, customers, Options { max_rounds: 0 }).placement
  expect stopped.positions == [at(0.0), none] and stopped.total == 10.0

  found = hubs.serve(problem, customers, Options { max_rounds: 1 }).placement
  expect found.positions == [at(10.0), at(0.0)] and found.total == 0.0
}

test "an undetermined chain takes over from a hub, which can then close up its own link" {
  links = [Link { from: :hub(0), to: :hub(1), weight: 0.3 }, Link { from: :hub(2), to: :hub(3) }]
  problem = Problem {
    points: line([1.0, 2.0]),
    hub_count: 4,
    links,
    start: line([1.0, 2.0, 9.0, 9.0]),
  }

  found = served(problem, one_at_each(problem)).placement
  expect found.totals[0] == 0.3 and found.total == 0.0 and found.undetermined().is_empty()
}

test "a relay saves the links of a chain that it leaves with no customers" {
  problem = Problem {
    points: line([0.0, 10.0]),
    hub_count: 4,
    links: [Link { from: :hub(2), to: :hub(3), weight: 0.5 }],
  }

  // Hub 0 saves nothing by going to 10, but it's listed first there, and the chain then costs
  // nothing.
  customers = [
    Customer { point: 0, weight: 9.0, choices: [:hub(0), :hub(1)] },
    Customer { point: 1, choices: [:hub(0), :hub(3)] },
  ]

  moved = moves.by_relay(problem, customers, [at(0.0), none, at(20.0), at(10.0)], 0.9)
  expect moved == [at(10.0), at(0.0), at(20.0), at(10.0)]
}

test "the search can end well above the best layout, which another start finds" {
  links = List.filled_by(2, hub => Link { from: :hub(hub), to: :point(hub), weight: 0.7 })
  problem = Problem { points: line([0.0, 2.0, 7.0]), hub_count: 2, links }
  customers = [Customer { point: 0 }, Customer { point: 1 }, Customer { point: 2, weight: 3.0 }]
  found = served(problem, customers).placement
  expect found.positions == [at(7.0), at(2.0)] and found.total.is_near(6.9, 1e-14)

  better = served(Problem { ..problem, start: line([2.0, 7.0]) }, customers).placement
  expect better.positions == [at(0.0), at(7.0)] and better.total.is_near(5.5, 1e-14)
}

test "the search ends with no move that saves more than the tolerance" (seed: u32, grid: Bool) {
  case = any_case(seed, grid)
  tolerance = each(1e-9, 0.05)
  found = hubs.serve(case.problem, case.customers, Options { tolerance })
  expect_fair_from_start(case.problem, case.customers, found)
  expect best_saving(case, found.placement.positions) <= (tolerance + 1e-14) * found.placement.total
}

test "no move is left when there are hubs to spare" (seed: u32, grid: Bool) {
  case = with_spare_hubs(seed, grid)
  found = hubs.serve(case.problem, case.customers)
  expect_fair_from_start(case.problem, case.customers, found)
  expect best_saving(case, found.placement.positions) <= (1e-9 + 1e-14) * found.placement.total
}

test "the best move is found from any layout, however narrowly it counts" (seed: u32, grid: Bool) {
  case = if each(false, true) { with_spare_hubs(seed, grid) } else { any_case(seed, grid) }
  found = hubs.serve_best_effort(case.problem, case.customers, Options { max_rounds: 0 }).placement
  share = if found.total == 0.0 { 0.0 } else { best_saving(case, found.positions) / found.total }
  expect moves.improved(case.problem, case.customers, found.positions, share + 1e-12) is none
  if share > 1e-12 {
    expect moves.improved(case.problem, case.customers, found.positions, share - 1e-12) is not none
  }
}
