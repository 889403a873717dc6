// Examples of serving customers. The numbered cases are the owner's.

import hubs { Customer, Invalid, Link, Options, Problem, Service, Unsolved }
import math
import ../solver/moves
import ./helpers/examples { at, line, one_at_each }
import ./helpers/service_rules { Layout, expect_fair, served }

// Returns the position of each customer's hub.
fn sites(found: Service) -> Layout {
  found.served_by.map(server => {
    if server is some(:hub(hub)) { found.placement.positions[hub] } else { none }
  })
}

fn two_villages() -> Problem {
  points = line([0.0, 1.0, 2.0, 10.0, 11.0, 12.0])
  Problem { points, hub_count: 2, links: [], start: line([0.0, 1.0]) }
}

test "case 1: two hubs that start in one village end with one each" {
  found = served(two_villages(), one_at_each(two_villages()))
  expect found.placement.totals[0] == 31.0 and found.placement.total == 4.0
  expect sites(found) == [at(1.0), at(1.0), at(1.0), at(11.0), at(11.0), at(11.0)]
}

fn two_roads() -> Problem {
  points: List<List<F64>> = [[0.0, 0.0], [0.0, 1.0], [10.0, 0.0], [10.0, 1.0]]
  Problem { points, hub_count: 2, links: [], start: [[5.0, 0.0], [5.0, 1.0]] }
}

test "case 2: hubs that are each at a best place still leave a poor layout" {
  found = served(two_roads(), one_at_each(two_roads()))
  expect found.placement.totals[0] == 20.0 and found.placement.total == 2.0
  [a, b, c, d] = found.served_by else panic("there are four customers")
  expect a == b and c == d and a != c
}

test "case 3: an existing depot keeps the customer that's nearer to it" {
  points: List<List<F64>> = [[3.0, 4.0], [20.0, 0.0], [20.0, 5.0], [24.0, 3.0], [0.0, 0.0]]
  customers = List.filled_by(4, point => {
    Customer { point, weight: if point == 1 { 3.0 } else { 1.0 }, choices: [:point(4), :hub(0)] }
  })

  found = served(Problem { points, hub_count: 1, links: [] }, customers)
  expect found.served_by == [some(:point(4)), some(:hub(0)), some(:hub(0)), some(:hub(0))]
  expect found.placement.positions[0] == [20.0, 0.0] and found.placement.total == 15.0
  pull = found.placement.pulls[0]
  expect pull[0].is_near(0.6, 1e-15) and pull[1].is_near(0.8, 1e-15)
}

test "case 4: hubs swap places when one of them is tied to a plant" {
  problem = Problem {
    points: line([0.0, 1.0, 10.0, 12.0]),
    hub_count: 2,
    links: [Link { from: :hub(0), to: :point(0), weight: 2.0 }],
    start: line([10.0, 1.0]),
  }

  customers = [Customer { point: 1 }, Customer { point: 2, weight: 3.0 }, Customer { point: 3 }]
  found = served(problem, customers)
  expect found.placement.totals[0] == 22.0 and found.placement.total == 3.0
  expect found.placement.positions == [at(0.0), at(10.0)]
  expect found.served_by == [some(:hub(0)), some(:hub(1)), some(:hub(1))]
}

test "case 5: a spare hub is undetermined, and a customer of weight 0 anchors nothing" {
  problem = Problem { points: line([0.0, 5.0, 4.0]), hub_count: 3, links: [] }
  idle = Customer { point: 2, weight: 0.0 }
  found = served(problem, [Customer { point: 0 }, Customer { point: 1 }, idle])
  expect sites(found) == [at(0.0), at(5.0), at(5.0)]
  expect found.placement.undetermined().size == 1 and found.placement.total == 0.0

  alone = served(problem, [idle])
  expect alone.served_by == [none] and alone.placement.undetermined() == [0, 1, 2]
}

test "case 6: with no hubs, customers go to the first of their nearest depots" {
  problem = Problem { points: line([0.0, 10.0, 5.0, 1.0]), hub_count: 0, links: [] }
  found = served(problem, [
    Customer { point: 2, choices: [:point(1), :point(0)] },
    Customer { point: 3, weight: 2.0, choices: [:point(1)] },
  ])

  expect found.served_by == [some(:point(1)), some(:point(1))] and found.placement.total == 23.0
}

test "case 7: a bad customer is refused by its number" {
  var customers = one_at_each(two_villages())
  (bad, reason) = each(
    (Customer { point: 2, weight: -1.0 }, Invalid.customer_weight(2)),
    (Customer { point: 2, choices: some([]) }, Invalid.customer_no_choices(2)),
    (Customer { point: 2, choices: [:hub(2)] }, Invalid.customer_choice(2)),
    (Customer { point: 2, choices: [:point(6)] }, Invalid.customer_choice(2)),
    (Customer { point: 6 }, Invalid.customer_point(2)),
  )

  customers[2] = bad
  expect refusal(two_villages(), customers) == reason
}

test "case 7: customers with no list are refused if there are no hubs" {
  problem = Problem { ..two_villages(), hub_count: 0, start: none }
  expect refusal(problem, one_at_each(problem)) == :customer_no_choices(0)
}

fn refusal(problem: Problem, customers: [Customer]) -> Invalid? {
  _ = hubs.serve(problem, customers) catch Invalid(reason) { return reason }
  none
}

test "other bad input is refused as it is by place" {
  customers = one_at_each(two_villages())
  expect refusal(Problem { ..two_villages(), hub_count: 3 }, customers) == :start_count
  stray = Link { from: :hub(0), to: :hub(2) }
  expect refusal(Problem { ..two_villages(), links: [stray] }, customers) == :link_end(0)
  expect hubs.serve(two_villages(), customers, Options { tolerance: 2.0 }) fails Invalid.tolerance
}

test "when customers may not be shared out again, the hubs stay where they're the nearest" {
  customers = one_at_each(two_villages())
  options = Options { max_rounds: 0 }
  expect hubs.serve(two_villages(), customers, options) fails Unsolved.gap_too_wide
  found = hubs.serve_best_effort(two_villages(), customers, options)
  expect_fair(two_villages(), customers, found)
  expect found.placement.positions == [at(0.0), at(1.0)] and found.placement.totals == [31.0]

  // With this sharing, the second hub would save 11 by going to 10.
  expect 11.0 <= found.placement.gap <= 11.0 + 1e-12
  expect hubs.serve(two_villages(), customers, Options { max_rounds: 1 }).placement.total == 4.0
}

test "a move that the limit leaves open fails, unless it's within the tolerance" {
  customers = one_at_each(two_roads())
  options = Options { max_rounds: 0 }
  expect hubs.serve(two_roads(), customers, options) fails Unsolved.move_left
  expect hubs.serve_best_effort(two_roads(), customers, options).placement.total == 20.0
  expect hubs.serve(two_roads(), customers, Options { max_rounds: 1 }).placement.total == 2.0

  // A move saves 18 of the 20.
  expect hubs.serve(two_roads(), customers, Options { ..options, tolerance: 0.89 }) fails Unsolved
  expect hubs.serve(two_roads(), customers, Options { ..options, tolerance: 0.91 }) succeeds
}

test "hubs swap places when a customer may use only the one that's far away" {
  problem = Problem { points: line([0.0, 10.0]), hub_count: 2, links: [], start: line([0.0, 10.0]) }
  found = served(problem, [
    Customer { point: 0, weight: 5.0 },
    Customer { point: 1, weight: 5.0 },
    Customer { point: 0, choices: [:hub(1)] },
  ])

  expect found.placement.positions == [at(10.0), at(0.0)] and found.placement.total == 0.0
}

test "an undetermined hub takes along the hubs chained to it" {
  problem = Problem {
    points: line([0.0, 10.0]),
    hub_count: 3,
    links: [Link { from: :hub(1), to: :hub(2), weight: 100.0 }],
    start: line([0.0, 50.0, 90.0]),
  }

  found = served(problem, [Customer { point: 0, weight: 2.0 }, Customer { point: 1 }])
  expect found.placement.totals[0] == 10.0
  expect found.placement.positions == [at(0.0), at(10.0), at(10.0)]
}

test "a move saves the links of a chain that it leaves with no customers" {
  homes: List<List<F64>> = [[-3.0, 4.0], [-3.0, -4.0], [5.0, 4.0], [5.0, -4.0]]
  depots: List<List<F64>> = [[-3.0, 9.25], [-3.0, -9.25], [5.0, 9.25], [5.0, -9.25]]
  problem = Problem {
    points: homes + depots,
    hub_count: 2,
    links: [Link { from: :hub(0), to: :hub(1), weight: 6.0 }],
    start: [[0.0, 0.0], [2.0, 0.0]],
  }

  customers = List.filled_by(4, point => {
    Customer { point, weight: 5.0, choices: [:hub(point / 2), :point(4 + point)] }
  })

  // A swap sends everyone to a depot for 5 more, and saves the 12 of the link. The chain can then
  // go to one customer.
  found = served(problem, customers).placement
  expect found.totals[0] == 112.0 and found.totals.has(105.0) and found.total == 78.75
}

test "a customer of weight 0 that changes hubs doesn't use up the limit" {
  problem = Problem { ..two_villages(), start: line([5.0, 6.0]) }
  var customers = one_at_each(problem)
  customers.push(Customer { point: 6, weight: 0.0 })
  with_idle = Problem { ..problem, points: problem.points + line([5.75]) }
  found = hubs.serve(with_idle, customers, Options { max_rounds: 0 })
  expect found.placement.total == 4.0 and found.served_by[6] == :hub(0)
}

test "an outlier that comes first isn't refused" {
  problem = Problem { points: line([1e308, 0.0, 1.0, 2.0, 3.0]), hub_count: 1, links: [] }
  expect served(problem, one_at_each(problem)).placement.positions == [at(2.0)]
}

test "customers whose distance apart overflows are refused, unless each can have a hub" {
  one = Problem { points: line([-1e308, 1e308]), hub_count: 1, links: [] }
  expect hubs.serve(one, one_at_each(one)) fails Unsolved.too_large
  expect hubs.serve_best_effort(one, one_at_each(one)) fails Unsolved.too_large

  found = served(Problem { ..one, hub_count: 2 }, one_at_each(one)).placement
  expect found.positions == [at(-1e308), at(1e308)] and found.total == 0.0
}

test "with a finer tolerance, a very distant customer doesn't hide a poor layout" {
  points = line([0.0, 1.0, 2.0, 100.0, 101.0, 102.0, 1e12, 50.0])
  problem = Problem { points, hub_count: 2, links: [], start: line([0.0, -5.0]) }
  var customers = List.filled_by(7, point => Customer { point })
  customers[6].choices = [:point(7)]
  found = hubs.serve(problem, customers, Options { tolerance: 1e-12 }).placement
  expect found.positions == [at(101.0), at(1.0)] and found.total == 999_999_999_954.0
}

test "case 8: twenty hubs that start together end with a town each" {
  set_time_limit(120s)
  centers = List.filled_by(20, town => [100.0 * F64(town / 4), 100.0 * F64(town % 4)])
  points = List.filled_by(2000, i => {
    angle = math.tau * F64(i % 100) / 100.0
    point: List<F64> = [centers[i / 100][0] + angle.cos(), centers[i / 100][1] + angle.sin()]
    point
  })

  problem = Problem { points, hub_count: 20, links: [], start: List.filled(20, [0.0, 0.0]) }
  found = served(problem, one_at_each(problem))
  expect found.placement.total.is_near(2000.0, 1e-5)
  for i, site in sites(found) {
    expect found.served_by[i] == found.served_by[i - i % 100]
    [x, y] = (site else panic("a hub serves it")) else panic("it's in the plane")
    expect (x - centers[i / 100][0]).hypot(y - centers[i / 100][1]) <= 1e-6
  }
}

test "an undetermined hub takes over from one that a customer needs elsewhere" {
  start: List<List<F64>>? = each(none, some(line([0.0, 99.0])))
  problem = Problem { points: line([0.0, 10.0]), hub_count: 2, links: [], start }
  found = served(problem, [Customer { point: 0 }, Customer { point: 1, choices: [:hub(0)] }])
  expect found.placement.positions == [at(10.0), at(0.0)] and found.placement.total == 0.0
  expect found.served_by == [some(:hub(1)), some(:hub(0))]
  if start is not none { expect found.placement.totals[0] == 10.0 }
}

test "that move is left if customers may not be shared out again" {
  problem = Problem { points: line([0.0, 10.0]), hub_count: 2, links: [], start: line([0.0, 99.0]) }
  customers = [Customer { point: 0 }, Customer { point: 1, choices: [:hub(0)] }]
  expect hubs.serve(problem, customers, Options { max_rounds: 0 }) fails Unsolved.move_left
  stopped = hubs.serve_best_effort(problem, customers, Options { max_rounds: 0 }).placement
  expect stopped.positions == [at(0.0), none] and stopped.total == 10.0

  found = hubs.serve(problem, customers, Options { max_rounds: 1 }).placement
  expect found.positions == [at(10.0), at(0.0)] and found.total == 0.0
}

test "the search can end well above the best layout, which another start finds" {
  links = List.filled_by(2, hub => Link { from: :hub(hub), to: :point(hub), weight: 0.7 })
  problem = Problem { points: line([0.0, 2.0, 7.0]), hub_count: 2, links }
  customers = [Customer { point: 0 }, Customer { point: 1 }, Customer { point: 2, weight: 3.0 }]
  found = served(problem, customers).placement
  expect found.positions == [at(7.0), at(2.0)] and found.total.is_near(6.9, 1e-14)

  better = served(Problem { ..problem, start: line([2.0, 7.0]) }, customers).placement
  expect better.positions == [at(0.0), at(7.0)] and better.total.is_near(5.5, 1e-14)
}

test "an undetermined chain takes over from a hub, which can then close up its own link" {
  links = [Link { from: :hub(0), to: :hub(1), weight: 0.3 }, Link { from: :hub(2), to: :hub(3) }]
  problem = Problem {
    points: line([1.0, 2.0]),
    hub_count: 4,
    links,
    start: line([1.0, 2.0, 9.0, 9.0]),
  }

  found = served(problem, one_at_each(problem)).placement
  expect found.totals[0] == 0.3 and found.total == 0.0 and found.undetermined().is_empty()
}

test "a relay saves the links of a chain that it leaves with no customers" {
  problem = Problem {
    points: line([0.0, 10.0]),
    hub_count: 4,
    links: [Link { from: :hub(2), to: :hub(3), weight: 0.5 }],
  }

  // Hub 0 saves nothing by going to 10, but it's listed first there, and the chain then costs
  // nothing.
  customers = [
    Customer { point: 0, weight: 9.0, choices: [:hub(0), :hub(1)] },
    Customer { point: 1, choices: [:hub(0), :hub(3)] },
  ]

  moved = moves.improved(problem, customers, [at(0.0), none, at(20.0), at(10.0)], 0.9, :relays)
  expect moved == [at(10.0), at(0.0), at(20.0), at(10.0)]
}
