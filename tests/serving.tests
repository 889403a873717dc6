// Examples of serving customers.

import hubs { Customer, Invalid, Link, Options, Problem, Service, Unsolved }
import math
import ./helpers/examples { at, line, one_at_each }
import ./helpers/service_rules { Layout, expect_fair, served }

// Returns the position of each customer's hub.
fn sites(found: Service) -> Layout {
  found.served_by.map(server => {
    if server is some(:hub(hub)) { found.placement.positions[hub] } else { none }
  })
}

fn two_villages() -> Problem {
  points = line([0.0, 1.0, 2.0, 10.0, 11.0, 12.0])
  Problem { points, hub_count: 2, links: [], start: line([0.0, 1.0]) }
}

test "two hubs that start in one village end with one each" {
  found = served(two_villages(), one_at_each(two_villages()))
  expect found.placement.totals[0] == 31.0 and found.placement.total == 4.0
  expect sites(found) == [at(1.0), at(1.0), at(1.0), at(11.0), at(11.0), at(11.0)]
}

test "an existing depot keeps the customer that's nearer to it" {
  points: List<List<F64>> = [[3.0, 4.0], [20.0, 0.0], [20.0, 5.0], [24.0, 3.0], [0.0, 0.0]]
  customers = List.filled_by(4, point => {
    Customer { point, weight: if point == 1 { 3.0 } else { 1.0 }, choices: [:point(4), :hub(0)] }
  })

  found = served(Problem { points, hub_count: 1, links: [] }, customers)
  expect found.served_by == [some(:point(4)), some(:hub(0)), some(:hub(0)), some(:hub(0))]
  expect found.placement.positions[0] == [20.0, 0.0] and found.placement.total == 15.0
  pull = found.placement.pulls[0]
  expect pull[0].is_near(0.6, 1e-15) and pull[1].is_near(0.8, 1e-15)
}

test "a spare hub is undetermined, and a customer of weight 0 anchors nothing" {
  problem = Problem { points: line([0.0, 5.0, 4.0]), hub_count: 3, links: [] }
  idle = Customer { point: 2, weight: 0.0 }
  found = served(problem, [Customer { point: 0 }, Customer { point: 1 }, idle])
  expect sites(found) == [at(0.0), at(5.0), at(5.0)]
  expect found.placement.undetermined().size == 1 and found.placement.total == 0.0

  alone = served(problem, [idle])
  expect alone.served_by == [none] and alone.placement.undetermined() == [0, 1, 2]
}

test "with no hubs, customers go to the first of their nearest depots" {
  problem = Problem { points: line([0.0, 10.0, 5.0, 1.0]), hub_count: 0, links: [] }
  found = served(problem, [
    Customer { point: 2, choices: [:point(1), :point(0)] },
    Customer { point: 3, weight: 2.0, choices: [:point(1)] },
  ])

  expect found.served_by == [some(:point(1)), some(:point(1))] and found.placement.total == 23.0
}

test "a bad customer is refused by its number" {
  var customers = one_at_each(two_villages())
  (bad, reason) = each(
    (Customer { point: 2, weight: -1.0 }, Invalid.customer_weight(2)),
    (Customer { point: 2, choices: some([]) }, Invalid.customer_no_choices(2)),
    (Customer { point: 2, choices: [:hub(2)] }, Invalid.customer_choice(2)),
    (Customer { point: 2, choices: [:point(6)] }, Invalid.customer_choice(2)),
    (Customer { point: 6 }, Invalid.customer_point(2)),
  )

  customers[2] = bad
  expect refusal(two_villages(), customers) == reason
}

test "customers with no list are refused if there are no hubs" {
  problem = Problem { ..two_villages(), hub_count: 0, start: none }
  expect refusal(problem, one_at_each(problem)) == :customer_no_choices(0)
}

fn refusal(problem: Problem, customers: [Customer]) -> Invalid? {
  _ = hubs.serve(problem, customers) catch Invalid(reason) { return reason }
  none
}

test "other bad input is refused as it is by place" {
  customers = one_at_each(two_villages())
  expect refusal(Problem { ..two_villages(), hub_count: 3 }, customers) == :start_count
  stray = Link { from: :hub(0), to: :hub(2) }
  expect refusal(Problem { ..two_villages(), links: [stray] }, customers) == :link_end(0)
  expect hubs.serve(two_villages(), customers, Options { tolerance: 2.0 }) fails Invalid.tolerance
}

test "when customers may not be shared out again, the hubs stay where they're the nearest" {
  customers = one_at_each(two_villages())
  options = Options { max_rounds: 0 }
  expect hubs.serve(two_villages(), customers, options) fails Unsolved.gap_too_wide
  found = hubs.serve_best_effort(two_villages(), customers, options)
  expect_fair(two_villages(), customers, found)
  expect found.placement.positions == [at(0.0), at(1.0)] and found.placement.totals == [31.0]

  // With this sharing, the second hub would save 11 by going to 10.
  expect 11.0 <= found.placement.gap <= 11.0 + 1e-12
  expect hubs.serve(two_villages(), customers, Options { max_rounds: 1 }).placement.total == 4.0
}

test "a customer of weight 0 that changes hubs doesn't use up the limit" {
  problem = Problem { ..two_villages(), start: line([5.0, 6.0]) }
  var customers = one_at_each(problem)
  customers.push(Customer { point: 6, weight: 0.0 })
  with_idle = Problem { ..problem, points: problem.points + line([5.75]) }
  found = hubs.serve(with_idle, customers, Options { max_rounds: 0 })
  expect found.placement.total == 4.0 and found.served_by[6] == :hub(0)
}

test "twenty hubs that start together end with a town each" {
  set_time_limit(120s)
  centers = List.filled_by(20, town => [100.0 * F64(town / 4), 100.0 * F64(town % 4)])
  points = List.filled_by(2000, i => {
    angle = math.tau * F64(i % 100) / 100.0
    point: List<F64> = [centers[i / 100][0] + angle.cos(), centers[i / 100][1] + angle.sin()]
    point
  })

  problem = Problem { points, hub_count: 20, links: [], start: List.filled(20, [0.0, 0.0]) }
  found = served(problem, one_at_each(problem))
  expect found.placement.total.is_near(2000.0, 1e-5)
  for i, site in sites(found) {
    expect found.served_by[i] == found.served_by[i - i % 100]
    [x, y] = (site else panic("a hub serves it")) else panic("it's in the plane")
    expect (x - centers[i / 100][0]).hypot(y - centers[i / 100][1]) <= 1e-6
  }
}
