// Examples of numbering the hubs from west to east.

import hubs { Customer, End, Link, Options, Problem, Unsolved }
import random
import ./helpers/examples { at, line, one_at_each, weighing }
import ./helpers/service_rules { expect_fair, linked, served }

fn by_hubs(numbers: [Int]) -> List<End?> { numbers.map(hub => some(End.hub(hub))) }

fn three_villages() -> Problem {
  Problem {
    points: line([20.0, 21.0, 22.0, 0.0, 1.0, 2.0, 10.0, 11.0, 12.0]),
    hub_count: 3,
    links: [],
  }
}

test "hubs are numbered along the line, however the customers are listed" {
  customers = one_at_each(three_villages())
  found = served(three_villages(), customers)
  expect found.placement.positions == [at(1.0), at(11.0), at(21.0)]
  expect found.served_by == by_hubs([2, 2, 2, 0, 0, 0, 1, 1, 1]) and found.placement.total == 6.0
  expect served(three_villages(), customers.reversed()).placement.positions
    == found.placement.positions
}

test "where first coordinates are equal, the second decides" {
  points: List<List<F64>> = [[0.0, 40.0], [3.0, 44.0], [0.0, 0.0], [4.0, 3.0]]
  found = served(Problem { points, hub_count: 2, links: [] }, weighing([3.0, 1.0, 2.0, 1.0]))
  expect found.placement.positions == [some(points[2]), some(points[0])]
  expect found.served_by == by_hubs([1, 1, 0, 0]) and found.placement.total == 10.0
  pull = found.placement.pulls[1]
  expect pull[0].is_near(0.6, 1e-15) and pull[1].is_near(0.8, 1e-15)
}

test "where the first two are equal, the third decides" {
  points: List<List<F64>> = [[0.0, 0.0, 50.0], [2.0, 3.0, 56.0], [0.0, 0.0, 0.0], [1.0, 2.0, 2.0]]
  found = served(Problem { points, hub_count: 2, links: [] }, weighing([4.0, 1.0, 3.0, 1.0]))
  expect found.placement.positions == [some(points[2]), some(points[0])]
  expect found.served_by == by_hubs([1, 1, 0, 0]) and found.placement.total == 10.0
}

test "undetermined hubs come last" {
  problem = Problem { points: line([5.0, 0.0, 4.0]), hub_count: 4, links: [] }
  found = served(problem, weighing([2.0, 1.0, 0.0]))
  expect found.placement.positions == [at(0.0), at(5.0), none, none]
  expect found.served_by == by_hubs([1, 0, 1]) and found.placement.total == 0.0
}

test "the README's two new depots for six shops" {
  points: List<List<F64>> = [
    [0.0, 0.0],
    [3.0, 4.0],
    [20.0, 0.0],
    [20.0, 5.0],
    [24.0, 3.0],
    [0.0, 40.0],
    [0.0, 42.0],
  ]

  found = served(Problem { points, hub_count: 2, links: [] }, [
    Customer { point: 1, choices: [:point(0), :hub(0), :hub(1)] },
    Customer { point: 2, weight: 3.0 },
    Customer { point: 3 },
    Customer { point: 4 },
    Customer { point: 5, weight: 2.0 },
    Customer { point: 6 },
  ])

  expect found.placement.positions == [some(points[5]), some(points[2])]
  expect found.served_by[0] == :point(0) and found.served_by[1..] == by_hubs([1, 1, 1, 0, 0])
  expect found.placement.total == 17.0
}

fn to_point(hub: Int, point: Int, weight: F64 = 1.0) -> Link {
  Link { from: :hub(hub), to: :point(point), weight }
}

test "the pulls of the links to a plant go by the new numbers" {
  links = [to_point(0, 2), to_point(1, 2)]
  problem = Problem { points: line([10.0, -6.0, 0.0]), hub_count: 2, links }
  found = served(problem, weighing([5.0, 3.0]))
  expect found.placement.positions == [at(-6.0), at(10.0)]
  expect found.served_by == by_hubs([1, 0]) and found.placement.total == 16.0
  expect found.placement.pulls[0] == [1.0] and found.placement.pulls[1] == [-1.0]
}

test "with a start, the numbers are the caller's" {
  points = line([0.0, 1.0, 2.0, 10.0, 11.0, 12.0])
  problem = Problem { points, hub_count: 2, links: [], start: line([12.0, 0.0]) }
  found = served(problem, one_at_each(problem)).placement
  expect found.positions == [at(11.0), at(1.0)] and found.total == 4.0
}

test "a search that's cut short still numbers its hubs" {
  customers = one_at_each(three_villages())
  options = Options { max_rounds: each(0, 1, 2) }
  found = hubs.serve_best_effort(three_villages(), customers, options)
  expect_fair(three_villages(), customers, found)
  [some(west), some(middle), some(east)] = found.placement.positions else panic("all are placed")
  expect west[0] < middle[0] < east[0]
}

test "with no customers, the hubs keep their numbers" {
  links = [to_point(1, 0)]
  problem = Problem { points: line([0.0]), hub_count: 2, links }
  expect hubs.place(problem).positions == [none, at(0.0)]
  expect served(problem, []).placement.positions == [none, at(0.0)]
}

test "a hub that's tied to a plant, or is a customer's only choice, keeps its number" {
  problem = Problem { points: line([10.0, 0.0, 12.0]), hub_count: 2, links: [] }
  tied = served(Problem { ..problem, links: [to_point(0, 2)] }, weighing([5.0, 3.0]))
  expect tied.placement.positions == [at(10.0), at(0.0)] and tied.placement.total == 2.0

  listed = served(problem, weighing([5.0, 3.0]) + [Customer { point: 2, choices: [:hub(0)] }])
  expect listed.placement.positions == [at(10.0), at(0.0)] and listed.placement.total == 2.0
}

test "links and lists that cost nothing hold no hub to its number" {
  links = [
    to_point(0, 2, 0.0),
    Link { from: :hub(0), to: :hub(0), weight: 4.0 },
    Link { from: :point(0), to: :point(2), weight: 3.0 },
  ]

  customers = weighing([5.0, 3.0]) + [Customer { point: 2, weight: 0.0, choices: [:hub(0)] }]
  found = served(Problem { points: line([10.0, 0.0, 12.0]), hub_count: 2, links }, customers)
  expect found.placement.positions == [at(0.0), at(10.0)]
  expect found.served_by == by_hubs([1, 0, 0]) and found.placement.total == 6.0
  expect found.placement.pulls == line([0.0, 0.0, 3.0, 0.0, 0.0, 0.0])
}

test "an undetermined hub comes first if the customers list only the other" {
  customers = weighing([3.0, 1.0]).map(customer => Customer { ..customer, choices: [:hub(1)] })
  found = served(Problem { points: line([0.0, 4.0]), hub_count: 2, links: [] }, customers)
  expect found.placement.positions == [none, at(0.0)]
  expect found.served_by == by_hubs([1, 1]) and found.placement.total == 4.0
}

test "an outlier's cost doesn't hide that a hub is tied to a plant" {
  links = [to_point(0, 2), Link { from: :point(1), to: :point(3) }]
  problem = Problem { points: line([10.0, 0.0, 12.0, 1e40]), hub_count: 2, links }
  expect served(problem, weighing([5.0, 3.0])).placement.positions == [at(10.0), at(0.0)]
}

test "a customer that's equally near two hubs goes to the first by the new numbers" {
  problem = Problem { points: line([10.0, 0.0, 5.0]), hub_count: 2, links: [] }
  customers = weighing([5.0, 3.0, each(1.0, 0.0)])
  found = hubs.serve(problem, customers, Options { max_rounds: each(none, some(0), some(1)) })
  expect_fair(problem, customers, found)
  expect found.placement.positions == [at(0.0), at(10.0)] and found.served_by == by_hubs([1, 0, 0])
}

test "a hub that gains such a customer is placed again, unless the limit is used up" {
  points: List<List<F64>> = [[10.0, 0.0], [0.0, 0.0], [0.0, 5.0], [5.0, 0.0]]
  problem = Problem { points, hub_count: 2, links: [] }
  customers = weighing([5.0, 1.3, 1.0, 1.0])
  found = served(problem, customers)
  expect found.served_by == by_hubs([1, 0, 0, 0])
  expect found.placement.positions[0] == hubs.median(points[1..], [1.3, 1.0, 1.0])
  expect found.placement.totals.has(10.0) and found.placement.total < 9.99

  options = Options { max_rounds: 0 }
  stopped = hubs.serve_best_effort(problem, customers, options)
  expect_fair(problem, customers, stopped)
  expect stopped.placement.positions == [some(points[1]), some(points[0])]
  expect stopped.served_by == found.served_by
  expect stopped.placement.total - stopped.placement.gap <= found.placement.total
  expect hubs.serve(problem, customers, options) fails Unsolved.gap_too_wide
}

test "the other hubs are still in order when one is tied to a plant" {
  problem = Problem { points: line([30.0, 20.0, 0.0, 31.0]), hub_count: 4, links: [to_point(0, 3)] }
  found = served(problem, weighing([9.0, 5.0, 1.0]))
  expect found.placement.positions == [at(30.0), at(0.0), at(20.0), none]
  expect found.served_by == by_hubs([0, 2, 1]) and found.placement.total == 1.0
}

test "linked hubs that trade numbers keep the placing that was found, to the last digit" {
  points: List<List<F64>> = [
    [20.0, 0.0],
    [21.0, 3.0],
    [24.0, 1.0],
    [0.0, 0.0],
    [1.0, 3.0],
    [-2.0, 1.0],
  ]
  problem = Problem {
    points,
    hub_count: 2,
    links: [Link { from: :hub(0), to: :hub(1), weight: 0.5 }],
  }

  customers = weighing([1.1, 1.0, 1.0, 1.0, 1.0, 1.0])
  found = served(problem, customers).placement

  // The search begins with hub 0 on the heaviest customer, in the east.
  unsorted = hubs.place(linked(problem, customers, by_hubs([0, 0, 0, 1, 1, 1])))
  expect found.positions == unsorted.positions.reversed()
  expect found.totals == unsorted.totals and found.gap == unsorted.gap
  expect found.pulls[0] == unsorted.pulls[0].map(x => -x)
    and found.pulls[1..] == unsorted.pulls[1..]
}

test "hubs with plants of their own are in order if the total is the same either way" {
  links = [to_point(0, 2), to_point(1, 3)]
  problem = Problem { points: line([20.0, 10.0, 0.0, 1.0]), hub_count: 2, links }
  found = served(problem, weighing([5.0, 3.0])).placement
  expect found.positions == [at(10.0), at(20.0)] and found.total == 29.0
}

test "four depots keep their numbers when the demands change by up to a tenth" (seed: u32) {
  var rng = random.new(seed)
  towns: List<List<F64>> = [[60.0, 10.0], [0.0, 50.0], [90.0, 70.0], [30.0, 0.0]]
  points = List.filled_by(40, i => towns[i % 4].map(x => x + 5.0 * rng.float()))
  customers = weighing(List.filled_by(40, _ => 0.9 + 0.2 * rng.float()))
  found = hubs.serve(Problem { points, hub_count: 4, links: [] }, customers)
  expect found.served_by == by_hubs(List.filled_by(40, i => [2, 0, 3, 1][i % 4]))
}
