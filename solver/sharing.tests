const road = Problem { points: [[0.0], [4.0], [10.0]], hub_count: 3, links: [] }

fn at(x: F64) -> List<F64>? { [x] }

test "with no list, a customer goes to the nearest hub, and the first if they tie" {
  expect nearest(road, [at(0.0), at(5.0), at(7.0)], Customer { point: 1 }) == :hub(1)
  expect nearest(road, [at(9.0), at(5.0), at(3.0)], Customer { point: 1 }) == :hub(1)
}

test "with a list, it goes to the nearest on it, and the first listed if they tie" {
  layout: Layout = [at(4.0), at(8.0), at(20.0)]
  (choices, expected): (List<End>, End) = each(
    ([:hub(2), :point(2), :hub(1)], :hub(1)),
    ([:point(0), :hub(1)], :point(0)),
    ([:hub(1), :point(0)], :hub(1)),
  )

  expect nearest(road, layout, Customer { point: 1, choices }) == expected
}

test "an undetermined hub serves nobody" {
  customers = [Customer { point: 0 }, Customer { point: 0, choices: [:hub(0)] }]
  expect share_out(road, customers, [none, none, at(99.0)]) == [some(:hub(2)), none]
}

test "distances that are too large for an F64 are still told apart" {
  problem = Problem { ..road, points: [[-1e308]] }
  expect nearest(problem, [at(1.7e308), at(1e308), at(1.5e308)], Customer { point: 0 }) == :hub(1)
  expect nearest(problem, [at(1e308), none, at(7e307)], Customer { point: 0 }) == :hub(2)
}

test "so are distances that would round to the same tiny number" {
  problem = Problem { ..road, points: [[0.0, 0.0]] }
  layout: Layout = [some([1.5e-323, 5e-324]), some([1.5e-323, 0.0]), some([1e-279, 0.0])]
  expect nearest(problem, layout, Customer { point: 0 }) == :hub(1)
}

test "exact ties go to the first listed, and distances that only round alike to the nearer" {
  far = each(1e18, 1e300)
  problem = Problem { ..road, points: [[far, far]] }
  customers = [Customer { point: 0 }]
  layout: Layout = [some([0.0, 0.0]), some([5e-324, 0.0]), some([0.0, 5e-324])]
  expect share_out(problem, customers, layout) == [some(:hub(0))]
  expect share_out(problem, customers, layout, :exact) == [some(:hub(1))]
  expect share_out(problem, customers, [none, none, none], :exact) == [none]
}

test "a layout has no links if it leaves a customer that has a weight unserved" {
  problem = Problem { ..road, links: [Link { from: :hub(1), to: :point(0) }] }
  customer = Customer { point: 2, choices: [:hub(0)] }
  expect links_at(problem, [customer], [at(1.0), at(2.0), none])
    == problem.links + [Link { from: :hub(0), to: :point(2) }]
  expect links_at(problem, [customer], [none, at(2.0), none]) is none
  expect links_at(problem, [Customer { ..customer, weight: 0.0 }], [none, at(2.0), none])
    is not none
}

test "each customer is linked from what serves it, unless it has no weight" {
  customers = [Customer { point: 2, weight: 3.0 }, Customer { point: 1, weight: 0.0 }]
  expect links_of(customers, [some(:hub(1)), each(some(End.hub(0)), none)]) == [
    Link { from: :hub(1), to: :point(2), weight: 3.0 },
    Link { from: :point(1), to: :point(1), weight: 0.0 },
  ]
}
