import ./problem { Link }

const road = Problem { points: [[0.0], [4.0], [10.0]], hub_count: 3, links: [] }

fn at(x: F64) -> List<F64>? { [x] }

test "hubs go by their first coordinates, then the next, and undetermined ones come last" {
  layout: Layout = [
    none,
    some([1.0, 2.0, 4.0]),
    some([(1.0).nextafter(2.0), -9.0, 0.0]),
    some([1.0, 2.0, 3.0]),
    some([1.0, -2.0, 5.0]),
  ]

  expect new_order(Problem { points: [], hub_count: 5, links: [] }, [], layout) == [4, 3, 1, 2, 0]
}

test "hubs that are in order keep their numbers, and 0 is the same as -0" {
  layout: Layout = [some([0.0, 1.0]), some([-0.0, 2.0]), some([0.0, 2.0]), none, none]
  expect new_order(Problem { points: [], hub_count: 5, links: [] }, [], layout) is none
}

test "a chain is turned round, but a tied hub isn't moved away" {
  links = [Link { from: :hub(0), to: :hub(1) }, Link { from: :hub(1), to: :hub(2) }]
  expect new_order(Problem { ..road, links }, [], [at(10.0), at(4.0), at(0.0)]) == [2, 1, 0]

  tied = Problem { ..road, hub_count: 2, links: [Link { from: :hub(0), to: :point(2) }] }
  expect new_order(tied, [], [at(10.0), each(at(4.0), none)]) is none
}

test "a linked hub isn't left without a position" {
  tied = Problem { ..road, hub_count: 2, links: [Link { from: :hub(1), to: :point(2) }] }
  expect new_order(tied, [], [none, at(4.0)]) is none
}

test "a list only holds a hub if the customer would pay more otherwise" {
  pair = Problem { ..road, hub_count: 2 }
  layout: Layout = [at(10.0), at(0.0)]
  expect new_order(pair, [Customer { point: 2, choices: [:hub(0)] }], layout) is none
  expect new_order(pair, [Customer { point: 2, choices: [:hub(1)] }], [none, at(0.0)]) is none

  content = each(
    Customer { point: 2, choices: [:hub(1), :hub(0)] },
    Customer { point: 2, choices: [:hub(0), :point(2)] },
    Customer { point: 2, choices: [:hub(0)], weight: 0.0 },
  )

  expect new_order(pair, [content], layout) == [1, 0]
}

test "when one hub is held, those that are alike still trade numbers" {
  held = Link { from: :hub(1), to: :point(2), weight: 9.0 }
  extra: List<Link> = each(
    [],
    [Link { from: :hub(2), to: :hub(0) }],
    [Link { from: :hub(0), to: :hub(1) }, Link { from: :hub(1), to: :hub(2) }],
    [Link { from: :hub(0), to: :point(1) }, Link { from: :point(1), to: :hub(2) }],
    [Link { from: :hub(0), to: :point(1), weight: 0.0 }, Link { from: :hub(2), to: :hub(2) }],
  )

  problem = Problem { ..road, links: extra + [held] }
  customers = [
    Customer { point: 0, choices: [:hub(2), :hub(0)] },
    Customer { point: 1, choices: [:hub(0)], weight: 0.0 },
  ]

  expect new_order(problem, customers, [at(4.0), at(10.0), at(0.0)]) == [2, 1, 0]
  expect new_order(problem, customers, [at(0.0), at(10.0), at(4.0)]) is none
}

test "hubs aren't alike if their links' weights or ends differ, or a customer lists just one" {
  held = [Link { from: :hub(1), to: :point(2), weight: 9.0 }, Link { from: :hub(0), to: :point(1) }]
  layout: Layout = [at(4.0), at(10.0), at(0.0)]
  other = each(
    Link { from: :hub(2), to: :point(1), weight: 0.5 },
    Link { from: :hub(2), to: :point(0) },
    Link { from: :hub(2), to: :hub(1) },
  )

  expect new_order(Problem { ..road, links: held + [other] }, [], layout) is none
  choosy = Customer { point: 1, choices: [:hub(0), :hub(1)] }
  expect new_order(Problem { ..road, links: [held[0]] }, [choosy], layout) is none
}

test "hubs that aren't alike trade numbers if that costs no more, in any unit" {
  (length, weight) = each((1.0, 1.0), (5e-324, 5e-324), (1e300, 1e-300), (1e-300, 1e300))
  (share, order): (F64, List<Int>?) = each((1.0, none), (2.0, some([1, 0])), (3.0, some([1, 0])))
  links = [
    Link { from: :hub(0), to: :point(0), weight: share * weight },
    Link { from: :hub(1), to: :point(0), weight },
    Link { from: :hub(1), to: :point(0), weight },
  ]

  problem = Problem { points: [[0.0]], hub_count: 2, links }
  expect new_order(problem, [], [at(9.0 * length), at(4.0 * length)]) == order
}

test "with exact ties, hubs that aren't alike only trade numbers for a clear saving" {
  tied = Problem { ..road, hub_count: 2, links: [Link { from: :hub(0), to: :point(0) }] }
  layout: Layout = [at(10.0), at(4.0)]
  expect new_order(tied, [], layout, :exact) == [1, 0]

  far = Problem { ..tied, points: [[1e18]] }
  expect new_order(far, [], layout) == [1, 0] and new_order(far, [], layout, :exact) is none
}
