const road = Problem { points: [[0.0], [4.0], [10.0], [11.0]], hub_count: 3, links: [] }

fn at(x: F64) -> List<F64>? { [x] }

test "the first hub goes to the heaviest customer, and each other to the costliest" {
  weights = [1.0, 2.0, 1.0, 3.0]
  customers = List.filled_by(4, point => Customer { point, weight: weights[point] })
  expect spread(road, customers) == [at(11.0), at(4.0), at(0.0)]
}

test "a hub only goes to a customer that has a weight and may use it" {
  customers = [
    Customer { point: 0, weight: 0.0 },
    Customer { point: 1, choices: [:hub(2), :point(0)] },
    Customer { point: 2, weight: 2.0, choices: [:hub(2), :point(3)] },
    Customer { point: 3, choices: [:hub(1)] },
  ]

  expect spread(road, customers) == [none, at(11.0), at(4.0)]
}
