// The lone hub's rule, for the sharing and the numbers that `serve` returns.

import hubs { Customer, Link, Problem }
import ./serving { served }

// Each hub has a link to point 0.
fn tied_to_a_plant(points: List<List<F64>>, weights: [F64]) -> Problem {
  links = List.filled_by(weights.size, hub => Link {
    from: :hub(hub),
    to: :point(0),
    weight: weights[hub],
  })

  Problem { points, hub_count: weights.size, links }
}

// The customers are at the points after the plant.
fn weighing(weights: [F64]) -> List<Customer> {
  List.filled_by(weights.size, i => Customer { point: i + 1, weight: weights[i] })
}

test "a very distant customer doesn't keep a hub off the point that holds it" {
  points: List<List<F64>> = [[0.0, 0.0], [3.0, 2.0], [2.0, 7.0], [1e18, 1e18]]
  found = served(tied_to_a_plant(points, [2.0, 2.0]), weighing([2.0, 3.0, 2.0]))
  [some(:hub(first)), some(:hub(second)), third] = found.served_by else panic("hubs serve them")
  expect first != second and found.placement.positions[second] == points[2]

  // Without the third customer, all places from the plant to the first one tie.
  [x, y] = (found.placement.positions[first] else []) else panic("it's in the plane")
  expect 0.0 <= x <= 3.0 and y.is_near(x * 2.0 / 3.0, 1e-12)
  expect third != :hub(first) or (x == 3.0 and y == 2.0)
}

test "nor does a near copy of that point" {
  points: List<List<F64>> = [[0.3, 0.3], [0.3, 1.0], [0.1 + 0.2, 0.1 + 0.2]]
  found = served(tied_to_a_plant(points, [3.0, 3.0]), weighing([2.0, 2.0]))
  expect found.placement.total.is_near(1.4, 1e-15)
  for hub, position in found.placement.positions {
    if found.served_by.count(server => server == :hub(hub)) <= 1 { expect position == points[0] }
  }
}
