fn lone_hub() -> Network {
  Network {
    hub_count: 1,
    links: [Link { from: 0, to: 1, weight: 2.0 }, Link { from: 0, to: 2, weight: 1.0 }],
  }
}

test "the total is each weight times each length" {
  expect lone_hub().total(Vectors.of([[0.0, 0.0], [3.0, 4.0], [0.0, -7.0]], 2)) == 17.0
}

test "the rise is the difference of the totals" (before: [i8; 6], after: [i8; 6]) {
  first = Vectors { count: 3, dimension: 2, values: before.map(x => F64(x)) }
  second = Vectors { count: 3, dimension: 2, values: after.map(x => F64(x)) }
  network = lone_hub()
  expect network.rise(first, second).is_near(network.total(second) - network.total(first), 1e-11)
}

test "the rise sees a move that an outlier hides from the total" {
  before = Vectors.of([[1.0], [0.0], [1e300]], 1)
  after = Vectors.of([[0.5], [0.0], [1e300]], 1)
  expect lone_hub().total(before) == lone_hub().total(after)
  expect lone_hub().rise(before, after) == -0.5
}

test "the rise is right for lengths whose sum would overflow" {
  before = Vectors.of([[0.0], [1.5e308], [1.0]], 1)
  after = Vectors.of([[-1.0], [1.5e308], [1.0]], 1)
  expect lone_hub().rise(before, after) == 3.0
}

// A light link lies between two heavy ones that cancel.
fn seesaw() -> Network {
  weights = [1e20, 1.0, 1e20]
  Network {
    hub_count: 1,
    links: List.filled_by(3, i => Link { from: 0, to: i + 1, weight: weights[i] }),
  }
}

test "heavy links that cancel don't hide a light one" {
  before = Vectors.of([[0.0], [-4.0], [-4.0], [4.0]], 1)
  after = Vectors.of([[1.0], [-4.0], [-4.0], [4.0]], 1)
  expect seesaw().rise(before, after) == 1.0
  expect seesaw().net_pulls([1e20, 1.0, 1e20], seesaw().directions(before)).values == [-1.0]
}

test "scaling the weights keeps their ratios exact" {
  weights = seesaw().scaled_weights()
  expect 0.5 <= weights[0] < 1.0 and weights[1].frexp().0 == 0.5 and weights[0] == 1e20 * weights[1]
}

test "the rise is right for lengths that are a few of the smallest F64" (
  before: [i8; 6],
  after: [i8; 6],
) {
  first = Vectors { count: 3, dimension: 2, values: before.map(x => F64(x) * 5e-324) }
  second = Vectors { count: 3, dimension: 2, values: after.map(x => F64(x) * 5e-324) }
  network = Network { hub_count: 1, links: [Link { from: 0, to: 1, weight: 1e300 }] }
  expect network.rise(first, second).is_near(network.total(second) - network.total(first), 1e-34)
}

test "a fall is sure if a point wins by 1e-12, but not if it's a tie, in any unit" {
  (length, weight) = (each(5e-324, 1.0, 1e300), each(1e-300, 1.0))
  (margin, is_sure) = each((1e-12, true), (1e-15, false), (0.0, false), (-1e-12, false))
  links = [
    Link { from: 0, to: 1, weight: weight * (1.0 + margin) },
    Link { from: 0, to: 2, weight },
  ]
  before = Vectors.of([[length], [0.0], [1e305]], 1)
  after = Vectors.of([[0.0], [0.0], [1e305]], 1)
  expect Network { hub_count: 1, links }.surely_falls(before, after) == is_sure
}
