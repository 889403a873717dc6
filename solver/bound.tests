import ./network { Link }

// On a line: point, hub 0, hub 1, point. Only the lightest link is stretched in the best layout.
fn chain(weights: [F64]) -> Network {
  Network {
    hub_count: 2,
    links: [
      Link { from: 0, to: 2, weight: weights[0] },
      Link { from: 0, to: 1, weight: weights[1] },
      Link { from: 1, to: 3, weight: weights[2] },
    ],
  }
}

fn floor_of(network: Network, hubs: [F64], strains: [F64]) -> F64 {
  layout = Vectors.of([[hubs[0]], [hubs[1]], [0.0], [10.0]], 1)
  capped = Strains.capped(Vectors { count: 3, dimension: 1, values: strains })
  Tree.new(network).floor(network, layout, network.total(layout), capped)
}

test "the true pulls give the least total, from any layout" (hubs: [i8; 2]) {
  floor = floor_of(chain([4.0, 2.0, 8.0]), hubs.map(x => F64(x)), [-0.5, 1.0, 0.25])
  expect 20.0 - 1e-10 < floor <= 20.0
}

test "no pulls give a floor above the least total" (hubs: [i8; 2], errors: [i8; 3]) {
  size = each(1e-15, 1e-4, 1e-2, 1e300)
  strains = List.filled_by(3, i => [-0.5, 1.0, 0.25][i] + size * F64(errors[i]))
  expect floor_of(chain([4.0, 2.0, 8.0]), hubs.map(x => F64(x)), strains) <= 20.0
}

test "pulls that cancel but are too strong don't raise the floor" {
  expect floor_of(chain([4.0, 2.0, 8.0]), [0.0, 10.0], [-1.0, 2.0, 0.5]) <= 20.0
}

test "the floor is tight whatever the unit of weight" {
  unit = (1.0).ldexp(each(-1000, 1000))
  floor = floor_of(chain([4.0 * unit, 2.0 * unit, 8.0 * unit]), [0.0, 10.0], [-0.5, 1.0, 0.25])
  expect 20.0 - 1e-12 < floor / unit <= 20.0
}

test "a strain that isn't finite is dropped" {
  strains = Vectors.of([[F64.nan(), 0.0], [1.0, F64.infinity()], [3.0, 4.0]], 2)
  expect Strains.capped(strains).vectors.values == [0.0, 0.0, 0.0, 0.0, 0.6, 0.8]
}

// Hubs 0, 1 and 2 are together, far from the only point, so the least total is 0. Links of no
// length have large pulls that cancel, and in their midst is a small one on hub 1 that doesn't.
test "a leftover pull isn't lost among much larger ones" {
  (heavy, middling, light) = each((1.0, 1e-17, 1e-20), (1.0, 1e-17, 1e-40), (1.0, 1e-17, 1e-60))
  pulls: List<(Size, Size, F64, F64)> = [
    (1, 2, heavy, 0.5),
    (1, 2, middling, 0.5),
    (1, 3, light, -1.0),
    (1, 2, middling, -0.5),
    (1, 2, heavy, -0.5),
    (0, 1, heavy, 0.0),
    (0, 3, 2.0 * light, 0.0),
  ]

  expect floor_of_gathered(pulls[..each(6, 7)]) == 0.0
}

test "a leftover pull isn't lost to underflow" {
  expect floor_of_gathered([(0, 1, 1e300, 0.0), (1, 2, 1e300, 0.0), (0, 3, 5e-24, -0.4)]) == 0.0
}

// Each link is its ends, its weight and its strain.
fn floor_of_gathered(pulls: [(Size, Size, F64, F64)]) -> F64 {
  links = pulls.map(((from, to, weight, _)) => Link { from, to, weight })
  network = Network { hub_count: 3, links }
  layout = Vectors.of([[1e6], [1e6], [1e6], [0.0]], 1)
  strains = Vectors { count: pulls.size, dimension: 1, values: pulls.map(pull => pull.3) }
  Tree.new(network).floor(network, layout, network.total(layout), Strains.capped(strains))
}

test "a leftover pull is passed on with all of its digits" {
  // Hub 2's small pull is in the low part of its sum, beside a large one that hub 1 cancels.
  pulls: List<(Size, Size, F64, F64)> = [
    (1, 2, 1.0, 0.5),
    (2, 3, 1e-20, -1.0),
    (0, 1, 1.0, 0.0),
    (0, 3, 2e-20, 0.0),
  ]

  expect floor_of_gathered(pulls) == 0.0
}

test "the audit confirms a floor just under the least total, and none above it" {
  unit = (1.0).ldexp(each(-1000, 0, 1000))
  network = chain([4.0 * unit, 2.0 * unit, 8.0 * unit])
  layout = Vectors.of([[0.3], [-7.0], [0.0], [10.0]], 1)
  strains = Strains.capped(Vectors { count: 3, dimension: 1, values: [-0.5, 1.0, 0.25] })
  tree = Tree.new(network)
  expect tree.certify(network, layout, strains, (20.0).nextafter(0.0) * unit).holds()
  expect not tree.certify(network, layout, strains, (20.0).nextafter(21.0) * unit).holds()
}
