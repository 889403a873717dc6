import ./network { Link }

// On a line: point, hub 0, hub 1, point. Only the lightest link is stretched in the best layout.
fn chain(weights: [F64]) -> Network {
  Network {
    hub_count: 2,
    links: [
      Link { from: 0, to: 2, weight: weights[0] },
      Link { from: 0, to: 1, weight: weights[1] },
      Link { from: 1, to: 3, weight: weights[2] },
    ],
  }
}

fn floor_of(network: Network, hubs: [F64], strains: [F64]) -> F64 {
  layout = Vectors.of([[hubs[0]], [hubs[1]], [0.0], [10.0]], 1)
  capped = Strains.capped(Vectors { count: 3, dimension: 1, values: strains })
  Tree.new(network).floor(network, layout, network.total(layout), capped)
}

test "the true pulls give the least total, from any layout" (hubs: [i8; 2]) {
  floor = floor_of(chain([4.0, 2.0, 8.0]), hubs.map(x => F64(x)), [-0.5, 1.0, 0.25])
  expect 20.0 - 1e-10 < floor <= 20.0
}

test "no pulls give a floor above the least total" (hubs: [i8; 2], errors: [i8; 3]) {
  size = each(1e-15, 1e-4, 1e-2, 1e300)
  strains = List.filled_by(3, i => [-0.5, 1.0, 0.25][i] + size * F64(errors[i]))
  expect floor_of(chain([4.0, 2.0, 8.0]), hubs.map(x => F64(x)), strains) <= 20.0
}

test "pulls that cancel but are too strong don't raise the floor" {
  expect floor_of(chain([4.0, 2.0, 8.0]), [0.0, 10.0], [-1.0, 2.0, 0.5]) <= 20.0
}

test "the floor is tight whatever the unit of weight" {
  unit = (1.0).ldexp(each(-1000, 1000))
  floor = floor_of(chain([4.0 * unit, 2.0 * unit, 8.0 * unit]), [0.0, 10.0], [-0.5, 1.0, 0.25])
  expect 20.0 - 1e-12 < floor / unit <= 20.0
}

test "a strain that isn't finite is dropped" {
  strains = Vectors.of([[F64.nan(), 0.0], [1.0, F64.infinity()], [3.0, 4.0]], 2)
  expect Strains.capped(strains).vectors.values == [0.0, 0.0, 0.0, 0.0, 0.6, 0.8]
}
