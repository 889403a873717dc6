import ./network { Link }

type Node = Int where 0 <= it <= 6

fn stiffness_of(link: Link, width: Int) -> List<F64> {
  skew = F64(link.from) / 8.0
  if width == 1 { [link.weight] } else { [link.weight, skew, skew, F64(link.to)] }
}

test "the springs hold the forces on every hub" (pairs: List<(Node, Node, u8)>, loads: [i8; 12]) {
  expect_held(pairs, loads)
}

test "they hold them across many parallel links too" {
  expect_held(List.filled(154, (4, 2, 233)), [113, 0, 112, 56, 113, 113, 113, 113, 56, 0, 113, 106])
}

fn expect_held(pairs: [(Node, Node, u8)], loads: [i8; 12]) {
  // Node 6 is a fixed point, and a chain of links through all the hubs ends there.
  var links = List.filled_by(6, hub => Link { from: hub, to: hub + 1, weight: 1.0 })
  for (a, b, weight) in pairs {
    if a != b {
      links.push(Link { from: min(a, b), to: max(a, b), weight: 1.0 + F64(weight) })
    }
  }

  network = Network { hub_count: 6, links }
  plan = Plan.new(network)
  var forces = Vectors { count: 6, dimension: 2, values: loads.map(x => F64(x)) }
  width = each(1, 2)
  springs = Springs.new(network, plan, width, (edit block, index) => {
    vectors.add_scaled(edit block, 1.0, stiffness_of(links[index], width))
  })

  var moves = springs.moves(plan, forces)
  moves.push([0.0, 0.0])
  forces.push([0.0, 0.0])
  for link in links {
    stiffness = stiffness_of(link, width)
    stretch = List.filled_by(2, k => moves.at(link.to)[k] - moves.at(link.from)[k])
    for k in 0..2 {
      pull = if width == 1 {
        stiffness[0] * stretch[k]
      } else {
        vectors.dot(stiffness.chunk(k, 2), stretch)
      }

      forces.at(link.from)[k] += pull
      forces.at(link.to)[k] -= pull
    }
  }

  for hub in 0..6 {
    // Where a hub's links are very stiff, the last digit of its move is worth more than 1e-8.
    stiffness = links.filter(link => link.from == hub or link.to == hub).sum(link => link.weight)
    rounding = 4.0 * F64.epsilon() * stiffness * vectors.length(moves.at(hub))
    expect forces.at(hub).all(x => x.abs() < max(1e-8, rounding))
  }
}

test "a very stiff spring doesn't hide a soft one" {
  network = Network {
    hub_count: 2,
    links: [Link { from: 0, to: 1, weight: 1.0 }, Link { from: 1, to: 2, weight: 1.0 }],
  }

  plan = Plan.new(network)
  springs = Springs.new(network, plan, 1, (edit block, index) => { block[0] += [1e40, 2.0][index] })
  expect springs.moves(plan, Vectors.of([[1.0], [0.0]], 1)).values.all(x => x.is_near(0.5, 1e-15))
}
