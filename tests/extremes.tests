// Numbers of very different sizes, and input that's as odd as the types allow.

import hubs { End, Link, Options, Problem, Unsolved, lone_hub, place, place_best_effort }
import random
import ./helpers/examples { diamond_and }
import ./helpers/rules { expect_balanced, expect_honest, expect_taut }

test "hubs whose total fits near most of the points are placed, in any order" (seed: u16) {
  var rng = random.new(seed)
  hub_count: Size = each(1, 2)
  var points = List.filled_by(6, _ => List.filled_by(2, _ => rng.normal()))
  points[rng.below(6)] = List.filled_by(2, _ => 1e308 * (rng.float() - 0.5))
  var links = List.filled_by(6, point => {
    Link { from: :hub(point % hub_count), to: :point(point), weight: 1.5 + 0.5 * rng.float() }
  })

  links.push(Link { from: :hub(0), to: :hub(hub_count - 1) })
  problem = Problem { points, hub_count, links }
  expect_honest(problem, place_best_effort(problem, Options { max_rounds: 2 }))
}

// The second hub has the link to the outlier, and follows the first.
test "an outlier doesn't blur linked hubs" {
  var problem = Problem { ..lone_hub(diamond_and([each(1e15, 1e200), 0.0])), hub_count: 2 }
  problem.links[4].from = :hub(1)
  problem.links.push(Link { from: :hub(0), to: :hub(1), weight: 2.0 })
  found = place(problem)
  position = found.positions[0] else panic("it's anchored")
  expect position[0].is_near(1.0 / (3.0).sqrt(), 1e-8) and found.positions[1] == position
}

test "a hub that's far away doesn't keep a near one from its point" {
  links: List<Link> = [
    Link { from: :hub(0), to: :point(0), weight: 8.0 },
    Link { from: :hub(0), to: :point(1), weight: 4.0 },
    Link { from: :hub(0), to: :hub(1) },
    Link { from: :hub(1), to: :point(2) },
  ]

  problem = Problem { points: [[4.0, 3.0], [8.0, 9.0], [1e20, 2e20]], hub_count: 2, links }
  expect place(problem).positions[0] == [4.0, 3.0]
}

test "two hubs that meet far away don't spoil the pulls on a near one" {
  links: List<Link> = [
    Link { from: :hub(0), to: :point(0), weight: 4.0 },
    Link { from: :hub(0), to: :point(1), weight: 5.0 },
    Link { from: :hub(0), to: :point(2), weight: 5.0 },
    Link { from: :hub(0), to: :hub(1), weight: 9.0 },
    Link { from: :hub(1), to: :point(3), weight: 6.0 },
    Link { from: :hub(2), to: :point(4), weight: 7.0 },
    Link { from: :hub(1), to: :hub(2), weight: 20.0 },
  ]

  points: List<List<F64>> = [[7.0, 7.0], [0.0, -7.0], [0.0, -5.0], [4e40, 0.0], [0.0, -3e40]]
  problem = Problem { points, hub_count: 3, links }
  expect_taut(problem, place(problem))
}

// Balanced and taut pulls show that every hub is in its best place, whatever the scale of each.
test "near and far hubs all end in their best places" (seed: u32) {
  var rng = random.new(seed)
  distance = each(1e10, 1e25, 1e40)
  points = List.filled_by(8, i => {
    List.filled_by(2, _ => rng.normal() * if i < 4 { 1.0 } else { distance })
  })

  // Hubs 0 and 1 have the near points, and hubs 2 and 3 have the far ones.
  var links =
    List.filled_by(8, i => Link { from: :hub(i / 2), to: :point(i), weight: 1.0 + rng.float() })
  for hub in 0..3 {
    weight = [3.0, 1.5, 3.0][hub] * (0.1 + rng.float())
    links.push(Link { from: :hub(hub), to: :hub(hub + 1), weight })
  }

  problem = Problem { points, hub_count: 4, links }
  found = place(problem)
  expect_honest(problem, found)
  expect_balanced(problem, found)
  expect_taut(problem, found)
}

test "a far point of little weight doesn't widen the gap" {
  found = place(lone_hub(diamond_and([1e15, 3e14]), [1.0, 1.1, 1.2, 1.3, 1e-15]))
  expect found.gap <= 1e-13 * found.total
}

test "weight that a point has to spare doesn't widen the gap" (seed: u32) {
  var rng = random.new(seed)
  size = (10.0).pow(-200.0 * rng.float())
  points = List.filled_by(4, _ => List.filled_by(2, _ => size * rng.normal()))
  found = place(lone_hub(points, [1.0, 1.0, 1.0, (10.0).pow(1.0 + 307.0 * rng.float())]))
  expect found.positions[0] == points[3] and found.gap <= 1e-14 * found.total
}

test "the units of length and weight don't matter" {
  (length, weight) = each((1e-300, 1e100), (1e300, 1e-300), (1e-100, 1e308), (1e100, 1e-310))
  points = diamond_and([9.0, 0.0]).map(point => point.map(x => x * length))
  problem = lone_hub(points, List.filled(5, weight))
  found = place(problem)
  position = found.positions[0] else panic("it's anchored")
  expect (position[0] / length).is_near(1.0 / (3.0).sqrt(), 1e-12)
  expect_honest(problem, found)
}

test "a total that rounds to 0 isn't taken for the least" {
  points = diamond_and([9.0, 0.0]).map(point => point.map(x => x * 1e-200))
  var problem = lone_hub(points, List.filled(5, 1e-200))
  if each(false, true) {
    problem.hub_count = 2
    problem.links[4].from = :hub(1)
    problem.links.push(Link { from: :hub(0), to: :hub(1), weight: 2e-200 })
  }

  found = place(problem)
  for position in found.positions {
    expect position is some(at) and (at[0] / 1e-200).is_near(1.0 / (3.0).sqrt(), 1e-12)
  }

  expect_honest(problem, found)
  expect_balanced(problem, found)
  expect_taut(problem, found)
}

test "map coordinates far from the origin are placed to their last digits" {
  problem = lone_hub(diamond_and([9.0, 0.0]).map(point => point.map(x => x + 5e6)))
  found = place(problem)
  position = found.positions[0] else panic("it's anchored")
  expect position[0].is_near(5e6 + 1.0 / (3.0).sqrt(), 2e-9)
  expect_balanced(problem, found)
  expect_taut(problem, found)
}

test "it fails if no position that an F64 can hold is good enough" {
  problem = lone_hub(diamond_and([9.0, 0.0]).map(point => point.map(x => x + 4e15)))
  expect place(problem) fails Unsolved.gap_too_wide
  expect_honest(problem, place_best_effort(problem))
}

test "points with no coordinates are all in one place" {
  found = place(lone_hub([[], []]))
  expect found.positions[0] == some([]) and found.total == 0.0
}

test "a link of no weight costs nothing, even if its length is too large for an F64" {
  problem = lone_hub([[-1.7e308], [1.7e308]], [1.0, 0.0])
  found = place(problem)
  expect found.total == 0.0
  expect_honest(problem, found)
}

test "linked hubs settle with weights that differ by up to 1e30" (seed: u32) {
  var rng = random.new(seed), links = List<Link>()
  dimension = each(2, 30)
  points = List.filled_by(8, _ => List.filled_by(dimension, _ => rng.normal()))
  for index in 0..18 {
    to: End = if rng.chance(0.4) { :hub(rng.below(6)) } else { :point(rng.below(8)) }
    links.push(Link { from: :hub(index / 3), to, weight: (10.0).pow(30.0 * rng.float()) })
  }

  problem = Problem { points, hub_count: 6, links }
  found = place(problem)
  expect_honest(problem, found)
  expect_balanced(problem, found)
}

test "hubs that are tied by a huge weight are placed as one" {
  points: List<List<F64>> = [[-4.0, -5.0], [3.0, 2.0], [2.0, 7.0]]
  weights: List<F64> = [5.0, 3.0, 7.0]
  var links = List.filled_by(3, i => Link { from: :hub(i), to: :point(i), weight: weights[i] })
  for hub in 0..2 {
    links.push(Link { from: :hub(hub), to: :hub(hub + 1), weight: 1e29 })
  }

  found =
    place(Problem { points, hub_count: 3, links, start: [[0.0, 4.0], [9.0, 4.0], [1.0, -4.0]] })
  expect found.total.is_near(place(lone_hub(points, weights)).total, 1e-9)
}

test "links between hubs can be far heavier than those to points" (seed: u32) {
  var rng = random.new(seed)
  huge = each(1e15, 1e29, 1e200)
  spots = List.filled_by(12, _ => List.filled_by(2, _ => rng.normal()))
  var links =
    List.filled_by(8, i => Link { from: :hub(i / 2), to: :point(i), weight: 0.1 + rng.float() })
  for hub in 1..4 {
    weight = (0.1 + rng.float()) * if rng.chance(0.7) { huge } else { 1.0 }
    links.push(Link { from: :hub(hub), to: :hub(rng.below(hub)), weight })
  }

  problem = Problem { points: spots[..8], hub_count: 4, links, start: copy spots[8..] }
  found = place(problem)
  expect_honest(problem, found)
  expect_balanced(problem, found)
  expect_taut(problem, found)
}

// Hub 0 is linked to the only point, and each other hub to the one before.
fn tether(weights: [F64], start: [List<F64>]) -> Problem {
  links = List.filled_by(weights.size, hub => {
    to: End = if hub == 0 { :point(0) } else { :hub(hub - 1) }
    Link { from: :hub(hub), to, weight: weights[hub] }
  })

  Problem { points: [[-5.0, -3.0]], hub_count: weights.size, links, start: copy start }
}

test "the pulls cancel when the total comes to 0" {
  problem = tether([1e29, 1.0, 1e28, 1e28], [[8.0, -6.0], [-1.0, 1.0], [8.0, 1.0], [-6.0, 2.0]])
  expect_balanced(problem, place(problem))
}

test "they do whatever the weights, and however soon it gets there" (seed: u32) {
  var rng = random.new(seed)
  weights = List.filled_by(8, _ => (0.1 + rng.float()) * if rng.chance(0.6) { 1e29 } else { 1.0 })
  problem = tether(weights, List.filled_by(8, _ => List.filled_by(2, _ => rng.normal())))
  found = place_best_effort(problem, Options { max_rounds: each(1, 30) })
  if found.total == 0.0 { expect_balanced(problem, found) }
}

type Spot = Int where 0 <= it < 6

fn end_at(spot: Spot) -> End {
  if spot < 3 { :hub(spot) } else { :point(spot - 3) }
}

test "any numbers get an honest answer or a refusal" (
  points: [[F64; 2]; 3],
  ties: [(Spot, Spot, F64); 7],
  start: [[F64; 2]; 3]?,
) {
  problem = Problem {
    points: points.map(point => copy point[..]),
    hub_count: 3,
    links: ties.map(((a, b, weight)) => Link {
      from: end_at(a),
      to: end_at(b),
      weight: weight.abs(),
    }),
    start: start.map(given => given.map(position => copy position[..])),
  }

  found = place_best_effort(problem) catch _ { return }
  expect_honest(problem, found)
  for position in found.positions {
    if position is some(coordinates) { expect coordinates.all(x => x.is_finite()) }
  }
}

test "a lone hub finds its point though its total is tiny beside another group's" {
  grid: List<List<F64>> = [[9.0, 6.0], [-3.0, 7.0], [1.0, -4.0], [-1.0, 1.0]]
  points = grid.map(point => point.map(x => x * 1e-163))
  var problem = lone_hub(points, [2.0, 5.0, 2.0, 4.0].map(weight => weight * 1e-162))
  problem.points.push([1.0, 1.0])
  problem.links.push(Link { from: :point(0), to: :point(4) })
  expect place(problem).positions[0] == points[3]
}

test "costs that are each under the smallest F64 are added up before they're rounded" {
  problem = Problem { ..lone_hub([[0.0], [0.0], [0.0]], List.filled(3, 5e-324)), start: [[0.75]] }
  found = place_best_effort(problem)
  expect found.totals[0] == 1e-323
  expect_honest(problem, found)
}

test "a tiny length counts in full when its link is heavy" {
  found = place_best_effort(lone_hub([[0.0, 0.0], [5e-324, 5e-324]], [2e300, 1e300]))
  expect found.total.is_near((2.0).sqrt() * (1e300 * 5e-324), 1e-38)
}
