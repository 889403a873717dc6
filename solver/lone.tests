import ./network { Link }
import /tests/helpers/rules { pull_on_last }

fn star(weights: [F64]) -> Network {
  links = List.filled_by(weights.size, i => Link { from: 0, to: i + 1, weight: weights[i] })
  Network { hub_count: 1, links }
}

fn layout_of(hub: [F64], points: [List<F64>]) -> Vectors { Vectors.of([copy hub] + points, 2) }

fn place_of(found: Hold?) -> List<F64>? { found.map(hold => copy hold.layout.at(0)) }

test "along a line, bisection always finds the point that holds the hub" (
  stops: List<(i8, u8)>,
  last: i8,
) {
  // The last weight is the only odd one, so just one place has under half the weight on each side.
  weighted = stops.map(((x, half)) => (F64(x), 2.0 * F64(half) + 2.0)) + [(F64(last), 1.0)]
  weights = weighted.map(((_, weight)) => weight)
  (middle, _) = weighted.first_where(((x, _)) => {
    below = weighted.filter(((other, _)) => other < x).sum(((_, weight)) => weight)
    above = weighted.filter(((other, _)) => other > x).sum(((_, weight)) => weight)
    2.0 * max(below, above) < weights.sum()
  }) else panic("there's a median")

  layout = layout_of([1.0, 1.0], weighted.map(((x, _)) => [3.0 * x, -4.0 * x]))
  expect place_of(bisect(star(weights), layout, :quick)) == [3.0 * middle, -4.0 * middle]
}

test "a thorough search finds it wherever the points are" (rivals: List<([i8; 2], u8)>) {
  points: List<List<F64>> = rivals.map(((spot, _)) => [F64(spot[0]), F64(spot[1])])
  weights = rivals.map(((_, weight)) => F64(weight) + 1.0)
  winner: List<F64> = [0.5, 0.25]
  holding = pull_on_last(points + [winner], weights) + 1e-12 * (weights.sum() + 1.0)
  found = bisect(star(weights + [holding]), layout_of([1.0, 1.0], points + [winner]), :thorough)
  expect place_of(found) == winner
}

const corners: List<List<F64>> = [[0.0, 0.0], [8.0, 0.0], [0.0, 8.0]]

test "the nearest point is the one that's tried" {
  heavy = each(0..3)
  near = each(0..3)
  network = star(List.filled_by(3, i => if i == heavy { 3.0 } else { 1.0 }))
  found = nearest_hold(network, layout_of(corners[near].map(x => x + 1.0), corners))
  expect place_of(found) == if near == heavy { some(corners[heavy]) } else { none }
}

test "a point holds the hub from exactly the pull of the rest" {
  // Pulls of 3 and 4 at right angles come to 5.
  layout = layout_of([1.0, 1.0], corners)
  hold = nearest_hold(star([5.0, 3.0, 4.0]), layout) else panic("it's held")
  expect hold.strains.values == [-0.6, -0.8, 1.0, 0.0, 0.0, 1.0]
  expect nearest_hold(star([(5.0).nextafter(0.0), 3.0, 4.0]), layout) is none
}

test "a point whose weight rounds to nothing beside the rest doesn't hold the hub" {
  layout = layout_of([0.0, 0.0], [[0.0, 0.0], [-1.0, 0.0], [1.0, 0.0]])
  expect nearest_hold(star([1e-300, 1e300, 1e300]), layout) is none
}
