// The median: ordinary readings first, then outliers, and then readings with too few digits.

import hubs { Invalid, Unsolved, lone_hub, median, place }
import random
import ./helpers/examples { diamond, diamond_and }
import ./helpers/rules { norm, pull_on_last }

test "the median of one point is that point, and of no weight is none" {
  expect median([[0.1, 0.7]]) == [0.1, 0.7]
  expect median([]) is none
  expect median([[1.0], [2.0]], [0.0, 0.0]) is none
  expect median([[1.0], [2.0]], [1.0]) fails Invalid.weight_count
}

test "the median of a triangle is its corner if that's wider than 120 degrees" {
  expect median([[-1.0, 0.57], [1.0, 0.57], [0.0, 0.0]]) == [0.0, 0.0]
}

test "in one dimension it's the ordinary median" (values: List<i8>, last: i8) {
  odd = values[..values.size / 2 * 2].map(x => F64(x)) + [F64(last)]
  expect median(odd.map(x => List.filled(1, x))) == [odd.sorted()[odd.size / 2]]
}

test "a heavy point draws the median to it" {
  expect median([[0.0], [1.0], [2.0]], [3.0, 1.0, 1.0]) == [0.0]
  expect median([[0.0], [1.0], [2.0]], [0.25, 0.25, 0.75]) == [2.0]
}

test "in one dimension a weight counts as that many copies" (values: List<(i8, u8)>, last: i8) {
  // The last weight is the only odd one, so the middle is never a tie.
  weighted = values.map(((x, half)) => (F64(x), 2 * Int(half))) + [(F64(last), 1)]
  copies = weighted.flat_map(((x, count)) => List.filled(count, x)).sorted()
  points = weighted.map(((x, _)) => List.filled(1, x))
  expect median(points, weighted.map(((_, count)) => F64(count))) == [copies[copies.size / 2]]
}

test "weights move the median between the points too" {
  // Pulls of 3 and 4 at right angles cancel one of 5.
  found = median([[7.0, 0.0], [0.0, 2.0], [-3.0, -4.0]], [3.0, 4.0, 5.0]) else panic("it's held")
  expect norm(found) <= 1e-12
}

test "the median refuses a bad weight or point" {
  bad = each(-1.0, F64.nan(), F64.infinity())
  expect median([[0.0], [1.0]], [1.0, bad]) fails Invalid.link_weight(1)
  expect median([[0.0], [F64.nan()]], [1.0, 0.0]) fails Invalid.point_not_finite(1)
}

test "an outlier moves the median no further however far away it is" {
  found = median(diamond_and([each(1e3, 1e15, 1e100, 1.7e308), 0.0])) else panic("it's anchored")

  // The points above and below cancel the outlier's pull at 30 degrees.
  expect found[0].is_near(1.0 / (3.0).sqrt(), 1e-12) and found[1].is_near(0.0, 1e-12)
}

test "an outlier that comes first isn't refused" {
  points: List<List<F64>> = [[1e308, 0.0]]
  found = median(points + diamond) else panic("it's anchored")
  expect found[0].is_near(1.0 / (3.0).sqrt(), 1e-12) and found[1].is_near(0.0, 1e-12)
}

test "the largest weight pins a hub, though the other points are close" {
  expect median([[0.0], [1e-6]], [F64.max_value(), 1.0]) == [0.0]
}

test "two points that are as close as F64s can be don't spoil the median" {
  points: List<List<F64>> = [[0.0, 0.0], [5e-324, 5e-324], [7.0, 4.0]]
  expect median(points, [5.0, 6.0, 5.0]) == points[1]
}

test "a point holds the hub though another differs from it only in the last digit" {
  points: List<List<F64>> = [[0.0, -1.0], [1.0, 9.0], [0.3, 5.0], [0.1 + 0.2, 5.0]]
  expect median(points, [6.0, 9.0, 9.0, 7.0]) == [0.3, 5.0]
}

type Count = Int where 2 <= it <= 12
type Dimension = Int where 2 <= it <= 5

test "a point that outweighs the rest is the median, however closely others crowd it" (
  seed: u32,
  count: Count,
  d: Dimension,
) {
  var rng = random.new(seed)
  (reach, margin) = (each(3e-16, 2e-15, 1e-12, 1e-6), each(1e-12, 1e-3))
  last = List.filled_by(d, _ => rng.normal())
  points = List.filled_by(count, _ => {
    scale = if rng.chance(0.6) { reach } else { 1.0 }
    last.map(x => x + scale * x * rng.normal())
  })

  weights = List.filled_by(count, _ => 0.1 + rng.float())
  holding = pull_on_last(points + [last], weights) + margin * weights.sum()
  expect median(points + [last], weights + [holding]) == last
}

test "readings that differ only by rounding have a median, though place refuses them" {
  (a, b) = (0.1 + 0.2, 0.3)
  readings: List<List<F64>> = [[a, b], [b, a], [b, b]]
  expect median(readings) is some(found) and found.size == 2 and found.all(x => x == a or x == b)
  expect median(readings, [1.0, 1.0, 2.0]) == [b, b]
  expect place(lone_hub(readings)) fails Unsolved.gap_too_wide
}

test "the median of large readings is the nearest place that an F64 can hold" {
  readings: List<List<F64>> = [[1e15, 1e15], [1e15 + 4.0, 1e15], [1e15 + 2.0, 1e15 + 3.0]]
  expect median(readings) == [1e15 + 2.0, 1e15 + 1.125]
}

test "sound readings have a median within their range, however close they are" (seed: u32) {
  var rng = random.new(seed)
  (size, spread) = (each(1.0, 1e300, 1e-318), each(0.0, 2e-16, 1e-12, 1.0))
  middle = List.filled_by(2 + rng.below(2), _ => size * rng.normal())

  // All the readings agree on some of their coordinates.
  spreads = middle.map(x => if rng.chance(0.8) { spread * x } else { 0.0 })
  readings = List.filled_by(3 + rng.below(4), _ => {
    List.filled_by(middle.size, k => middle[k] + spreads[k] * rng.normal())
  })

  weights = readings.map(_ => 0.5 + rng.float())
  found = median(readings + [middle.map(x => 2.0 * x)], weights + [0.0]) else panic("it's anchored")
  for k, x in found {
    expect readings.any(reading => reading[k] <= x) and readings.any(reading => reading[k] >= x)
  }

  // The search begins on the heaviest reading.
  heaviest = readings[weights.find_max_by(weight => weight) else panic("there are some")]
  expect total_from(found, readings, weights)
    <= total_from(heaviest, readings, weights) * (1.0 + 1e-14) + 1e-322
}

fn total_from(position: [F64], readings: [List<F64>], weights: [F64]) -> F64 {
  List
    .filled_by(readings.size, i => {
      weights[i] * norm(List.filled_by(position.size, k => readings[i][k] - position[k]))
    })
    .sum()
}

test "readings whose total distance overflows are refused" {
  largest = F64.max_value()
  expect median([[1.0], [2.0], [3.0], [largest], [largest]]) fails Unsolved.too_large
}
