// The median of readings that have too few digits for the default tolerance.

import hubs { Unsolved, lone_hub, median, place }
import random
import ./helpers/rules { norm }

test "readings that differ only by rounding have a median, though place refuses them" {
  (a, b) = (0.1 + 0.2, 0.3)
  readings: List<List<F64>> = [[a, b], [b, a], [b, b]]
  expect median(readings) is some(found) and found.size == 2 and found.all(x => x == a or x == b)
  expect median(readings, [1.0, 1.0, 2.0]) == [b, b]
  expect place(lone_hub(readings)) fails Unsolved.gap_too_wide
}

test "the median of large readings is the nearest place that an F64 can hold" {
  readings: List<List<F64>> = [[1e15, 1e15], [1e15 + 4.0, 1e15], [1e15 + 2.0, 1e15 + 3.0]]
  expect median(readings) == [1e15 + 2.0, 1e15 + 1.125]
}

test "sound readings have a median within their range, however close they are" (seed: u32) {
  var rng = random.new(seed)
  (size, spread) = (each(1.0, 1e300, 1e-318), each(0.0, 2e-16, 1e-12, 1.0))
  middle = List.filled_by(2 + rng.below(2), _ => size * rng.normal())

  // All the readings agree on some of their coordinates.
  spreads = middle.map(x => if rng.chance(0.8) { spread * x } else { 0.0 })
  readings = List.filled_by(3 + rng.below(4), _ => {
    List.filled_by(middle.size, k => middle[k] + spreads[k] * rng.normal())
  })

  weights = readings.map(_ => 0.5 + rng.float())
  found = median(readings + [middle.map(x => 2.0 * x)], weights + [0.0]) else panic("it's anchored")
  for k, x in found {
    expect readings.any(reading => reading[k] <= x) and readings.any(reading => reading[k] >= x)
  }

  // The search begins on the heaviest reading.
  heaviest = readings[weights.find_max_by(weight => weight) else panic("there are some")]
  expect total_from(found, readings, weights)
    <= total_from(heaviest, readings, weights) * (1.0 + 1e-14) + 1e-322
}

fn total_from(position: [F64], readings: [List<F64>], weights: [F64]) -> F64 {
  List
    .filled_by(readings.size, i => {
      weights[i] * norm(List.filled_by(position.size, k => readings[i][k] - position[k]))
    })
    .sum()
}

test "readings whose total distance overflows are refused" {
  largest = F64.max_value()
  expect median([[1.0], [2.0], [3.0], [largest], [largest]]) fails Unsolved.too_large
}
