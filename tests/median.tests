// The median of readings that have too few digits for the default tolerance.

import hubs { Unsolved, lone_hub, median, place }

test "readings that differ only by rounding have a median, though place refuses them" {
  (a, b) = (0.1 + 0.2, 0.3)
  readings: List<List<F64>> = [[a, b], [b, a], [b, b]]
  expect median(readings) is some(found) and found.size == 2 and found.all(x => x == a or x == b)
  expect median(readings, [1.0, 1.0, 2.0]) == [b, b]
  expect place(lone_hub(readings)) fails Unsolved.gap_too_wide
}

test "the median of large readings is the nearest place that an F64 can hold" {
  readings: List<List<F64>> = [[1e15, 1e15], [1e15 + 4.0, 1e15], [1e15 + 2.0, 1e15 + 3.0]]
  expect median(readings) == [1e15 + 2.0, 1e15 + 1.125]
}
