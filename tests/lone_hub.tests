import hubs { Invalid, Options, lone_hub, median, place }
import random

test "the median of one point is that point, and of no weight is none" {
  expect median([[0.1, 0.7]]) == [0.1, 0.7]
  expect median([]) is none
  expect median([[1.0], [2.0]], [0.0, 0.0]) is none
  expect median([[1.0], [2.0]], [1.0]) fails Invalid.weight_count
}

test "the median of a triangle is its corner if that's wider than 120 degrees" {
  expect median([[-1.0, 0.57], [1.0, 0.57], [0.0, 0.0]]) == [0.0, 0.0]
}

test "points in the same place add their weights" {
  points: List<List<F64>> = [[5.0, 0.0], [0.0, 5.0], [0.1, 0.1], [0.1, 0.1]]
  found = place(lone_hub(points, [1.0, 1.0, 0.75, 0.75]))
  expect found.positions[0] == [0.1, 0.1] and found.pulls[2] == found.pulls[3]
  expect (found.pulls[0][0] + found.pulls[1][0] + 2.0 * found.pulls[2][0]).abs() < 1e-15
}

test "on a line, the slightest extra weight decides, wherever the hub starts" {
  points: List<List<F64>> = [[0.0, 0.0], [3.0, 4.0], [6.0, 8.0], [30.0, 40.0]]
  var problem = lone_hub(points, [1.0, 1e-14, 1e-14, 1.0 + 1e-13])
  problem.start = [each(points)]
  expect place(problem).positions[0] == [30.0, 40.0]
}

test "in one dimension it's the ordinary median" (values: List<i8>, last: i8) {
  odd = values[..values.size / 2 * 2].map(x => F64(x)) + [F64(last)]
  expect median(odd.map(x => List.filled(1, x))) == [odd.sorted()[odd.size / 2]]
}

type Count = Int where 2 <= it <= 12
type Dimension = Int where 2 <= it <= 5

// Returns random points and weights. The last point's weight is `ratio` times the pull of the rest.
fn contest(seed: u32, count: Count, dimension: Dimension, ratio: F64) -> hubs.Problem {
  var rng = random.new(seed)
  points = List.filled_by(count + 1, _ => List.filled_by(dimension, _ => rng.normal()))
  weights = List.filled_by(count, _ => 0.1 + rng.float())
  var pull = List.filled(dimension, 0.0)
  for i, weight in weights {
    span = List.filled_by(dimension, k => points[i][k] - points[count][k])
    for k, x in span { pull[k] += weight * x / span.sum(part => part * part).sqrt() }
  }

  lone_hub(points, weights + [ratio * pull.sum(x => x * x).sqrt()])
}

test "a point that outweighs the rest holds the hub" (seed: u32, count: Count, d: Dimension) {
  problem = contest(seed, count, d, each(1.0 + 1e-12, 1.001, 3.0))
  options = Options { tolerance: each(1e-9, 0.1) }
  expect place(problem, options).positions[0] == problem.points[count]
}

test "a point that's outweighed doesn't" (seed: u32, count: Count, d: Dimension) {
  var problem = contest(seed, count, d, 0.5)
  problem.start = [problem.points[count]]
  expect hubs.place_best_effort(problem).positions[0] != problem.points[count]
}
