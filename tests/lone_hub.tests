// A lone hub, and the rule that it's exactly on a point that outweighs the pull of the rest.

import hubs { Options, Problem, lone_hub, place }
import random
import ./helpers/rules { expect_balanced, pull_on_last }

test "points in the same place add their weights" {
  points: List<List<F64>> = [[5.0, 0.0], [0.0, 5.0], [0.1, 0.1], [0.1, 0.1]]
  found = place(lone_hub(points, [1.0, 1.0, 0.75, 0.75]))
  expect found.positions[0] == [0.1, 0.1] and found.pulls[2] == found.pulls[3]
  expect (found.pulls[0][0] + found.pulls[1][0] + 2.0 * found.pulls[2][0]).abs() < 1e-15
}

test "on a line, the slightest extra weight decides, wherever the hub starts" {
  points: List<List<F64>> = [[0.0, 0.0], [3.0, 4.0], [6.0, 8.0], [30.0, 40.0]]
  var problem = lone_hub(points, [1.0, 1e-14, 1e-14, 1.0 + 1e-13])
  problem.start = [each(points)]
  expect place(problem).positions[0] == [30.0, 40.0]
}

test "on a line, the hub needs no rounds to find its point" {
  points: List<List<F64>> = List.filled_by(9, i => [3.0 * F64(i), 4.0 * F64(i)])
  found = place(lone_hub(points), Options { max_rounds: 0 })
  expect found.positions[0] == points[4]
}

test "a hub steps onto the point that holds it as soon as that's the nearest" {
  points: List<List<F64>> = [[4.0, -6.0], [0.0, -3.0], [-5.0, -8.0], [9.0, 1.0], [-9.0, 0.0]]
  found = place(lone_hub(points, [5.0, 7.0, 9.0, 9.0, 7.0]), Options { max_rounds: 1 })
  expect found.positions[0] == points[1]
}

type Count = Int where 2 <= it <= 12
type Dimension = Int where 2 <= it <= 5

// The wide spreads give points that are all but in one place, and weights that all but don't count.
type Spread = ordinary | wide_distances | wide_weights

// Returns random points and weights. The last point's weight is the pull of the rest, plus `margin`
// times their weight.
fn contest(seed: u32, count: Count, dimension: Dimension, spread: Spread, margin: F64) -> Problem {
  var rng = random.new(seed)
  points = List.filled_by(count + 1, _ => {
    scale = if spread is :wide_distances { (10.0).pow(30.0 * rng.float()) } else { 1.0 }
    List.filled_by(dimension, _ => scale * rng.normal())
  })

  weights = List.filled_by(count, _ => {
    if spread is :wide_weights { (10.0).pow(15.0 * rng.float()) } else { 0.1 + rng.float() }
  })

  lone_hub(points, weights + [pull_on_last(points, weights) + margin * weights.sum()])
}

test "a point that outweighs the rest holds the hub" (seed: u32, count: Count, d: Dimension) {
  problem = contest(seed, count, d, each(Spread.all), each(1e-12, 1e-3, 2.0))
  options = Options { tolerance: each(1e-9, 0.1) }
  expect place(problem, options).positions[0] == problem.points[count]
}

test "it does from any start, when one rival all but ties" (seed: u32, count: Count, d: Dimension) {
  var rng = random.new(seed)
  last = List.filled_by(d, _ => rng.normal())
  points = List.filled_by(count, i => {
    reach = (10.0).pow(if i == 0 { -12.0 * rng.float() } else { -8.0 - 8.0 * rng.float() })
    last.map(x => x + reach * x * rng.normal())
  })

  weights =
    List.filled_by(count, i => if i == 0 { 1.0 } else { (10.0).pow(-8.0 - 6.0 * rng.float()) })
  holding = pull_on_last(points + [last], weights) + each(1e-12, 1e-9) * weights.sum()
  problem = Problem {
    ..lone_hub(points + [last], weights + [holding]),
    start: [points[rng.below(count)]],
  }

  expect place(problem).positions[0] == last
}

test "a point that's outweighed doesn't" (seed: u32, count: Count, d: Dimension) {
  var problem = contest(seed, count, d, each(Spread.all), -1e-9)
  problem.start = [problem.points[count]]
  found = place(problem)
  expect found.positions[0] != problem.points[count]
  expect_balanced(problem, found)
}

test "a light point that's passed on the way doesn't keep the hub, at any tolerance" {
  points: List<List<F64>> = [[0.0, 0.0], [1.0, 0.1], [2.0, -0.1], [10.0, 0.0], [5.0, 30.0]]
  problem = Problem { ..lone_hub(points, [1.0, 1e-6, 1e-6, 1.01, 1e-3]), start: [points[1]] }
  expect place(problem, Options { tolerance: 1.0 }).positions[0] == [10.0, 0.0]
}

test "a hub gets all the way to its point across a total that's all but level" {
  points: List<List<F64>> = [
    [1.0268044232517488, 0.28437584200882965],
    [1.0268044232530098, 0.2843758420099945],
    [1.0268044232517488, 0.2843758420088295],
    [1.0268044232517488, 0.2843758420088296],
  ]

  problem = Problem {
    ..lone_hub(points, [3.64e-9, 1.0, 1.1e-12, 1.000000004838]),
    start: [points[1]],
  }

  expect place(problem).positions[0] == points[3]
}
