// Changes of unit that take lengths, weights or their products below the range where an F64 has all
// its digits. Each unit is a power of two, and the smallest are only used on whole numbers, so the
// change is exact and the answer should be the same one.

import hubs { Link, Options, Problem, lone_hub, place_best_effort }
import random
import ./helpers/rules { expect_balanced, expect_taut, pull_on_last }

// The powers of two that lengths and weights are multiplied by.
table Unit    | length: Int | weight: Int {
  tiny_length | -1074       | 900
  fine_length | -1040       | 900
  tiny_weight | 900         | -1074
  tiny_total  | -530        | -530
  last_digits | -539        | -539
  no_total    | -1074       | -1074
}

fn scaled(positions: [List<F64>], unit: Unit) -> List<List<F64>> {
  positions.map(position => position.map(x => x.ldexp(unit.length)))
}

fn in_unit(problem: Problem, unit: Unit) -> Problem {
  Problem {
    points: scaled(problem.points, unit),
    hub_count: problem.hub_count,
    links: problem.links.map(link => Link { ..link, weight: link.weight.ldexp(unit.weight) }),
    start: problem.start.map(start => scaled(start, unit)),
  }
}

const rival_count = 4

// A lone hub that the last point holds, with less than 1.01 to spare.
fn held_hub(seed: u32) -> Problem {
  var rng = random.new(seed)
  spots = List.filled_by(rival_count + 2, _ => List.filled_by(2, _ => F64(rng.between(-9, 9))))
  weights = List.filled_by(rival_count, _ => F64(rng.between(1, 9)))
  holding = (pull_on_last(spots[1..], weights) + 0.01).ceil()
  Problem { ..lone_hub(spots[1..], weights + [holding]), start: [spots[0]] }
}

test "a point holds a lone hub in any unit" (seed: u32) {
  unit = each(Unit.all)
  problem = in_unit(held_hub(seed), unit)
  found = place_best_effort(problem)
  expect found.positions[0] == problem.points[rival_count]

  // A pull has no more digits than its weight does.
  if unit.weight > -1000 { expect_balanced(problem, found) }
}

test "a total in another unit is rounded only once" (seed: u32) {
  unit = each(Unit.all)
  problem = held_hub(seed)
  options = Options { max_rounds: 0 }
  expected = place_best_effort(problem, options).totals[0].ldexp(unit.length + unit.weight)
  expect place_best_effort(in_unit(problem, unit), options).totals[0] == expected
}

test "linked hubs end with their true pulls when their total is tiny" (seed: u32) {
  var rng = random.new(seed)
  points = List.filled_by(6, _ => List.filled_by(2, _ => rng.normal()))
  var links =
    List.filled_by(6, i => Link { from: :hub(i % 2), to: :point(i), weight: 1.0 + rng.float() })
  links.push(Link { from: :hub(0), to: :hub(1), weight: 0.5 })
  problem = in_unit(Problem { points, hub_count: 2, links }, each(Unit.tiny_total, :last_digits))
  found = place_best_effort(problem)
  expect_balanced(problem, found)
  expect_taut(problem, found)
}
