// Problems whose hubs fall into groups that have no effect on each other.

import hubs { End, Link, Options, Problem, place_best_effort }
import math
import random
import ./helpers/rules { expect_honest }

test "each group begins at its own hubs' start" {
  problem = Problem {
    points: [[0.0, 0.0], [10.0, 0.0], [0.0, 10.0], [100.0, 0.0], [110.0, 0.0], [100.0, 10.0]],
    hub_count: 2,
    links: List.filled_by(6, point => Link { from: :hub(point / 3), to: :point(point) }),
    start: [[2.0, 2.0], [102.0, 2.0]],
  }

  found = place_best_effort(problem, Options { max_rounds: 0 })
  expect found.positions[0] == [2.0, 2.0] and found.positions[1] == [102.0, 2.0]
  expect found.total.to_fixed(2) == "38.64" and found.totals == [found.total]
}

const part_count = 3
const hubs_per_part = 3
const points_per_part = 4

// The links may leave a hub alone or undetermined, join two points, or have no weight.
fn part(edit rng: random.Rng, has_start: Bool) -> Problem {
  var links = List<Link>()
  for _ in 0..rng.below(12) {
    weight = if rng.chance(0.1) { 0.0 } else { 0.1 + rng.float() }
    links.push(Link { from: any_end(edit rng), to: any_end(edit rng), weight })
  }

  points = scatter(edit rng, points_per_part)
  start = if has_start { some(scatter(edit rng, hubs_per_part)) } else { none }
  Problem { points, hub_count: hubs_per_part, links, start }
}

fn any_end(edit rng: random.Rng) -> End {
  if rng.chance(0.5) { :hub(rng.below(hubs_per_part)) } else { :point(rng.below(points_per_part)) }
}

fn scatter(edit rng: random.Rng, count: Size) -> List<List<F64>> {
  List.filled_by(count, _ => List.filled_by(2, _ => rng.normal()))
}

// Deals out the parts' hubs and points in turn, so that no part keeps its own numbers.
fn interleaved(parts: [Problem]) -> Problem {
  var links = List<Link>()
  for at, one in parts {
    for link in one.links {
      links.push(Link { ..link, from: renumbered(link.from, at), to: renumbered(link.to, at) })
    }
  }

  starts = parts.filter_map(one => one.start)
  Problem {
    points: dealt(parts.map(one => one.points)),
    hub_count: part_count * hubs_per_part,
    links,
    start: if starts.is_empty() { none } else { some(dealt(starts)) },
  }
}

fn dealt(lists: [List<List<F64>>]) -> List<List<F64>> {
  List.filled_by(part_count * lists[0].size, i => lists[i % part_count][i / part_count])
}

fn renumbered(end: End, at: Int) -> End {
  match end {
    :hub(hub) => :hub(hub * part_count + at)
    :point(point) => :point(point * part_count + at)
  }
}

test "problems that are solved as one get the answers that they'd get apart" (
  seed: u32,
  has_start: Bool,
) {
  var rng = random.new(seed)
  parts = List.filled_by(part_count, _ => part(edit rng, has_start))
  options = Options { max_rounds: each(0, 2, 100) }
  apart = parts.map(one => place_best_effort(one, options))
  problem = interleaved(parts)
  found = place_best_effort(problem, options)
  expect_honest(problem, found)

  for hub, position in found.positions {
    expect position == apart[hub % part_count].positions[hub / part_count]
  }

  expect found.pulls == apart.flat_map(one => one.pulls)
  expect found.gap.is_near(apart.sum(one => one.gap), 1e-15 * found.total)
  expect found.totals.size == apart.map(one => one.totals.size).max()
  for step, total in found.totals {
    expected = math.exact_sum(apart.map(one => one.totals.get(step) else one.total))
    expect total.is_near(expected, 1e-15 * expected)
  }
}
