// Problems that are built around their answer: the layout and the pulls are chosen first, and then
// the weights and points that make them the best. The grid is small, so hubs often share a place.

import hubs { End, Link, Options, Problem, place, place_best_effort }
import random
import ./helpers/rules { expect_balanced, expect_honest, expect_taut, norm }

type HubCount = Int where 1 <= it <= 12
type Dimension = Int where 1 <= it <= 5

// `least` is a whole number. Rounding the weights can move the true least total by 1e-15 of it.
data Known { problem: Problem, least: F64, best: List<List<F64>>, net: List<List<F64>> }

fn grid_vector(edit rng: random.Rng, dimension: Int) -> List<F64> {
  List.filled_by(dimension, _ => F64(rng.between(-1, 1)))
}

// `spare` is how many times stronger than its pull a link of no length is.
fn known(seed: u32, hub_count: HubCount, dimension: Dimension, spare: F64) -> Known {
  var rng = random.new(seed)
  var best = List<List<F64>>()
  for hub in 0..hub_count {
    best.push(
      if hub > 0 and rng.chance(0.4) { best[hub - 1] } else { grid_vector(edit rng, dimension) }
    )
  }

  net = List.filled(hub_count, List.filled(dimension, 0.0))
  var built = Known { problem: Problem { points: [], hub_count, links: [] }, least: 0.0, best, net }
  for _ in 0..3 * hub_count {
    hub = rng.below(hub_count)
    other: End = if rng.chance(0.6) {
      :hub(max(hub - 1 - rng.below(2), 0))
    } else {
      built.add_point(if rng.chance(0.3) { best[hub] } else { grid_vector(edit rng, dimension) })
    }

    built.add_link(hub, other, grid_vector(edit rng, dimension), spare)
  }

  // One more point for each hub cancels the pulls on it.
  for hub in 0..hub_count {
    point = built.add_point(List.filled_by(dimension, k => best[hub][k] - built.net[hub][k]))
    built.add_link(hub, point, List.filled(dimension, 0.0), spare)
  }

  built
}

fn Known.add_point(edit self, take point: List<F64>) -> End {
  @problem.points.push(point)
  :point(@problem.points.size - 1)
}

// A link's pull equals its span, or `idle_pull` if it has no length.
fn Known.add_link(edit self, hub: Int, to: End, idle_pull: [F64], spare: F64) {
  far = match to {
    :hub(other) => @best[other]
    :point(point) => @problem.points[point]
  }

  span = List.filled_by(far.size, k => far[k] - @best[hub][k])
  is_closed = span.all(x => x == 0.0)
  pull = if is_closed { copy idle_pull } else { span }
  weight = if is_closed { spare * max(norm(pull), 1.0) } else { norm(pull) }
  @problem.links.push(Link { from: :hub(hub), to, weight })
  @least += span.sum(x => x * x)
  for k, x in pull {
    @net[hub][k] += x
    if to is :hub(other) { @net[other][k] -= x }
  }
}

test "the least total is reached" (seed: u32, hub_count: HubCount, dimension: Dimension) {
  expect_least(known(seed, hub_count, dimension, each(1.0, 1.0001, 2.0)))
}

test "it's reached even if a step on the way isn't finite" {
  expect_least(
    each(known(3592591165, 8, 2, 1.0), known(336871, 5, 2, 1.0), known(239937, 10, 3, 1.0))
  )
}

fn expect_least(built: Known) {
  found = place(built.problem)
  expect_honest(built.problem, found)
  expect_balanced(built.problem, found)
  expect found.total.is_near(built.least, 1e-9 * built.least)
  expect found.total - found.gap <= built.least * (1.0 + 1e-15)
}

// With nothing to spare, the total is so level around the best layout that an F64 can't show which
// way a link should point, or whether it should close.
test "links with strength to spare close, and the rest are taut" (
  seed: u32,
  count: HubCount,
  d: Dimension,
) {
  built = known(seed, count, d, each(1.0001, 2.0))
  found = place(built.problem)
  expect_taut(built.problem, found)
  for link in built.problem.links {
    :hub(hub) = link.from else panic("links are built from a hub")
    far = match link.to {
      :hub(other) => built.best[other]
      :point(at) => built.problem.points[at]
    }

    if far == built.best[hub] {
      expect found.positions[hub] == rules.position_of(built.problem, found, link.to)
    }
  }
}

test "the gap covers the saving after any round" (seed: u32, count: HubCount, d: Dimension) {
  built = known(seed, count, d, 1.5)
  var rng = random.new(seed)
  start = List.filled_by(count, _ => List.filled_by(d, _ => 10.0 * rng.normal()))
  problem = Problem { ..built.problem, start }
  found = place_best_effort(problem, Options { tolerance: 0.0, max_rounds: rng.below(30) })
  expect_honest(problem, found)
  expect found.total - found.gap <= built.least * (1.0 + 1e-15)
}

test "one more round never leaves a worse total or floor" (
  seed: u32,
  count: HubCount,
  d: Dimension,
) {
  problem = known(seed, count, d, 1.5).problem
  rounds = Size(seed % 40)
  before = place_best_effort(problem, Options { tolerance: 0.0, max_rounds: rounds })
  after = place_best_effort(problem, Options { tolerance: 0.0, max_rounds: rounds + 1 })
  expect after.total <= before.total
  expect after.gap <= before.gap + 2.0 * F64.epsilon() * before.total
}

test "a start that's already the best isn't spoiled" (seed: u32, count: HubCount, d: Dimension) {
  built = known(seed, count, d, 1.0)
  found = place(Problem { ..built.problem, start: built.best })
  expect found.total <= built.least * (1.0 + 1e-15)
}
