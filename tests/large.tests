// Networks that are large enough for plain averaging to crawl.

import hubs { End, Link, Options, Problem, place }
import random
import ./helpers/rules { expect_balanced, expect_honest, expect_taut }

fn cloud(count: Size, dimension: Size) -> List<List<F64>> {
  var rng = random.new(1)
  List.filled_by(count, _ => List.filled_by(dimension, _ => rng.normal()))
}

fn expect_solved_quickly(problem: Problem) {
  found = place(problem, Options { max_rounds: 100 })
  expect_honest(problem, found)
  expect_balanced(problem, found)
  expect_taut(problem, found)
}

test "a tree of hubs joins 500 points" {
  var links = List<Link>()
  for node in 1..999 {
    to: End = if node < 499 { :hub(node) } else { :point(node - 499) }
    links.push(Link { from: :hub((node - 1) / 2), to })
  }

  expect_solved_quickly(Problem {
    points: cloud(500, 2).sorted_by(p => p[0]),
    hub_count: 499,
    links,
  })
}

test "a stiff chain of hubs follows 500 noisy points" {
  var points = cloud(500, each(1, 3)), links = List<Link>()
  for hub in 0..500 {
    points[hub][0] += 0.3 * F64(hub)
    links.push(Link { from: :hub(hub), to: :point(hub) })
    if hub > 0 {
      links.push(Link { from: :hub(hub), to: :hub(hub - 1), weight: 30.5 })
    }
  }

  expect_solved_quickly(Problem { points, hub_count: 500, links })
}

test "a lone hub is placed in 2,000 dimensions" {
  expect_solved_quickly(hubs.lone_hub(cloud(20, 2000)))
}
