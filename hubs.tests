fn link(from: End, to: End, weight: F64 = 1.0) -> Link { Link { from, to, weight } }

fn is_near(position: List<F64>?, expected: [F64], tolerance: F64 = 1e-8) -> Bool {
  position is some(found)
    and found.size == expected.size
    and every k in 0..found.size { found[k].is_near(expected[k], tolerance) }
}

// Two hubs that join the corners of a square by the shortest roads.
fn square() -> Problem {
  Problem {
    points: [[0.0, 0.0], [0.0, 1.0], [1.0, 0.0], [1.0, 1.0]],
    hub_count: 2,
    links: [
      link(:hub(0), :point(0)),
      link(:point(1), :hub(0)),
      link(:hub(1), :point(2)),
      link(:hub(1), :point(3)),
      link(:hub(1), :hub(0)),
    ],
  }
}

const root_3 = (3.0).sqrt()

test "two hubs join the corners of a square" {
  found = place(square())
  expect is_near(found.positions[0], [root_3 / 6.0, 0.5])
  expect is_near(found.positions[1], [1.0 - root_3 / 6.0, 0.5])
  expect found.total.is_near(1.0 + root_3, 1e-12) and found.total - found.gap <= 1.0 + root_3
  expect is_near(found.pulls[0], [-0.5, -root_3 / 2.0])
  expect is_near(found.pulls[1], [0.5, -root_3 / 2.0])
  expect is_near(found.pulls[4], [-1.0, 0.0])
}

test "hubs with no chain to a point are undetermined, and the rest are still placed" {
  var problem = Problem { ..square(), hub_count: 5 }
  problem.links += [link(:hub(2), :hub(3)), link(:hub(3), :hub(0), 0.0), link(:hub(4), :hub(4))]
  found = place(problem)
  expect found.undetermined() == [2, 3, 4]
  expect found.total.is_near(1.0 + root_3, 1e-12)
  expect found.pulls[5..].all(pull => pull == [0.0, 0.0])
}

test "a problem with no points has nothing to place" {
  found = place(Problem { points: [], hub_count: 2, links: [link(:hub(0), :hub(1))] })
  expect found.undetermined() == [0, 1] and found.total == 0.0 and found.gap == 0.0
}

test "a link between two points adds its cost" {
  var problem = square()
  problem.links.push(link(:point(2), :point(0), 3.0))
  found = place(problem)
  expect found.total.is_near(4.0 + root_3, 1e-12) and found.pulls[5] == [-3.0, 0.0]
}

test "a search that's cut short fails, or returns an honest gap if asked" {
  options = Options { max_rounds: each(0, 1, 2) }
  expect place(square(), options) fails Unsolved.gap_too_wide
  found = place_best_effort(square(), options)
  expect found.total - found.gap <= 1.0 + root_3 <= found.total
}

test "no rounds leave linked hubs at their start, and one round is one step" {
  problem = Problem { ..square(), start: [[-30.0, 20.0], [50.0, 40.0]] }
  unmoved = place_best_effort(problem, Options { max_rounds: 0 })
  expect unmoved.positions[0] == [-30.0, 20.0] and unmoved.positions[1] == [50.0, 40.0]
  expect unmoved.totals.size == 1
  expect place_best_effort(problem, Options { max_rounds: 1 }).totals.size == 2
}

test "a looser tolerance ends the search sooner" {
  rough = place(square(), Options { tolerance: 0.01 })
  expect rough.gap > 1e-9 * rough.total and rough.totals.size < place(square()).totals.size
}

test "a round still takes its average when landing would raise the total" {
  points: List<List<F64>> = [[7.0, 6.0], [2.0, 9.0], [9.0, -6.0], [-8.0, -8.0], [-9.0, 0.0]]
  weights = [8.0, 1.0, 7.0, 5.0, 5.0]
  links = List.filled_by(5, i => link(:hub(i % 2), :point(i), weights[i]))
  problem = Problem { points, hub_count: 2, links: links + [link(:hub(0), :hub(1), 4.0)] }
  expect place_best_effort(problem, Options { max_rounds: 3 }).total <= 1.01 * place(problem).total
}

test "the totals begin with that of the caller's start" {
  found = place(Problem { ..square(), start: [[0.0, 0.5], [1.0, 0.5]] })
  expect found.totals[0] == 3.0 and found.totals.last() == found.total
}

test "bad input is refused" {
  expect place(Problem { ..square(), hub_count: 1 }) fails Invalid.link_end(2)
  expect place(square(), Options { tolerance: each(-1e-9, 1.5, F64.nan()) }) fails Invalid.tolerance
}

test "a refusal says what's wrong, and where" {
  (reason, words) = each(
    (Invalid.point_dimension(7), "point 7 doesn't have as many coordinates"),
    (Invalid.point_not_finite(7), "point 7 has a coordinate that isn't finite"),
    (Invalid.link_end(7), "link 7 names a hub or a point"),
    (Invalid.link_weight(7), "link 7 has a weight"),
    (Invalid.start_count, "one position for each hub"),
    (Invalid.start_dimension(7), "hub 7 has the wrong number"),
    (Invalid.start_not_finite(7), "hub 7 has a coordinate that isn't finite"),
    (Invalid.weight_count, "one weight for each point"),
    (Invalid.tolerance, "from 0 to 1"),
    (Invalid.customer_point(7), "customer 7 is at a point that doesn't exist"),
    (Invalid.customer_weight(7), "customer 7 has a weight"),
    (Invalid.customer_choice(7), "customer 7 lists a hub or a point"),
    (Invalid.customer_no_choices(7), "customer 7 has no choices"),
  )

  expect "{reason}".contains(words)
}

expect "{Unsolved.too_large}".contains("too large")
expect "{Unsolved.gap_too_wide}".contains("before the tolerance was met")
expect "{Unsolved.move_left}".contains("moving a hub could still save")

test "a total that doesn't fit in an F64 is refused" {
  links: List<Link> = [link(:hub(0), :point(0)), link(:hub(0), :point(1))]
  expect place(Problem {
    points: [[-1e308], [1e308]],
    hub_count: 1,
    links,
  }) fails Unsolved.too_large

  // Each group fits by itself.
  both = links + [link(:point(0), :point(1))]
  expect place(Problem {
    points: [[0.0], [1e308]],
    hub_count: 1,
    links: both,
  }) fails Unsolved.too_large
}

test "a total that only just fits is accepted" {
  expect place(lone_hub([[0.0], [1.79e308]], [2.0, 1.0])).total == 1.79e308
}

test "hubs that are tied strongly enough end exactly on each other" {
  var problem = square()
  problem.links[4].weight = 2.0
  found = place(problem)
  expect found.positions[0] == found.positions[1] and is_near(found.positions[0], [0.5, 0.5])
  expect is_near(found.pulls[4], [-((2.0).sqrt()), 0.0])
}

test "hubs land on a point together" {
  var problem = square()
  problem.links[4].weight = 5.0
  problem.links[0].weight = 4.0
  found = place(problem)
  expect found.positions.all(position => position == [0.0, 0.0])
}

test "hubs leave a point, and each other, when those can't hold them" {
  start = each([0.0, 0.0], [0.5, 0.5])
  found = place(Problem { ..square(), start: [start, start] })
  expect found.total.is_near(1.0 + root_3, 1e-12)
}

test "hubs leave a point together where neither would alone" {
  links: List<Link> = [
    link(:hub(0), :hub(1), 100.0),
    link(:hub(0), :point(0), 1.0),
    link(:hub(1), :point(1), 2.0),
  ]

  points: List<List<F64>> = [[0.1, 0.2], [0.7, 0.3]]
  found = place(Problem { points, hub_count: 2, links, start: [points[0], points[0]] })
  expect found.positions.all(position => position == points[1])
}

test "a sharing is a repeat only if the total hasn't fallen since" {
  var sharings = Sharings {}, other = square()
  other.links[0].from = :hub(1)
  expect sharings.add(square(), 5.0) and sharings.add(other, 5.0)
  expect not sharings.add(square(), each(5.0, 5.1))
  expect sharings.add(square(), 4.9)
}
