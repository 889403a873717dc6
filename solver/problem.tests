fn road() -> Problem {
  Problem {
    points: [[0.0, 0.0], [4.0, 0.0]],
    hub_count: 1,
    links: [Link { from: :hub(0), to: :point(0) }, Link { from: :point(1), to: :hub(0) }],
  }
}

fn not_finite() -> F64 { each(F64.nan(), F64.infinity(), -F64.infinity()) }

test "a sound problem and an empty one are accepted" {
  expect check(road()) succeeds
  expect check(Problem { ..road(), start: [[1.0, 1.0]] }) succeeds
  expect check(Problem { points: [], hub_count: 0, links: [] }) succeeds
  expect check(Problem { points: [], hub_count: 1, links: [], start: [[1.0]] }) succeeds
}

test "a bad point is named" {
  expect check(Problem { ..road(), points: [[0.0, 0.0], [4.0]] }) fails :point_dimension(1)
  expect check(Problem { ..road(), points: [[0.0], [not_finite()]] }) fails :point_not_finite(1)
}

test "a link to nothing is named" {
  var problem = road()
  missing: End = each(:hub(1), :hub(-1), :point(2), :point(-1))
  if each(true, false) { problem.links[1].from = missing } else { problem.links[1].to = missing }
  expect check(problem) fails :link_end(1)
}

test "a bad weight is named" {
  var problem = road()
  problem.links[1].weight = each(-1e-300, F64.nan(), F64.infinity())
  expect check(problem) fails :link_weight(1)
}

test "a bad start is named" {
  expect check(Problem { ..road(), start: some([]) }) fails :start_count
  expect check(Problem { ..road(), start: [[1.0]] }) fails :start_dimension(0)
  expect check(Problem { ..road(), start: [[1.0, not_finite()]] }) fails :start_not_finite(0)
}
