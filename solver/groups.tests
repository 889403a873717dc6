fn link(from: End, to: End, weight: F64 = 1.0) -> problems.Link {
  problems.Link { from, to, weight }
}

test "hubs that share only a fixed point are in different groups" {
  problem = Problem {
    points: [[1.0], [2.0]],
    hub_count: 5,
    links: [
      link(:hub(0), :point(0)),
      link(:point(1), :hub(3), 2.0),
      link(:hub(3), :hub(0)),
      link(:hub(1), :point(0)),
      link(:hub(1), :hub(0), 0.0),
      link(:hub(1), :hub(1)),
      link(:hub(2), :hub(4)),
      link(:point(0), :point(1)),
    ],
  }

  groups = split(problem, anchored_hubs(problem))
  expect groups.map(group => group.hubs) == [[], [0, 3], [1]]
  expect groups.map(group => group.sources.map(source => source.link)) == [[7], [0, 1, 2], [3]]
  expect groups[1].sources.map(source => source.is_reversed) == [false, true, true]
  expect groups[1].start.values == [2.0, 2.0, 1.0, 2.0]
}

// The last number stands for the only point.
type Spot = Int where 0 <= it <= 5

fn end_at(spot: Spot) -> End {
  if spot == 5 { :point(0) } else { :hub(spot) }
}

test "the anchored hubs are those that a plain search reaches" (pairs: List<(Spot, Spot, Bool)>) {
  var is_reached = [false, false, false, false, false, true]
  for _ in 0..5 {
    for (a, b, has_weight) in pairs {
      if has_weight and (is_reached[a] or is_reached[b]) {
        is_reached[a] = true
        is_reached[b] = true
      }
    }
  }

  links = pairs.map(((a, b, has_weight)) => link(end_at(a), end_at(b), F64(Int(has_weight))))
  expect anchored_hubs(Problem { points: [[0.0]], hub_count: 5, links }) == is_reached[..5]
}

expect middle_of([(7.0, 1.0), (-2.0, 1.0), (3.0, 0.5)]) == 3.0
expect middle_of([(7.0, 1.0), (-2.0, 0.25), (3.0, 0.5)]) == 7.0

test "hubs start at the weighted middle if the heaviest point is too far out" {
  weights = [0.1, 0.1, 0.1, 1.4, 1.4, 1.5]
  problem = Problem {
    points: [[0.0], [1.0], [2.0], [3.0], [4.0], [1e308]],
    hub_count: 1,
    links: List.filled_by(6, point => link(:hub(0), :point(point), weights[point])),
  }

  expect split(problem, anchored_hubs(problem))[1].start.at(0) == [4.0]
}
