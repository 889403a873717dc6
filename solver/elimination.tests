import ./network { Link }

fn network_of(hub_count: Size, pairs: [(Size, Size)]) -> Network {
  Network { hub_count, links: pairs.map(((from, to)) => Link { from, to, weight: 1.0 }) }
}

test "a tree gets no new ties" {
  tree = network_of(200, List.filled_by(199, i => (Size(i / 3), Size(i + 1))))
  expect Plan.new(tree).later.size == 199
}

test "a ring of four gets one, and parallel links share theirs" {
  plan = Plan.new(network_of(4, [(0, 1), (1, 2), (2, 3), (0, 3), (0, 1), (0, 4)]))
  expect plan.later.size == 5
  expect plan.tie_of[0] is not none and plan.tie_of[0] == plan.tie_of[4] and plan.tie_of[5] is none
}
