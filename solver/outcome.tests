import ./network { Link, Network }

// A hub that starts at x, with a link of weight 2 to 0 and one of weight 1 to 10.
fn starting_at(x: F64) -> Group {
  links = [Link { from: 0, to: 1, weight: 2.0 }, Link { from: 0, to: 2, weight: 1.0 }]
  start = Vectors.of([[x], [0.0], [10.0]], 1)
  Group { network: Network { hub_count: 1, links }, start, hubs: [0], sources: [] }
}

test "an outcome that's taken back has the start's layout and total, and keeps its floor" {
  var outcome = Outcome.of(starting_at(4.0), 1e-9, none) else panic("its total is small")
  expect outcome.surely_saves() and outcome.totals == [14.0, 10.0]

  outcome.take_back()
  expect outcome.layout.at(0) == [4.0] and outcome.totals == [14.0]
  expect not outcome.surely_saves() and outcome.floor.is_near(10.0, 1e-12)
}

expect Outcome.of(starting_at(1e308), 1e-9, none) is none
