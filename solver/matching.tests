fn with_links(links: List<Link>) -> Problem {
  Problem { points: [[0.0], [4.0]], hub_count: 3, links }
}

fn link(from: End, to: End, weight: F64 = 1.0) -> Link { Link { from, to, weight } }

test "each link is matched to the one whose place it takes, and may be turned round" {
  chain = with_links([
    link(:point(0), :hub(0), 2.0),
    link(:hub(0), :hub(1)),
    link(:hub(1), :hub(2)),
    link(:point(0), :hub(2), 2.0),
    link(:point(0), :point(1)),
  ])

  sources = sources_of(chain, chain, [2, 1, 0]) else panic("it's the same from either end")
  expect sources.map(source => source.link) == [3, 2, 1, 0, 4]
  expect sources.map(source => source.is_reversed) == [false, true, true, false, false]
  expect sources_of(chain, chain, [1, 0, 2]) is none
}

test "links only match if their weights do, and as many times as they're there" {
  one = link(:hub(0), :point(0))
  others: List<Link> = each([link(:hub(1), :point(0), 2.0)], [link(:hub(1), :point(0)), one])
  problem = with_links(others + [one])
  expect sources_of(problem, problem, [1, 0, 2]) is none
}

test "links that do nothing match each other" {
  problem = with_links([link(:hub(0), :point(0), 0.0), link(:hub(1), :hub(1))])
  expect sources_of(problem, problem, [1, 2, 0]) is not none
}
