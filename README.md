# hubs
A Stet package that places one or several linked hubs so that the total weighted straight-line distance to fixed points, and among the hubs, is least. It works in any dimension. With one hub that's the geometric median, a good depot site and an average that resists outliers.

Add it with `stet add PATH/TO/THIS/FOLDER geo/hubs`.

```stet
import geo/hubs { Link, Problem }

fn main() {
  // The wild fourth point only counts as one pull of weight 1.
  middle = hubs.median([[0.0, 0.0], [2.0, 0.0], [1.0, 1.0], [1.0, 1e30]]) else return
  Console.print("{middle}")  // [1, 1]

  // Two junctions that join the corners of a square by the shortest roads.
  roads = hubs.place(Problem {
    points: [[0.0, 0.0], [0.0, 1.0], [1.0, 0.0], [1.0, 1.0]],
    hub_count: 2,
    links: [
      Link { from: :hub(0), to: :point(0) },
      Link { from: :hub(0), to: :point(1) },
      Link { from: :hub(1), to: :point(2) },
      Link { from: :hub(1), to: :point(3) },
      Link { from: :hub(0), to: :hub(1), weight: 1.0 },
    ],
  })

  Console.print(roads.total.to_fixed(6))  // 2.732051
}
```
demo/main.stet is a longer example. Build it with `stet build demo/main.stet -o tmp/demo`.

| Call | What it does |
|-|-|
| `place(problem, options)` | Returns a `Placement` whose gap is within the tolerance, or fails with `:gap_too_wide`. |
| `place_best_effort(problem, options)` | Returns what the same search found, however wide the gap is. |
| `median(points, weights)` | Returns a lone hub's position, or none if no point has weight. `weights` is optional. |
| `lone_hub(points, weights)` | Returns that `Problem`, for when you want the pulls and the gap too. |

A `Problem` may have a `start`, a position for each hub, and the answer is never worse than it. `options` is optional. It has `tolerance`, the gap to reach as a share of the total (1e-9 by default, and no less than about 1e-14 can be met), and `max_rounds` (none by default). Bad input fails with an `Invalid` that names it, and a total that overflows fails with `:too_large`.

| A `Placement` has | Which is |
|-|-|
| `positions` | Each hub's position, or none if no chain of links joins it to a fixed point. `undetermined()` lists those hubs. |
| `pulls` | The force that each link puts on its `from` end. A link of no length has one too: what it takes to hold its ends together. |
| `total` | The sum of each link's weight times its length. |
| `gap` | The most that any other layout could save. It allows for rounding. |
| `totals` | The total at the start and after each accepted step. |

## How it works
Each round moves all the hubs to the averages of their neighbors, weighted by weight over distance (Weiszfeld's method). Lengths are softened by a shrinking amount, so that hubs can leave a point or each other, and a landing step puts them exactly there when they belong there. A Newton correction for taut links speeds the averaging up. The gap is worked out from the pulls, by code that trusts nothing about the search.

As a guide, one core places a lone hub among a million points in 4 s, a tree or chain of 10,000 hubs in under 1 s, and a 100 by 100 grid of hubs in 6 s, all in the plane. If every hub is linked to most others, the time grows with the cube of their number, and 300 take 2 s.

## What's proved
- `place` and `place_best_effort` fail with `Invalid` exactly when the input is bad: a number that isn't finite, a negative weight, a missing hub or point, sizes that don't match, or a tolerance outside 0 to 1.
- In any placement that they return, a hub has no position exactly when no chain of links with a weight joins it to a fixed point, and `undetermined()` lists just those hubs.

## What's checked on every call
It's proved that these checks can't be skipped.
- Within each group of linked hubs, no accepted step raises the total, and the last total is that of the accepted layout. Working out a total, adding up the groups and copying out the positions are only tested.
- `place` returns only if `gap` is within the tolerance.

## What's only tested
- That the gap is a true bound, and that the search reaches the tolerance. The tests use problems built around a known answer, and stop the search after any round.
- That a lone hub ends exactly on a point whose weight outweighs the pull of the rest by 1e-12 of their weight or more, and that linked hubs land exactly when a link has strength to spare.
- That no pull exceeds its link's weight by more than rounding, that the pulls cancel at each hub, and that they follow their links.
- That outliers up to 1e308, extreme units and arbitrary numbers give an honest answer or a refusal, and no panic.
