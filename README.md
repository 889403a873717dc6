# hubs
A Stet package that places one or several linked hubs so that the total weighted straight-line distance to fixed points, and among the hubs, is least. It works in any dimension. With one hub that's the geometric median, a good depot site and an average that resists outliers.

Add it with `stet add PATH/TO/THIS/FOLDER geo/hubs`.

```stet
import geo/hubs { Link, Problem }

fn main() {
  // The wild fourth point only counts as one pull of weight 1.
  middle = hubs.median([[0.0, 0.0], [2.0, 0.0], [1.0, 1.0], [1.0, 1e30]]) else return
  Console.print("{middle}")  // [1, 1]

  // Two junctions that join the corners of a square by the shortest roads.
  roads = hubs.place(Problem {
    points: [[0.0, 0.0], [0.0, 1.0], [1.0, 0.0], [1.0, 1.0]],
    hub_count: 2,
    links: [
      Link { from: :hub(0), to: :point(0) },
      Link { from: :hub(0), to: :point(1) },
      Link { from: :hub(1), to: :point(2) },
      Link { from: :hub(1), to: :point(3) },
      Link { from: :hub(0), to: :hub(1), weight: 1.0 },
    ],
  })

  Console.print(roads.total.to_fixed(6))  // 2.732051
}
```
demo/main.stet is a longer example. Build it with `stet build demo/main.stet -o tmp/demo`.

| Call | What it does |
|-|-|
| `place(problem, options)` | Returns a `Placement` whose gap is within the tolerance, or fails with `:gap_too_wide`. |
| `place_best_effort(problem, options)` | Returns what the same search found, however wide the gap is. |
| `median(points, weights)` | Returns a lone hub's position, or none if no point has weight. `weights` is optional. |
| `lone_hub(points, weights)` | Returns that `Problem`, for when you want the pulls and the gap too. |

A `Problem` may have a `start`, a position for each hub, and the answer is never worse than it. `options` is optional. It has `tolerance`, the gap to reach as a share of the total (1e-9 by default, and no less than about 1e-14 can be met), and `max_rounds` (none by default). Bad input fails with an `Invalid` that names it, and a starting layout whose total overflows fails with `:too_large`.

| A `Placement` has | Which is |
|-|-|
| `positions` | Each hub's position, or none if no chain of links joins it to a fixed point. `undetermined()` lists those hubs. |
| `pulls` | The force that each link puts on its `from` end. A link of no length has one too: what it takes to hold its ends together. |
| `total` | The sum of each link's weight times its length. |
| `gap` | The most that any other layout could save. It allows for rounding. |
| `totals` | The total at the start and after each accepted step. |

## How it works
Each round moves all the hubs to the averages of their neighbors, weighted by weight over distance (Weiszfeld's method). Lengths are softened by a shrinking amount, so that hubs can leave a point or each other, and a landing step puts them exactly there when they belong there. A Newton correction for taut links speeds the averaging up. The gap is worked out from the pulls, by code that trusts nothing about the search.

As a guide, one core places a lone hub among a million points in 4 s, a tree or chain of 10,000 hubs in under 1 s, and a 100 by 100 grid of hubs in 6 s, all in the plane. If every hub is linked to most others, the time grows with the cube of their number, and 300 take 2 s. It grows as fast if each hub is linked to just a few others that are picked at random: 2,000 such hubs take 20 s, and 4,000 take over 2 minutes. An outlier adds a round or so for each factor of 10 in its distance, so one at 1e300 makes a search about 20 times slower.

## What's proved
These are about the calls that return. It isn't proved that a call ends, or that it never panics.
- `place` and `place_best_effort` fail with `Invalid` exactly when the input is bad: a number that isn't finite, a negative weight, a missing hub or point, sizes that don't match, or a tolerance outside 0 to 1. The reason names a fault that's really there. When they fail with `:too_large` is only tested.
- In any placement that they return, a hub has no position exactly when no chain of links with a weight joins it to a fixed point, and `undetermined()` lists just those hubs.
- `total` is the total of the positions that you get, and if you gave a `start`, the first of `totals` is the total of that. Each link counts once, with your weight and your points, however the hubs fall into groups. The claim shares the code's arithmetic for one distance and for a sum, whose accuracy is only tested.
- Each group's search is given your `max_rounds`, and takes no more rounds than that. That it doesn't give up sooner is only tested.
- `place` returns the placement that `place_best_effort` does, and fails with `:gap_too_wide` only if that one's gap isn't within the tolerance. When `median` succeeds, it returns the hub that `place` finds for `lone_hub`, which links it to each of your points by that point's weight.

## What's checked on every call
It's proved that these checks can't be skipped.
- `totals` never rises and ends with `total`, so the answer is never worse than your `start`. A step that would raise its group's total is refused. The sum of the groups' totals is checked again at the end, and a rise there would be a panic.
- `place` returns only if `gap` is within the tolerance.

## How the gap is checked
That no layout has a total under `total - gap` is **not proved**, since it rests on rounding that the prover can't follow. It's tested in two ways, with no tolerance in either.
- Each group's share of that bound, its floor, has a `tested claim`. When a test's search works out a floor, solver/certificate.stet checks it in big integers, and it's proved that a floor which passes holds against every layout. Turning the floats into those integers is only tested, and the test of arbitrary numbers checks just a sample of its floors. Your own calls don't run this check.
- The gap that you get, with the groups added up, is compared with least totals that are known exactly. Those problems have their points along a line, and totals from about 1e-321 to 1e305.

## What's only tested
- That the search reaches the tolerance. The tests use problems built around a known answer, and stop the search after any round.
- That a lone hub ends exactly on a point whose weight outweighs the pull of the rest by 1e-12 of their weight or more, however close the other points are and in any unit, and that linked hubs land exactly when a link has strength to spare.
- That no pull exceeds its link's weight by more than rounding, that the pulls cancel at each hub, and that they follow their links. No claim on a `Placement` says anything about its pulls. NOTES.md lists the cases in which they can be off.
- That groups of hubs get the same answers together as they would apart.
- That outliers up to 1e308, extreme units and arbitrary numbers give an honest answer or a refusal, and no panic.
