# hubs
This Stet package finds where to put depots, junctions or other hubs, so that the total weighted straight-line distance is least. You give it fixed points, a number of hubs, and weighted links among them. It returns the hubs' positions, the pull along each link, and a bound on what any other layout could save. It works in any dimension.

It can also choose which hub serves each customer. With one hub it finds the geometric median, which is an average that resists outliers.

## Placing hubs
Add the package to your project with `stet add PATH/TO/THIS/FOLDER geo/hubs`. Then save this as src/main.stet, and run it with `stet run src/main.stet`.

```stet
import geo/hubs { Link, Problem }

fn main() {
  // Two junctions join the corners of a square by the shortest roads.
  roads = hubs.place(Problem {
    points: [[0.0, 0.0], [0.0, 1.0], [1.0, 0.0], [1.0, 1.0]],
    hub_count: 2,
    links: [
      Link { from: :hub(0), to: :point(0) },
      Link { from: :hub(0), to: :point(1) },
      Link { from: :hub(1), to: :point(2) },
      Link { from: :hub(1), to: :point(3) },
      Link { from: :hub(0), to: :hub(1), weight: 1.0 },
    ],
  })

  for position in roads.positions {
    if position is some([x, y]) { Console.print("{x.to_fixed(3)}, {y.to_fixed(3)}") }
  }

  Console.print("total {roads.total.to_fixed(3)}")

  // The wild fourth reading only pulls the median as hard as any other does.
  middle = hubs.median([[0.0, 0.0], [2.0, 0.0], [1.0, 1.0], [1.0, 1e30]]) else return
  Console.print("median {middle}")
}
```
It prints this:
```text
0.289, 0.500
0.711, 0.500
total 2.732
median [1, 1]
```
A longer example is in this folder, where you can run it with `stet run demo/main.stet`.

A link costs its weight, which is 1 by default, times its length. A `Problem` may also have a `start`, which is a position for each hub, and the answer is never worse than that. When several places tie, as between two points of equal weight, a hub gets one of them and isn't called undetermined. The order of the points may decide which.

| A `Placement` has | Which is |
|-|-|
| `positions` | Each hub's position, or none if no chain of links joins it to a fixed point. `undetermined()` lists those hubs. |
| `pulls` | The force that each link puts on its `from` end. A link of no length has one too: what it takes to hold its ends together. |
| `total` | The sum of each link's weight times its length. |
| `gap` | The most that any other layout could save. It allows for rounding. |
| `totals` | The total at the start and after each accepted step. |

## Choosing which hub serves each customer
`serve` places the hubs and shares out the customers together.

```stet
import geo/hubs { Customer, Problem }

fn main() {
  // Two new depots for six shops. The first shop may also use an old depot, at point 0.
  points: List<List<F64>> =
    [[0.0, 0.0], [3.0, 4.0], [20.0, 0.0], [20.0, 5.0], [24.0, 3.0], [0.0, 40.0], [0.0, 42.0]]

  service = hubs.serve(Problem { points, hub_count: 2, links: [] }, [
    Customer { point: 1, choices: [:point(0), :hub(0), :hub(1)] },
    Customer { point: 2, weight: 3.0 },
    Customer { point: 3 },
    Customer { point: 4 },
    Customer { point: 5, weight: 2.0 },
    Customer { point: 6 },
  ])

  // [point(0), hub(1), hub(1), hub(1), hub(0), hub(0)], from [[0, 40], [20, 0]], for 17
  Console.print("{service.served_by.filter_map(server => server)}")
  Console.print("{service.placement.positions.filter_map(position => position)}")
  Console.print("{service.placement.total}")
}
```
A `Customer` is at one of the problem's points, and costs its `weight` (1 by default) times its distance from what serves it. Its `choices` are the hubs and points that may serve it, which by default are all the hubs, in order. The problem's own links count as they do in `place`.

| A `Service` has | Which is |
|-|-|
| `served_by` | Each customer's nearest choice, and the first listed if several are equally near. An undetermined hub serves nobody, so it's none for a customer of weight 0 whose choices are all undetermined. |
| `placement` | The `Placement` of the problem with one link added for each customer, in order after its own links, from what serves it to its point. |

When `serve` returns, none of these moves saves more than the tolerance's share of the total, with customers then going to their nearest choices:
- One hub goes onto a customer's point.
- Two hubs swap places.
- An undetermined hub takes another hub's place, and that other hub goes onto a customer's point. This is called a relay.

### How the hubs are numbered
With customers and no `start`, the hubs are numbered from west to east, so that you can compare scenarios side by side. Hub 0 has the lowest first coordinate. Where first coordinates are exactly equal, the second decides, and so on. Undetermined hubs come last. `served_by` and the pulls go by these numbers, and so do your links and lists of choices.

If that whole order would raise the total, or leave a link or a customer without a hub, then only hubs that are alike are put in order, among the numbers that they have. Two hubs are alike if they have the same links with the same weights, and each customer that has a weight may use both or neither.

With a `start`, the numbers are your own, as they are in the calls that take no customers.

## The calls
| Call | What it does |
|-|-|
| `place(problem, options)` | It returns a `Placement` whose gap is within the tolerance, or fails with `:gap_too_wide`. |
| `place_best_effort(problem, options)` | It returns what the same search found, however wide the gap is. |
| `serve(problem, customers, options)` | It returns a `Service`. It fails with `:gap_too_wide` as `place` does, or with `:move_left` if `max_rounds` left a move open. |
| `serve_best_effort(problem, customers, options)` | It returns what the same search found. Customers are still at their nearest choices, and the gap is still true. |
| `median(points, weights)` | It returns the best position that it finds for a lone hub, with each coordinate within the points' range, or none if no point has weight. It never fails for its gap. |
| `lone_hub(points, weights)` | It returns the median's `Problem`, for when you want the pulls and the gap too. |

You can leave out `weights` and `options`. There are two options:
- `tolerance` is the gap to reach, as a share of the total. It's 1e-9 by default.
- `max_rounds` caps the rounds of each placing of the hubs, and also how often customers are shared out again. There's no cap by default, and thousands of customers can take a few hundred sharings.

Bad input fails with an `Invalid` that names the fault. A starting layout whose total overflows fails with `:too_large`.

## Limits
- **`serve` can end well above the best layout, so it pays to try several starts** and keep the lowest total. Its gap only bounds what can be saved while customers keep what serves them. For example, on a line, link hub 0 to a point at 0 and hub 1 to a point at 2, each with weight 0.7. Put customers at 0, 2 and 7, with weights 1, 1 and 3. With no start, the hubs end on 7 and 2, for a total of 6.9. If they start at 2 and 7, they end on 0 and 7, for 5.5.
- **Links and lists that tell hubs apart can keep them out of order.** If only hub 0 is linked to a plant in the east, or it's an eastern customer's only choice, then the western site can't be called hub 0 for free. That can happen even where the two orders cost the same but for rounding.
- **A very distant customer can hide a poor layout nearby,** by making the total so large that the saving is within the tolerance. A finer tolerance may find it. Customers are still at their nearest choices.
- **`max_rounds` can stop a lone hub short of its point.** Otherwise a hub with no link to another is exactly on any point that outweighs the pull of the rest.
- **Some problems are slow.** With customers, the time grows at least with the square of their number. If every hub is linked to most others, or to a few that are picked at random, it grows with the cube of the number of hubs. Some large grids and chains of hubs take over ten times as long as others of their size. An outlier adds a round or so for each factor of 10 in its distance, so one at 1e300 makes a search about 20 times slower.
- **An F64 has only so many digits.** A tolerance under about 1e-14 can't be met, and `median` refuses readings whose total distance overflows, with `:too_large`. NOTES.md has the fine points of rounding and of extreme numbers.

## How long it takes
These times are for one core, with points in the plane. The customers are scattered at random.

| Customers | Hubs | | Time |
|-:|-:|-|-:|
| 300 | 3 | | 0.03 s |
| 2,000 | 200 | | 2 s |
| 2,000 | 200 | Each customer lists a depot and all the hubs | 2 s |
| 2,000 | 200 | The hubs are linked in pairs | 10 s |
| 2,000 | 200 | Each customer lists a random half of the hubs | 18 s |
| 5,000 | 20 | | 1 s |
| 5,000 | 20 | Each customer lists a depot and half of the hubs | 3 s |
| 5,000 | 20 | All the hubs start in one corner | 5 s |
| 5,000 | 20 | The hubs are linked in a ring, and the customers are along a road | 8 s |
| 5,000 | 100 | | 3 s |
| 20,000 | 20 | | 30 s |

| With no customers | Time |
|-|-:|
| A lone hub among a million points | 4 s |
| A tree or a chain of 10,000 hubs | under 1 s |
| A grid of 100 by 100 hubs | 6 s |
| 300 hubs, each linked to most others | 2 s |
| 2,000 hubs, each linked to a few others at random | 20 s |
| 4,000 such hubs | over 2 minutes |

## What's proved
These rules are proved for every call that returns. Distances and sums in them are as the package rounds them, and any call that searches may also fail with `:too_large`.

For `place` and `place_best_effort`:
- They fail with `Invalid` exactly when the input is bad: a number that isn't finite, a negative weight, a missing hub or point, sizes that don't match, or a tolerance outside 0 to 1. The reason names a fault that's really there.
- A hub has no position exactly when no chain of links with a weight joins it to a fixed point, and `undetermined()` lists just those hubs.
- `total` is the total of the positions that you get. If you gave a `start`, the first of `totals` is the total of that. Each link counts once, except that links among undetermined hubs don't count.
- The search for each group of linked hubs takes at most `max_rounds` rounds. That it doesn't give up sooner is only tested.
- `place` returns what `place_best_effort` does, and fails with `:gap_too_wide` only if that answer's gap isn't within the tolerance.

For `median`:
- It never fails with `:gap_too_wide` or `:move_left`. Given one weight for each point, or no weights, it fails with `Invalid` exactly when `place` would for a hub that's linked to each point by that point's weight.
- No coordinate is below or above those of all the points that have a weight. Otherwise it's where `place_best_effort` puts that hub.

For `serve` and `serve_best_effort`:
- They fail with `Invalid` exactly when `place` would, or a customer has a missing point or choice, a bad weight or no choices. The reason names a fault that's really there.
- Each customer is served by the nearest of its choices that have a position, and by the first listed in a tie. It's unserved only if none of them has a position. Distances that only round alike may count as a tie.
- `total` is the total of the positions and the service that you get.
- A hub has no position exactly when no chain of links and customers with a weight joins it to a fixed point.
- Each placing of the hubs uses your options. Customers are shared out again at most `max_rounds` times, or once if that's 0 and there's no `start`. Numbering the hubs may hand a customer to another hub, and that isn't counted.
- With customers and no `start`, hubs are numbered from west to east, with undetermined ones last. That's proved of any two hubs that no link names, if each list of choices has both or neither. For other hubs it's only tested.
- With a `start`, that numbering is skipped. The search can still move a hub far from its start, or swap two hubs.
- `serve` returns what `serve_best_effort` does. It fails with `:gap_too_wide` only if that answer's gap isn't within the tolerance, and with `:move_left` only if you gave `max_rounds` and the search still finds a move.

## What's checked on every call
It's proved that these checks can't be skipped.
- `totals` never rises and ends with `total`, so the answer is never worse than your `start`. A step that would raise the total is refused or left out, and if the total still rose by more than rounding, the call would panic.
- With customers and a `start`, `totals` begins, within rounding, with the total of that start when each customer is at its nearest choice.
- `place` and `serve` return only if `gap` is within the tolerance.
- Every customer that has a weight is served.
- `serve` returns only if its search for a move finds none.

## What's only tested
**It isn't proved that the gap is true,** meaning that no layout has a total under `total - gap`, since that rests on rounding that the prover can't follow. It's tested in two ways, with no tolerance in either:
- In tests, solver/certificate.stet checks each group's share of the bound in big integers, and it's proved that a share which passes holds against every layout. Turning the floats into those integers is only tested, and the heaviest tests check just a sample. Your own calls don't run this check.
- The gap that you get is compared with least totals that are known exactly. Those problems have their points along a line, and totals from about 1e-321 to 1e305.

These rules are only tested too:
- Every call ends, down to the smallest coordinates that an F64 has. Outliers up to 1e308, extreme units and arbitrary numbers give an honest answer or a refusal, and no panic.
- Distances and sums are accurate, and a call only fails with `:too_large` on overflow.
- The search reaches the tolerance. The tests use problems built around a known answer, and stop the search after any round.
- A lone hub ends exactly on a point that outweighs the pull of the rest, however close the other points are and in any unit, with customers too. Linked hubs land exactly when a link has strength to spare.
- No pull exceeds its link's weight by more than rounding, the pulls cancel at each hub, and they follow their links. Nothing about the pulls is proved, and NOTES.md lists the cases in which they can be off.
- Groups of hubs get the same answers together as they would apart.
- No move is left when `serve` returns. The tests try every move on small generated problems, with a model of their own.
- The gap and the pulls of a `Service` are those of its sharing, under the hubs' final numbers.
- All alike hubs are in order, the others are too if that would clearly cost less, and the same input gives the same numbers.
- Listing all the hubs as choices, or linking hubs in short chains, takes at most a few times as long as an all but identical problem.

## How it works
Each round moves all the hubs to the averages of their neighbors, weighted by weight over distance (Weiszfeld's method). Lengths are softened by a shrinking amount, so that hubs can leave a point or each other, and a landing step puts them exactly there when they belong there. A Newton correction for taut links speeds the averaging up. The gap is worked out from the pulls, by code that trusts nothing about the search.

With customers, it places the hubs and sends each customer to its nearest choice, in turn. Every few turns, and whenever nothing changes, it prices the moves and makes the best one. The hubs are numbered at the end, and the search only goes on if that changes a link or opens a move.

| Where | What's there |
|-|-|
| hubs.stet | It has every public type and call, with its claims. claims.stet defines the words that they use. |
| placing.stet | It places the hubs of a problem, one group of linked hubs at a time. |
| serving.stet | It has the search with customers, and circles.stet says why that ends. |
| solver/ | These private modules do the steps. A module's own tests are beside it, as hubs.tests is beside hubs.stet. |
| proofs/ | It has the lemmas for serving.stet, and the proofs that the prover has saved. |
| tests/ | These test the package as a whole, with a file for each topic. Their shared examples, checks and models are in tests/helpers/. `stet test` runs them, and the modules' own. |
| test/ | These are programs that time large problems in an optimized build. Only `stet test --scripts` runs them. |

A change has to pass `stet prove --thorough`, and then `stet test --thorough --scripts`.
