# hubs
A Stet package that places one or several linked hubs so that the total weighted straight-line distance to fixed points, and among the hubs, is least. It works in any dimension. With one hub that's the geometric median, a good depot site and an average that resists outliers. It can also choose which hub serves each customer.

Add it with `stet add PATH/TO/THIS/FOLDER geo/hubs`.

```stet
import geo/hubs { Link, Problem }

fn main() {
  // The wild fourth point only counts as one pull of weight 1.
  middle = hubs.median([[0.0, 0.0], [2.0, 0.0], [1.0, 1.0], [1.0, 1e30]]) else return
  Console.print("{middle}")  // [1, 1]

  // Two junctions that join the corners of a square by the shortest roads.
  roads = hubs.place(Problem {
    points: [[0.0, 0.0], [0.0, 1.0], [1.0, 0.0], [1.0, 1.0]],
    hub_count: 2,
    links: [
      Link { from: :hub(0), to: :point(0) },
      Link { from: :hub(0), to: :point(1) },
      Link { from: :hub(1), to: :point(2) },
      Link { from: :hub(1), to: :point(3) },
      Link { from: :hub(0), to: :hub(1), weight: 1.0 },
    ],
  })

  Console.print(roads.total.to_fixed(6))  // 2.732051
}
```
demo/main.stet is a longer example. Build it with `stet build demo/main.stet -o tmp/demo`.

| Call | What it does |
|-|-|
| `place(problem, options)` | Returns a `Placement` whose gap is within the tolerance, or fails with `:gap_too_wide`. |
| `place_best_effort(problem, options)` | Returns what the same search found, however wide the gap is. |
| `serve(problem, customers, options)` | Places the hubs and shares out the customers together, and returns a `Service`. It fails with `:gap_too_wide`, or with `:move_left` if `max_rounds` left a move open. |
| `serve_best_effort(problem, customers, options)` | Returns what the same search found. Customers are still at their nearest choices, and the gap is still true. |
| `median(points, weights)` | Returns a lone hub's position, or none if no point has weight. `weights` is optional. It never fails for want of digits: it returns the best position that it finds, with each coordinate within the points' range. |
| `lone_hub(points, weights)` | Returns that `Problem`, for when you want the pulls and the gap too. |

A `Problem` may have a `start`, a position for each hub, and the answer is never worse than it. `options` is optional. It has `tolerance`, the gap to reach as a share of the total (1e-9 by default, and no less than about 1e-14 can be met), and `max_rounds` (none by default). Bad input fails with an `Invalid` that names it, and a starting layout whose total overflows fails with `:too_large`.

| A `Placement` has | Which is |
|-|-|
| `positions` | Each hub's position, or none if no chain of links joins it to a fixed point. `undetermined()` lists those hubs. |
| `pulls` | The force that each link puts on its `from` end. A link of no length has one too: what it takes to hold its ends together. |
| `total` | The sum of each link's weight times its length. |
| `gap` | The most that any other layout could save. It allows for rounding. |
| `totals` | The total at the start and after each accepted step. |

When several places tie, as between two points of equal weight, a hub gets one of them. The order of the points may decide which.

## Choosing which hub serves each customer
```stet
import geo/hubs { Customer, Problem }

fn main() {
  // Two new depots for six shops. The first shop may also use an old depot, at point 0.
  points: List<List<F64>> =
    [[0.0, 0.0], [3.0, 4.0], [20.0, 0.0], [20.0, 5.0], [24.0, 3.0], [0.0, 40.0], [0.0, 42.0]]

  service = hubs.serve(Problem { points, hub_count: 2, links: [] }, [
    Customer { point: 1, choices: [:point(0), :hub(0), :hub(1)] },
    Customer { point: 2, weight: 3.0 },
    Customer { point: 3 },
    Customer { point: 4 },
    Customer { point: 5, weight: 2.0 },
    Customer { point: 6 },
  ])

  // [point(0), hub(1), hub(1), hub(1), hub(0), hub(0)], from [[0, 40], [20, 0]], for 17
  Console.print("{service.served_by.filter_map(server => server)}")
  Console.print("{service.placement.positions.filter_map(position => position)}")
  Console.print("{service.placement.total}")
}
```
A `Customer` is at one of the problem's points, and costs its `weight` (1 by default) times its distance from what serves it. Its `choices` are the hubs and points that may serve it, which by default are all the hubs, in order. The problem's own links count as they do in `place`.

| A `Service` has | Which is |
|-|-|
| `served_by` | Each customer's nearest choice, and the first listed if several are equally near. If two distances differ but round alike, it may be either. An undetermined hub serves nobody, so it's none for a customer of weight 0 whose choices are all undetermined. |
| `placement` | The `Placement` of the problem with one link added for each customer, in order after its own links, from what serves it to its point. |

**Another sharing of the customers may cost less than the total minus the gap.** The gap only bounds what can be saved while customers keep what serves them. What the search does rule out is a layout that's easy to better. When `serve` returns, none of these moves saves more than the tolerance's share of the total, with customers then going to their nearest choices:
- One hub goes onto a customer's point.
- Two hubs swap places.
- An undetermined hub takes another hub's place, and that other hub goes onto a customer's point.

A different `start` may end with a lower total. A hub with no link to another is exactly on any point that outweighs the pull of the rest, for the sharing and the numbers that you get, unless `max_rounds` stops it short.

`max_rounds` applies to each placing of the hubs, and also caps how often customers are shared out again. Thousands of customers can take a few hundred sharings.

### How the hubs are numbered
With customers and no `start`, `serve` and `serve_best_effort` number the hubs from west to east, so that scenarios can be compared side by side. Hub 0 has the lowest first coordinate. Where first coordinates are exactly equal, the second decides, and so on. Undetermined hubs come last. `served_by` and the pulls go by these numbers, and so do your links and lists of choices.

**Links and lists that tell hubs apart can keep them out of that order.** If only hub 0 is linked to a plant in the east, or it's an eastern customer's only choice, then the western site can't be called hub 0 for free. Whenever the whole order would raise the total, or leave a link or a customer without a hub, only hubs that are alike are put in order, among the numbers that they have. Two hubs are alike if they have the same links with the same weights, and each customer that has a weight may use both or neither.

With a `start`, the numbers are your own. So they are in `place` and the other calls that take no customers.

### How long it takes
These times are for one core, with customers scattered at random in the plane. test/five_thousand_customers.stet measures those with 5,000 customers and 20 hubs, and test/few_times_as_long.stet those with 2,000. The time grows at least with the square of the number of customers.

| Customers | Hubs | | Time |
|-:|-:|-|-:|
| 300 | 3 | | 0.03 s |
| 2,000 | 200 | | 2 s |
| 2,000 | 200 | Each customer lists a depot and all the hubs | 2 s |
| 2,000 | 200 | The hubs are linked in pairs | 10 s |
| 5,000 | 20 | | 1 s |
| 5,000 | 20 | Each customer lists a depot and half of the hubs | 3 s |
| 5,000 | 20 | All the hubs start in one corner | 5 s |
| 5,000 | 20 | The hubs are linked in a ring, and the customers are along a road | 8 s |
| 5,000 | 100 | | 3 s |
| 20,000 | 20 | | 30 s |

## Limits
- Hubs that links or lists tell apart may be out of order, even where the two orders cost the same but for rounding.
- A very distant customer can make the total so large that the tolerance hides a poor layout nearby.
- `median` refuses readings whose total distance overflows, with `:too_large`.
- Some large grids and chains of hubs take over ten times as long as others of their size.

## How it works
Each round moves all the hubs to the averages of their neighbors, weighted by weight over distance (Weiszfeld's method). Lengths are softened by a shrinking amount, so that hubs can leave a point or each other, and a landing step puts them exactly there when they belong there. A Newton correction for taut links speeds the averaging up. The gap is worked out from the pulls, by code that trusts nothing about the search.

With customers, it places the hubs and sends each customer to its nearest choice, in turn. Every few turns, and whenever nothing changes, it prices the moves and makes the best one. The hubs are numbered at the end, and the search only goes on if that changes a link or opens a move. If rounding sends it round in a circle that would strand a lone hub or keep undoing a move, it goes on with only the steps that surely save.

As a guide, one core places a lone hub among a million points in 4 s, a tree or chain of 10,000 hubs in under 1 s, and a 100 by 100 grid of hubs in 6 s, all in the plane. If every hub is linked to most others, the time grows with the cube of their number, and 300 take 2 s. It grows as fast if each hub is linked to just a few others that are picked at random: 2,000 such hubs take 20 s, and 4,000 take over 2 minutes. An outlier adds a round or so for each factor of 10 in its distance, so one at 1e300 makes a search about 20 times slower.

## What's proved
These rules have three limits in common:
- They're about calls that return. It isn't proved that a call ends, or that it never panics.
- Any of the calls that search may fail with `:too_large`. That they only do so on overflow is only tested.
- Distances and sums are as the package rounds them. Their accuracy is only tested.

For `place` and `place_best_effort`:
- They fail with `Invalid` exactly when the input is bad: a number that isn't finite, a negative weight, a missing hub or point, sizes that don't match, or a tolerance outside 0 to 1. The reason names a fault that's really there.
- A hub has no position exactly when no chain of links with a weight joins it to a fixed point, and `undetermined()` lists just those hubs.
- `total` is the total of the positions that you get. If you gave a `start`, the first of `totals` is the total of that. Each link counts once, except that links among undetermined hubs don't count.
- The search for each group of linked hubs takes at most `max_rounds` rounds. That it doesn't give up sooner is only tested.
- `place` returns what `place_best_effort` does, and fails with `:gap_too_wide` only if that answer's gap isn't within the tolerance.

For `median`:
- It never fails with `:gap_too_wide` or `:move_left`. Given one weight for each point, or no weights, it fails with `Invalid` exactly when `place` would for a hub that's linked to each point by that point's weight.
- No coordinate is below or above those of all the points that have a weight. Otherwise it's where `place_best_effort` puts that hub.

For `serve` and `serve_best_effort`:
- They fail with `Invalid` exactly when `place` would, or a customer has a missing point or choice, a bad weight or no choices. The reason names a fault that's really there.
- Each customer is served by the nearest of its choices that have a position, and by the first listed in a tie. In one answer, distances that round alike either all count as ties, or are all compared exactly. It's unserved only if none of them has a position.
- `total` is the total of the positions and the service that you get.
- A hub has no position exactly when no chain of links and customers with a weight joins it to a fixed point.
- Each placing of the hubs uses your options. Customers are shared out again at most `max_rounds` times, or once if that's 0 and there's no `start`. Numbering the hubs may hand a customer to another hub, and that isn't counted.
- With customers and no `start`, hubs are numbered from west to east, with undetermined ones last. That's proved of any two hubs that no link names, if each list of choices has both or neither. For other hubs it's only tested.
- With a `start`, that numbering is skipped. The search can still move a hub far from its start, or swap two hubs.
- `serve` returns what `serve_best_effort` does. It fails with `:gap_too_wide` only if that answer's gap isn't within the tolerance, and with `:move_left` only if you gave `max_rounds` and the search still finds a move.

## What's checked on every call
It's proved that these checks can't be skipped.
- `totals` never rises and ends with `total`, so the answer is never worse than your `start`. A step that would raise the total of its group of linked hubs is refused. If the sum over all the groups still rose, the call would panic.
- `place` and `serve` return only if `gap` is within the tolerance. That `gap` itself is true is only tested, as the next section says.
- With customers, `totals` leaves out any step that would make it rise, and ends with `total`. If you gave a `start`, it begins with the total of that, with each customer at its nearest choice. If rounding puts the answer a hair above your start, the first of `totals` is rounded up to match. If it were above by over 1e-14 of the total, beyond underflow, the call would panic.
- Every customer that has a weight is served.
- `serve` returns only if the search for a move finds none. That it finds every move is only tested.

## How the gap is checked
That no layout has a total under `total - gap` is **not proved**, since it rests on rounding that the prover can't follow. It's tested in two ways, with no tolerance in either.
- Each group's share of that bound, its floor, has a `tested claim`. When a test's search works out a floor, solver/certificate.stet checks it in big integers, and it's proved that a floor which passes holds against every layout. Turning the floats into those integers is only tested, and the test of arbitrary numbers checks just a sample of its floors. Your own calls don't run this check.
- The gap that you get, with the groups added up, is compared with least totals that are known exactly. Those problems have their points along a line, and totals from about 1e-321 to 1e305.

## What's only tested
- That the search reaches the tolerance. The tests use problems built around a known answer, and stop the search after any round.
- That a lone hub ends exactly on a point whose weight outweighs the pull of the rest by 1e-12 of their weight or more, however close the other points are and in any unit, with customers too, and that linked hubs land exactly when a link has strength to spare.
- That no pull exceeds its link's weight by more than rounding, that the pulls cancel at each hub, and that they follow their links. No claim on a `Placement` says anything about its pulls. NOTES.md lists the cases in which they can be off.
- That no move is left when `serve` returns. The tests try every move on small generated problems, with a model of their own.
- That every call ends, down to the smallest coordinates that an F64 has.
- That listing all the hubs as choices, or linking hubs in short chains, takes at most a few times as long as an all but identical problem.
- That the gap and the pulls of a `Service` are those of its sharing, under the hubs' final numbers.
- That all alike hubs are in order, that the others are too if it would clearly cost less, and that the same input gives the same numbers.
- That groups of hubs get the same answers together as they would apart.
- That outliers up to 1e308, extreme units and arbitrary numbers give an honest answer or a refusal, and no panic.
