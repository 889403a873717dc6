# Notes

## Open questions
None.

## Rules that always hold
1. No accepted step raises the total, so the answer is never worse than the layout that I started with.
2. The total that I'm given is the total of the positions that I'm given.
3. Nobody can save more than the gap, wherever they put the hubs: no layout's exact total is under `total - gap`.
4. A lone hub is exactly on a fixed point when that point's weight outweighs the combined pull of the rest. With customers, that's for the sharing and the numbers that I'm given.
5. A hub is reported as undetermined exactly when no chain of links joins it to a fixed point.
6. No link pulls harder than its weight, and the pulls on each hub cancel once it has settled.
7. Input that makes no sense is refused with its reason, and never turns into a position.
8. No customer has a choice nearer than the one that serves it, beyond rounding.
9. With customers, the total is the true cost of the positions and the service that I'm given, and is never worse than my start.
10. The same input always gives the same numbers to the hubs.
11. With a start, the hubs keep my numbers, and numbering by position changes nothing in the answer.
12. Every call ends, however small the coordinates are.
13. The median of sound readings fails only on overflow, and each of its coordinates is within the range of the readings that have a weight.

## Other rules
These seven are limits that the owner has settled:
- When the search ends with a wide gap, the strict calls fail, and the best-effort ones return what they have.
- When several places tie, as between two points of equal weight, a hub gets one of them, and isn't called undetermined.
- A total that's too small for an F64 is given as 0, and isn't refused.
- A placing's success is judged by the gap, and not by whether the pulls follow their links.
- Randomly linked networks may take cubic time.
- If a move leaves a chain of hubs with no customers and no link to a fixed point, the chain's links count toward that move's saving.
- When the first total and the last all but tie, the first may be rounded up to the last, by at most 1e-14 of it.

On placing hubs:
- A link of weight 0 is no link, so it anchors nothing. It has no pull, and nor does a link from a hub to itself or among undetermined hubs.
- If no link in a group has a length, none of them pulls.
- An undetermined hub gets no position even if `start` gave it one, and its links count in no total.
- A link between two fixed points adds its cost to the total.
- Points in the same place hold a lone hub with their weights added.
- A lone hub, meaning one with no link to another hub, is placed to full precision whatever the tolerance. Only `max_rounds` can stop it short of its point.
- Rule 4 allows for rounding: a point that wins by less than 1e-12 of the other weights counts as a tie.
- The search doesn't stop at a small gap alone. It goes on until the pulls follow their links too, or precision runs out, so a distant outlier doesn't blur the answer. There are two exceptions, in which the gap still holds but nearer hubs and their pulls may be well off:
  - Rarely, if a linked hub is pulled exactly as hard toward the other points as toward an outlier that's over about 1e8 times their spacing away.
  - If an outlier is over about 1e350 times their spacing away. Rule 4 still holds then.
- Where the total is all but level, as when a link is exactly as strong as its load, linked hubs may end a hair apart, and a pull may be slightly off its link's line. The gap still holds.
- Without a `start`, each group of linked hubs starts on the point that has its heaviest link. If the total would overflow there, it starts at the weighted median of each coordinate of its points. `:too_large` is judged on the starting layout, so a `start` of your own may get past it. `median` is judged the same way.
- `max_rounds` counts for each group of linked hubs. In `totals`, the groups take their steps side by side.
- `place` fails with `:gap_too_wide` if an F64 can't hold a good enough position, as for points that differ only in their last few digits.
- It can also do so, and be slow about it, if the weights among linked hubs differ by a factor of more than about 1e20. If it succeeds then, the lightest links' pulls may be off. That doesn't apply when only links between hubs are heavy, which may be 1e200 times the rest.
- A total under about 1e-313, or lengths that are all that small, have too few digits for the default tolerance, so `place` fails with `:gap_too_wide`. It can succeed if that's only one group beside a much larger one. A pull that small has few digits too.
- A total under about 2.5e-324 is given as 0, and so is its gap. The search still goes on to the best layout, but `place` can't tell if `max_rounds` stopped it short.

On serving customers, where every rule above holds of the problem with a link for each customer:
- A customer of weight 0 anchors nothing and has no pull, but a hub may be put on its point.
- An undetermined hub can be put on a customer's point, or take another hub's place, and takes along the hubs chained to it. It isn't swapped.
- A move has to save over 4e-15 of the total, even if the tolerance is smaller. An outlier that makes the total huge can so leave nearer hubs in a poor layout, though their customers are still at their nearest choices.
- If the lengths are all under about 1e-313, they have too few digits to price every move, so one may be left.
- Two choices are equally near if their distances round to the same F64, with one exception below.
- A move counts as sharing the customers out again. When `max_rounds` allows no more of that, the last placing is dropped if it would bring a customer nearer to another choice. The gap and the pulls are then still that placing's, so the pulls may not follow their links. The same can happen to linked hubs if rounding brings the search back to a sharing with no saving.
- If such a return would leave a lone hub away from its best place, the search goes on, and exact distances decide between choices that round alike. Hubs that aren't alike then only trade numbers to save over 4e-15 of the total.
- If the gap is too wide and a move is left too, the failure is `:gap_too_wide`.
- Without a `start`, the first sharing comes from putting each hub in turn on the costliest customer that may use it. The first total and `:too_large` go by that sharing.
- A step that rounding makes costlier than an earlier one, or cheaper than the last, is left out of `totals`.

On numbering the hubs by position, which is done when there are customers and no `start`:
- With an empty list of customers nothing is shared out, so the answer is `place`'s, with its numbers.
- 0 and -0 are the same coordinate.
- A link of weight 0, a link from a hub to itself and the list of a customer of weight 0 cost nothing, so they hold no hub to its number.
- The whole order is used unless it would raise the total, or leave a link or a customer without a hub. Then only hubs that are alike trade numbers, so an undetermined hub may not come last. The owner has settled that this is enough.
- Any rise in the total counts against the whole order, even one that's too small to show in it, or that only comes from rounding each link's cost. In that order, hubs in the same place keep the order that they had, and no other is tried.
- A customer that's equally near two hubs goes to the first listed by the new numbers. If that changes its hub, or the new numbers give links other ends or open a move, the search goes on, which counts as sharing out again. If `max_rounds` allows no more of that, the hubs are still renumbered but stay where they are, so `serve` may fail for the gap or the move that's left.
