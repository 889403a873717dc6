# Notes

## Open questions
None.

## Rules that always hold
1. The total that I'm given is the true cost of the positions and the service that I'm given. No accepted step raises it, so it's never worse than my start.
2. Nobody can save more than the gap, wherever they put the hubs: no layout's exact total is under `total - gap`.
3. A lone hub is exactly on a fixed point when that point's weight outweighs the combined pull of the rest.
4. A hub is reported as undetermined exactly when no chain of links joins it to a fixed point.
5. No link pulls harder than its weight, and the pulls on each hub cancel once it has settled.
6. Input that makes no sense is refused with its reason, and never turns into a position.
7. No customer has a choice nearer than the one that serves it, beyond rounding.
8. The same input always gives the same numbers to the hubs. With a start they're my numbers, and numbering by position changes nothing in the answer.
9. Every call ends, however small the coordinates are.
10. The median of sound readings fails only on overflow, and each of its coordinates is within the range of the readings that have a weight.

With customers, the rules on placing hubs hold of the problem that has a link for each customer, for the sharing and the numbers that I'm given.

## Other rules

### Placing hubs
- A link of weight 0 is no link, so it anchors nothing. It has no pull, and nor does a link from a hub to itself or among undetermined hubs.
- If no link in a group has a length, none of them pulls.
- An undetermined hub gets no position even if `start` gave it one, and its links count in no total.
- A link between two fixed points adds its cost to the total.
- A lone hub, meaning one with no link to another hub, is placed to full precision whatever the tolerance.
- In rule 3, points in the same place add their weights, and a point that wins by less than 1e-12 of the other weights counts as a tie.
- Without a `start`, each group of linked hubs starts on the point that has its heaviest link. If the total would overflow there, it starts at the weighted median of each coordinate of its points. Every call judges `:too_large` on the starting layout, so a `start` of your own may get past it.
- `max_rounds` counts for each group of linked hubs. In `totals`, the groups take their steps side by side.
- Success is judged by the gap alone, but the search goes on until the pulls follow their links too, or precision runs out, so a distant outlier doesn't blur the answer.

### Serving customers
- A customer of weight 0 anchors nothing and has no pull, but a hub may be put on its point.
- Without a `start`, the first sharing comes from putting each hub in turn on the costliest customer that may use it. The first total and `:too_large` go by that sharing.
- An undetermined hub that moves takes along the hubs chained to it. It isn't swapped.
- If a move leaves a chain of hubs with no customers and no link to a fixed point, the chain's links count toward that move's saving.
- A move counts as sharing the customers out again. When `max_rounds` allows no more of that, the last placing is dropped if it would bring a customer nearer to another choice. The gap and the pulls are then still that placing's, so the pulls may not follow their links.
- If the gap is too wide and a move is left too, the failure is `:gap_too_wide`.

### Numbering the hubs by position
- With an empty list of customers, the answer is `place`'s, with its numbers.
- 0 and -0 are the same coordinate.
- A link of weight 0, a link from a hub to itself and the list of a customer of weight 0 cost nothing, so they hold no hub to its number.
- When only alike hubs trade numbers, an undetermined hub may not come last.
- Any rise in the total counts against the whole order, even one that's too small to show in it. In that order, hubs in the same place keep the order that they had, and no other is tried.
- A customer that's equally near two hubs goes to the first listed by the new numbers. If that changes its hub, or the new numbers give links other ends or open a move, the search goes on, which counts as sharing out again. If `max_rounds` allows no more of that, the hubs are still renumbered but stay where they are, so `serve` may fail for the gap or the move that's left.

### Rounding in a placing
- Where the total is all but level, as when a link is exactly as strong as its load, linked hubs may end a hair apart, and a pull may be slightly off its link's line. The gap still holds.
- Beside an outlier, the nearer hubs and their pulls may be well off in two cases, though the gap still holds:
  - Rarely, a linked hub is pulled exactly as hard toward the other points as toward an outlier that's over about 1e8 times their spacing away.
  - The outlier is over about 1e350 times their spacing away. Rule 3 holds even then.
- If the weights among linked hubs differ by a factor of more than about 1e20, `place` may be slow, and fail with `:gap_too_wide`. If it succeeds, the lightest links' pulls may be off. That doesn't apply when only links between hubs are heavy, which may be 1e200 times the rest.
- `place` fails with `:gap_too_wide` if an F64 can't hold a good enough position, as for points that differ only in their last few digits. So it does at the default tolerance for a total under about 1e-313, or lengths that are all that small, though it can succeed if that's only one group beside a much larger one. A pull that small has few digits too.
- A total under about 2.5e-324 isn't refused. It's given as 0, and so is its gap. The search still goes on to the best layout, but `place` can't tell if `max_rounds` stopped it short.

### Rounding with customers
- A move has to save over 4e-15 of the total, even if the tolerance is smaller. If the lengths are all under about 1e-313, they have too few digits to price every move, so one may be left.
- Two choices are equally near if their distances round to the same F64, unless the next rule says otherwise.
- If rounding brings the search back to a sharing with no saving, the last placing is dropped as it is for `max_rounds`. If that would leave a lone hub away from its best place, the search goes on, and exact distances decide between choices that round alike, for every customer. Hubs that aren't alike then only trade numbers to save over 4e-15 of the total.
- A step that rounding makes costlier than an earlier one, or cheaper than the last, is left out of `totals`. When the first total and the last all but tie, the first may be rounded up to the last, by at most 1e-14 of it, beyond underflow.
