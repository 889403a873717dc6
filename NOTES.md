# Notes

## Open questions
- SPEC.md doesn't say what happens when the search ends with a wide gap. Here `place` fails, so that nobody takes a rough answer for the best one, and `place_best_effort` returns what it has.
- SPEC.md doesn't say where a hub goes when several places tie, as between two points of equal weight. Here it gets one of them, and isn't called undetermined.

## Rules that always hold
1. No accepted step raises the total, so the answer is never worse than the layout that I started with.
2. The total that I'm given is the total of the positions that I'm given.
3. Nobody can save more than the gap, wherever they put the hubs.
4. A lone hub is exactly on a fixed point when that point's weight outweighs the combined pull of the rest.
5. A hub is reported as undetermined exactly when no chain of links joins it to a fixed point.
6. No link pulls harder than its weight, and the pulls on each hub cancel once it has settled.
7. Input that makes no sense is refused with its reason, and never turns into a position.
