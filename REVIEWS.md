# Reviews

## 2027-01-09, at 373aabc
I ran about 1.2 million generated calls through a caller that isn't committed. They had up to 120 points and 16 hubs in 1 to 5 dimensions, with ties, near copies, outliers, extreme units, lists of choices, starts, round limits, and hubs in chains, rings, stars and pairs. A model of my own checked the totals, the pulls, the undetermined hubs, the lone hub's rule and the hubs' order, and on the smaller problems every move. I also timed large problems, changing one argument at a time, and ran the README's examples, which are true. I didn't check the gap against known least totals.

There were no panics, and no fault in `place`. All four bugs are in `serve`. Below, there's no start, the options are the defaults, and a customer has weight 1 and may use any hub unless it says otherwise.

### Bugs
**1. Hubs that are linked in pairs take minutes, where seconds would do.**
- Input: 2,000 customers and 200 hubs, with a link of weight 1 from hub 0 to hub 1, from 2 to 3, and so on. For the points, begin with x = 1, repeat x = x * 48271 mod 2147483647, and take each x mod 1000 as the next coordinate, two to a point.
- Right answer: the same result in seconds. Adding a link of weight 1e-6 from each even hub to point 0 gives the same total to six digits (50159.4) in 15 s. With no links it takes 3 s. The README's times give no warning of this.
- It took 269 s. With 5,000 customers and 100 hubs it took 104 s, against 24 s with the extra links and 2.5 s with none.

**2. With a far outlier, `serve` succeeds with a lone hub off the point that holds it.**
- Input: two hubs, each with a link of weight 2 to a plant at (0, 0). Customers are at (3, 2), (2, 7) and (1e18, 1e18), with weights 2, 3 and 2.
- It put the hubs on (0, 0) and (2, 7), with the customers served by hubs 0, 1 and 0. Hub 0's customers then pull it with 3.98, and the plant can only hold 2. The first customer's pull is (0.25, -0.30), which is neither along its link nor its full weight.
- Right answer: for that sharing, hub 0 belongs exactly on (3, 2), whose weight of 2 outweighs the others' pull of 0.39 (SPEC.md, and rule 4 in NOTES.md). `place` puts it there, given the same links. NOTES.md lets the pulls be off when rounding repeats a sharing, but makes no exception to rule 4.
- Before hubs were numbered (0fde2dc), this input got an answer that kept the rule. It's also right with the outlier at 1e16 or nearer. Of 150,000 small problems of this shape, 3,691 broke the rule.
- It also happens without an outlier, but only in the last digit. Link two hubs to (0.3, 0.3) with weight 3, and put customers of weight 2 at (0.3, 1) and (0.1 + 0.2, 0.1 + 0.2). Hub 1 stays on the second customer, its only one, though the plant outweighs it.

**3. Hubs are numbered from east to west, though the right order costs exactly the same.**
- Input, on a line: hub 0 has a link of weight 0.3 to a point at 15, and hub 1 has one of weight 0.3 to a point at 9. Customers are at 15, 9 and 0, with weights 1, 3 and 2.
- Right answer: hub 0 on 0 and hub 1 on 9. README.md and NOTES.md use the whole order unless it would raise the total, and it doesn't: the links cost 0.3 × 15 in that order, and 0.3 × 6 + 0.3 × 9 in the other. The total is 10.5 either way.
- It put hub 0 on 9 and hub 1 on 0. So it does with links of 0.6 or 0.7, but with 0.2, 0.4, 0.5 or 0.8, or with every weight times 10, the same two sites come in order. That's the trading of numbers that the ticket set out to stop. Rings of hubs along a line do it too, even with weights of 1.

**4. With tiny coordinates, `serve` doesn't return.**
- Input: two hubs joined by a link of weight 1. Customers are at (8e-320, -3e-320), (-6e-320, -7e-320) and (9e-320, 1e-320), with weights 1, 3 and 1.
- Right answer: `:gap_too_wide`, as NOTES.md says of lengths this small, and as it gives at once with `max_rounds: 50`. `serve_best_effort` should return what it has.
- It was still running when I stopped it after 2 minutes, and its memory was growing. `serve_best_effort` hangs too. About 1 in 3,000 small problems at this scale does so, and none of 231,500 at 1e-312 did, so few users will meet it.

### Known gaps that could hurt, for the owner to decide
- **One far customer can switch off the search for moves.** Customers are at 0, 1, 2, 100, 101 and 102, and two hubs start at 0 and -5. Another customer, at 1e12, may only use a depot at 50. `serve` succeeds with one hub on 100 and the other undetermined, so the six cost 300 and not 4. That's within the tolerance's share of the total. With the far customer at 1,000, the hubs end on 101 and 1.
- **Linked hubs still trade numbers** (the open question in NOTES.md). I linked 4 hubs in a ring for 300 customers, and changed demand by up to 10%. They were out of order in 93 of 100 runs, and nothing in the answer says so.
- **Even a tiny problem can end well above its best.** On a line, link hub 0 to 0 and hub 1 to 2, each with weight 0.7, and put customers at 0, 2 and 7, with weights 1, 1 and 3. The hubs end on 7 and 2, for 6.9 with a gap of 2e-14. Starting from those two sites in order gives 5.5.

## 2027-01-09, second review, at 634b12e
I looked where the review above didn't, through a caller that isn't committed. The code hasn't changed since, so its four bugs still stand.
- **The gap.** It held on 20,000 linked problems that were built around a known least total, in 2 to 30 dimensions, both at the end and when stopped early. It also held on 30,000 other placings and about 350,000 servings, against the best layout that a longer search found, priced to 60 digits.
- **Other inputs.** I tried up to 768 dimensions, tolerances from 0 to 1, starting from an earlier answer, map coordinates far from the origin, axes in unlike units, points all but on a line, lists with repeated choices, and another 265,000 servings with extreme weights and coordinates. None panicked or hung.
- **With a start,** about 80,000 of those extreme servings gave exactly what they did before hubs were numbered (0fde2dc).
- **Times,** for up to 500 hubs with customers, 30,000 hubs without, and a lone hub among 100,000 points.

I found no new wrong answer. Both bugs are about time, and the options are the defaults unless it says otherwise. For the points, begin with x = 1 and repeat x = x * 48271 mod 2147483647. Each new x gives u = x / 2147483647.

### Bugs
**1. Listing the hubs as a customer's choices makes `serve` take minutes.**
- Input: 2,000 customers of weight 1 and 200 hubs, with no links and no start. Take each x mod 1000 as the next coordinate, two to a point. Each customer's `choices` are hubs 0 to 199, in order.
- Right answer: the same result in seconds. That list is what README.md says the default is, and with no list the call takes 3.5 s.
- It took 148 s, for the very same positions and service. With 100 hubs it took 18 s against 2 s, and with 1,000 customers and 500 hubs I stopped it after 100 s, against 4 s.
- A user can't always leave the list out. To let customers use an old depot too, as in the README's example, they have to list every hub. With `:point(0)` at the head of each list, it took about 3 minutes. The README's times for lists stop at 20 hubs, and give no warning of this.

**2. `place` can take minutes on a grid or a chain, where an all but identical problem takes seconds.** In both inputs, hub i has a link of weight 1 to point i, neighboring hubs have links of weight 0.5, and there's no start. The answers were within the tolerance.
- Input: a 100 by 100 grid of hubs, numbered row by row, with the points along a straight road. Point i is (0.6 u, 0.8 u) for the next u, rounded to 5 decimals.
  - Right answer: the same result in seconds. Without the rounding it takes 14 s, for the same total to seven digits (2412.664). Scattered points take 12 s here, where README.md gives 6 s for such a grid.
  - It took 97 s.
- Input: a chain of 30,000 hubs in 3 dimensions, among points with many wild outliers. Each coordinate is 1 / (u - 0.5)³ for the next u. Fewer users will meet this one.
  - Right answer: the same result in seconds. With links of 0.51 it takes 7.5 s. With `max_rounds: 100` it succeeds in 5 s, with the same total to 11 digits.
  - It took 127 s. With 10,000 hubs it took 66 s, against 3.4 s with links of 0.51.

### Known gaps that could hurt, for the owner to decide
- **`median` fails on readings that agree but for rounding.** With a = 0.1 + 0.2 and b = 0.3, the median of (a, b), (b, a) and (b, b) fails with `:gap_too_wide`, though any of the three would do. NOTES.md allows it, but the README's table doesn't say that `median` can fail so, and it has no tolerance or best-effort form of its own.
- **`median` doesn't resist the largest F64, which some data uses for a missing value.** The median of 1, 2, 3 and two of those fails with `:too_large`, where it's plainly 3. So does that of (1, 1), (2, 2), (3, 3) and one point with both coordinates that large. Only the total overflows, and `median` doesn't return it.

I also tried the exception in NOTES.md for a linked hub that's pulled evenly toward an outlier. It's as rare as it says: 1 of 18,000 small chains with outliers from 1e9 to 1e37 had a pull well off its link.
