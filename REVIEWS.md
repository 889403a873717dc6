# Reviews

## 2027-01-09, at 373aabc
I ran about 1.2 million generated calls through a caller that isn't committed. They had up to 120 points and 16 hubs in 1 to 5 dimensions, with ties, near copies, outliers, extreme units, lists of choices, starts, round limits, and hubs in chains, rings, stars and pairs. A model of my own checked the totals, the pulls, the undetermined hubs, the lone hub's rule and the hubs' order, and on the smaller problems every move. I also timed large problems, changing one argument at a time, and ran the README's examples, which are true. I didn't check the gap against known least totals.

There were no panics, and no fault in `place`. All four bugs are in `serve`. Below, there's no start, the options are the defaults, and a customer has weight 1 and may use any hub unless it says otherwise.

### Bugs
**1. Hubs that are linked in pairs take minutes, where seconds would do.**
- Input: 2,000 customers and 200 hubs, with a link of weight 1 from hub 0 to hub 1, from 2 to 3, and so on. For the points, begin with x = 1, repeat x = x * 48271 mod 2147483647, and take each x mod 1000 as the next coordinate, two to a point.
- Right answer: the same result in seconds. Adding a link of weight 1e-6 from each even hub to point 0 gives the same total to six digits (50159.4) in 15 s. With no links it takes 3 s. The README's times give no warning of this.
- It took 269 s. With 5,000 customers and 100 hubs it took 104 s, against 24 s with the extra links and 2.5 s with none.

**2. With a far outlier, `serve` succeeds with a lone hub off the point that holds it.**
- Input: two hubs, each with a link of weight 2 to a plant at (0, 0). Customers are at (3, 2), (2, 7) and (1e18, 1e18), with weights 2, 3 and 2.
- It put the hubs on (0, 0) and (2, 7), with the customers served by hubs 0, 1 and 0. Hub 0's customers then pull it with 3.98, and the plant can only hold 2. The first customer's pull is (0.25, -0.30), which is neither along its link nor its full weight.
- Right answer: for that sharing, hub 0 belongs exactly on (3, 2), whose weight of 2 outweighs the others' pull of 0.39 (SPEC.md, and rule 4 in NOTES.md). `place` puts it there, given the same links. NOTES.md lets the pulls be off when rounding repeats a sharing, but makes no exception to rule 4.
- Before hubs were numbered (0fde2dc), this input got an answer that kept the rule. It's also right with the outlier at 1e16 or nearer. Of 150,000 small problems of this shape, 3,691 broke the rule.
- It also happens without an outlier, but only in the last digit. Link two hubs to (0.3, 0.3) with weight 3, and put customers of weight 2 at (0.3, 1) and (0.1 + 0.2, 0.1 + 0.2). Hub 1 stays on the second customer, its only one, though the plant outweighs it.

**3. Hubs are numbered from east to west, though the right order costs exactly the same.**
- Input, on a line: hub 0 has a link of weight 0.3 to a point at 15, and hub 1 has one of weight 0.3 to a point at 9. Customers are at 15, 9 and 0, with weights 1, 3 and 2.
- Right answer: hub 0 on 0 and hub 1 on 9. README.md and NOTES.md use the whole order unless it would raise the total, and it doesn't: the links cost 0.3 × 15 in that order, and 0.3 × 6 + 0.3 × 9 in the other. The total is 10.5 either way.
- It put hub 0 on 9 and hub 1 on 0. So it does with links of 0.6 or 0.7, but with 0.2, 0.4, 0.5 or 0.8, or with every weight times 10, the same two sites come in order. That's the trading of numbers that the ticket set out to stop. Rings of hubs along a line do it too, even with weights of 1.

**4. With tiny coordinates, `serve` doesn't return.**
- Input: two hubs joined by a link of weight 1. Customers are at (8e-320, -3e-320), (-6e-320, -7e-320) and (9e-320, 1e-320), with weights 1, 3 and 1.
- Right answer: `:gap_too_wide`, as NOTES.md says of lengths this small, and as it gives at once with `max_rounds: 50`. `serve_best_effort` should return what it has.
- It was still running when I stopped it after 2 minutes, and its memory was growing. `serve_best_effort` hangs too. About 1 in 3,000 small problems at this scale does so, and none of 231,500 at 1e-312 did, so few users will meet it.

### Known gaps that could hurt, for the owner to decide
- **One far customer can switch off the search for moves.** Customers are at 0, 1, 2, 100, 101 and 102, and two hubs start at 0 and -5. Another customer, at 1e12, may only use a depot at 50. `serve` succeeds with one hub on 100 and the other undetermined, so the six cost 300 and not 4. That's within the tolerance's share of the total. With the far customer at 1,000, the hubs end on 101 and 1.
- **Linked hubs still trade numbers** (the open question in NOTES.md). I linked 4 hubs in a ring for 300 customers, and changed demand by up to 10%. They were out of order in 93 of 100 runs, and nothing in the answer says so.
- **Even a tiny problem can end well above its best.** On a line, link hub 0 to 0 and hub 1 to 2, each with weight 0.7, and put customers at 0, 2 and 7, with weights 1, 1 and 3. The hubs end on 7 and 2, for 6.9 with a gap of 2e-14. Starting from those two sites in order gives 5.5.
