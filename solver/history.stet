// Builds a placement's list of totals from those of its parts.

import math
import ./totals as sums

// Adds up the groups' totals step by step. A group that has finished stays at its last total.
pub fn side_by_side(histories: [List<F64>]) -> List<F64> {
  proved require every totals in histories { totals.size > 0 }
  claim sums.sums_the_ends(result, histories)

  var steps = 1
  for done, totals in histories {
    invariant steps >= 1 and every earlier in histories[..done] { earlier.size <= steps }

    steps = max(steps, totals.size)
  }

  List.filled_by(steps, step => {
    math.exact_sum(histories.map(totals => totals[min(step, totals.size - 1)]))
  })
}

// Each group's total is rounded by itself, so a customer that changes groups and saves next to
// nothing can raise their sum in its last digits. This leaves such steps out. If the whole search
// saved no more than that, the first total is rounded up to the last.
pub fn falling(totals: [F64], hub_count: Size) -> List<F64> {
  spec end = totals[totals.size - 1]
  claim result.size > 0 and identical(result[result.size - 1], end) and end <= result[0]
  claim every step in 1..result.size { result[step] <= result[step - 1] }
  claim identical(result[0], totals[0])
    or (identical(result[0], end) and end <= most_by_rounding(totals[0], hub_count))

  (first, last) = (totals[0], totals[totals.size - 1])
  var kept: List<F64> = [if last <= first { first } else { last }]
  if not last <= most_by_rounding(first, hub_count) { panic("the search raised the total") }
  for step in 1..totals.size {
    invariant kept.size > 0 and last <= kept[kept.size - 1]
    invariant if step == totals.size { identical(kept[kept.size - 1], last) }

    total = totals[step]
    if not total <= most_by_rounding(totals[step - 1], hub_count) {
      panic("a step raised the total")
    }

    if last <= total <= kept[kept.size - 1] { kept.push(total) }
  }

  kept
}

pub fn most_by_rounding(total: F64, hub_count: Size) -> F64 {
  total * (1.0 + 1e-14) + 1e-323 * F64(hub_count + 1)
}
