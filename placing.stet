// Places the hubs of a problem, one group of linked hubs at a time.

part of hubs

import math
import ./solver/descent { Descent }
import ./solver/groups
import ./solver/history
import ./solver/search { search }
import ./solver/totals as sums
import ./solver/vectors { Vectors }

// With :stay, the search only supplies the pulls and the gap, and the hubs are left at their start.
// With :save, so is each group that wouldn't surely save by moving.
type Motion = move | save | stay

fn solve(problem: Problem, options: Options, motion: Motion) -> Placement fails Invalid | Unsolved {
  claim (fails Invalid) == not is_sound(problem, options)
  claim if fails Invalid(reason) { is_true_reason(problem, options, reason) }
  claim if succeeds { has_anchored_positions(problem, result) }
  claim if succeeds { has_true_totals(problem, result) and never_rises(result) }
  claim never fails Unsolved.gap_too_wide
  claim never fails Unsolved.move_left
  claim before search(_, _, max_rounds) { max_rounds == options.max_rounds }

  problems.check(problem)
  if not 0.0 <= options.tolerance <= 1.0 { fail Invalid.tolerance }

  is_anchored = groups.anchored_hubs(problem)
  var positions = Vectors.zeros(problem.hub_count, problem.dimension())
  var pulls = List.filled(problem.links.size, List.filled(problem.dimension(), 0.0))
  var floors = List<F64>(), histories = List<List<F64>>()
  all_groups = groups.split(problem, is_anchored)
  spec parts = all_groups
  spec var layouts = List<Vectors>()
  for at, group in take all_groups {
    invariant histories.size == at and layouts.size == at
    invariant every done in 0..at { sums.is_history(histories[done], parts[done], layouts[done]) }
    invariant every done in 0..at { positions.has_rows(parts[done].hubs, layouts[done]) }

    descent = Descent.new(take group.network, take group.start)
    if not descent.total().is_finite() { fail Unsolved.too_large }

    unmoved = if motion is :move { none } else { some(copy descent) }

    // Half the tolerance leaves room for rounding when the groups are added up.
    found = search(descent, options.tolerance / 2.0, options.max_rounds)
    is_saving = motion is :save
      and unmoved is some(start)
      and start.network.surely_falls(start.layout, found.descent.layout)
    kept = if is_saving { found.descent } else { unmoved else found.descent }
    positions.set_rows(group.hubs, kept.layout)
    spec layouts = layouts + [kept.layout]
    for index, source in group.sources {
      weight = problem.links[source.link].weight
      factor = if source.is_reversed { -weight } else { weight }
      vectors.add_scaled(edit pulls[source.link], factor, found.strains.vectors.at(index))
    }

    floors.push(found.floor)
    histories.push(kept.totals)
  }

  totals = history.side_by_side(histories)
  if not totals[0].is_finite() { fail Unsolved.too_large }

  // No group's total rises, and their exact sum is rounded once, which keeps its order.
  for step in 1..totals.size {
    if not totals[step] <= totals[step - 1] { panic("a sum rose though none of its parts did") }
  }

  total = totals[totals.size - 1]
  found_positions = List.filled_by(problem.hub_count, hub => {
    if is_anchored[hub] { some(copy positions.at(hub)) } else { none }
  })

  spec layout = found_positions.map(position => position else [])
  proof sums.histories_add_up(problem, is_anchored, layout, parts, layouts, histories, totals)
  gap = gap_between(total, math.exact_sum(floors))
  Placement { positions: found_positions, pulls, total, gap, totals }
}

// Returns total - floor, rounded up. Rounding to the nearest could promise a higher floor.
fn gap_between(total: F64, floor: F64) -> F64 {
  // The floor or the gap is at least half of the total, so one of these subtractions is exact.
  gap = total - floor
  if total - gap > floor { gap.nextafter(total) } else { gap }
}
