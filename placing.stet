// Places the hubs of a problem, one group of linked hubs at a time.

part of hubs

import math
import ./solver/groups
import ./solver/history
import ./solver/outcome { Outcome }
import ./solver/search { search }
import ./solver/totals as sums
import ./solver/vectors { Vectors }

fn check(problem: Problem, options: Options) fails Invalid {
  claim succeeds == is_sound(problem, options)
  claim if fails reason { is_true_reason(problem, options, reason) }

  problems.check(problem)
  if not 0.0 <= options.tolerance <= 1.0 { fail Invalid.tolerance }
}

// Searches for each group's best layout. A group whose outcome isn't wanted stays at its start.
fn solve(problem: Problem, options: Options, is_wanted: pure fn(Outcome) -> Bool) -> Placement
    fails Unsolved {
  proved require problems.makes_sense(problem)
  claim if succeeds { has_anchored_positions(problem, result) }
  claim if succeeds { has_true_totals(problem, result) and never_rises(result) }
  claim never fails Unsolved.gap_too_wide
  claim never fails Unsolved.move_left
  claim before search(_, _, max_rounds) { max_rounds == options.max_rounds }

  is_anchored = groups.anchored_hubs(problem)
  var positions = Vectors.zeros(problem.hub_count, problem.dimension())
  var pulls = List.filled(problem.links.size, List.filled(problem.dimension(), 0.0))
  var floors = List<F64>(), histories = List<List<F64>>()
  all_groups = groups.split(problem, is_anchored)
  spec parts = all_groups
  spec var layouts = List<Vectors>()
  for at, group in take all_groups {
    invariant histories.size == at and layouts.size == at
    invariant every done in 0..at { sums.is_history(histories[done], parts[done], layouts[done]) }
    invariant every done in 0..at { positions.has_rows(parts[done].hubs, layouts[done]) }

    // Half the tolerance leaves room for rounding when the groups are added up.
    var outcome =
      Outcome.of(group, options.tolerance / 2.0, options.max_rounds) else fail Unsolved.too_large
    if not is_wanted(outcome) { outcome.take_back() }

    positions.set_rows(outcome.group.hubs, outcome.layout)
    spec layouts = layouts + [outcome.layout]
    add_pulls(edit pulls, problem, outcome)
    floors.push(outcome.floor)
    histories.push(outcome.totals)
  }

  totals = history.side_by_side(histories)
  if not totals[0].is_finite() { fail Unsolved.too_large }

  // No group's total rises, and their exact sum is rounded once, which keeps its order.
  for step in 1..totals.size {
    if not totals[step] <= totals[step - 1] { panic("a sum rose though none of its parts did") }
  }

  total = totals[totals.size - 1]
  found_positions = List.filled_by(problem.hub_count, hub => {
    if is_anchored[hub] { some(copy positions.at(hub)) } else { none }
  })

  spec layout = found_positions.map(position => position else [])
  proof sums.histories_add_up(problem, is_anchored, layout, parts, layouts, histories, totals)
  gap = gap_between(total, math.exact_sum(floors))
  Placement { positions: found_positions, pulls, total, gap, totals }
}

fn add_pulls(edit pulls: List<List<F64>>, problem: Problem, outcome: Outcome) {
  for index, source in outcome.group.sources {
    weight = problem.links[source.link].weight
    factor = if source.is_reversed { -weight } else { weight }
    vectors.add_scaled(edit pulls[source.link], factor, outcome.strains.at(index))
  }
}

// Returns total - floor, rounded up. Rounding to the nearest could promise a higher floor.
fn gap_between(total: F64, floor: F64) -> F64 {
  // The floor or the gap is at least half of the total, so one of these subtractions is exact.
  gap = total - floor
  if total - gap > floor { gap.nextafter(total) } else { gap }
}
