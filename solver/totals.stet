// What it means for a number to be the total of a layout, in the caller's own hubs, points and
// links. Nothing here runs.

import math
import ./groups { Group, Source, has_each_link_once }
import ./network { Term, sum_of }
import ./problem { End, Problem }
import ./vectors { Vectors }

// `total` is the sum of each link's weight times its length, with the hubs at `layout`. The links
// may be added up in any batches, which only changes the rounding.
pub spec fn is_total(
  total: F64,
  problem: Problem,
  is_anchored: [Bool],
  layout: [List<F64>],
) -> Bool {
  any batches: List<List<Source>> {
    any subtotals: List<F64> {
      has_each_link_once(batches, problem, is_anchored)
        and are_subtotals(subtotals, batches, problem, layout)
        and identical(total, math.exact_sum(subtotals))
    }
  }
}

pub spec fn are_subtotals(
  subtotals: [F64],
  batches: [List<Source>],
  problem: Problem,
  layout: [List<F64>],
) -> Bool {
  subtotals.size == batches.size and every at, batch in batches {
    identical(subtotals[at], sum_of(batch.map(source => term_of(problem, layout, source))).value())
  }
}

pub spec fn term_of(problem: Problem, layout: [List<F64>], source: Source) -> Term {
  link = problem.links.get(source.link) else return Term { weight: 0.0, from: [], to: [] }
  from = position_of(problem, layout, if source.is_reversed { link.to } else { link.from })
  to = position_of(problem, layout, if source.is_reversed { link.from } else { link.to })
  Term { weight: link.weight, from, to }
}

spec fn position_of(problem: Problem, layout: [List<F64>], end: End) -> [F64] {
  match end {
    :hub(hub) => layout.get(hub) else []
    :point(point) => problem.points.get(point) else []
  }
}

// The history leads from the total of the group's start to that of `nodes`.
pub spec fn is_history(history: [F64], group: Group, nodes: Vectors) -> Bool {
  history.size > 0
    and identical(history[0], group.network.spec_total(group.start))
    and identical(history[history.size - 1], group.network.spec_total(nodes))
    and nodes.agrees_from(group.hubs.size, group.start)
}

// The first of the totals adds up the first of each history, and the last adds up the last.
pub spec fn sums_the_ends(totals: [F64], histories: [List<F64>]) -> Bool {
  firsts = histories.map(history => history.first() else 0.0)
  lasts = histories.map(history => history.last() else 0.0)
  totals.size > 0
    and identical(totals[0], math.exact_sum(firsts))
    and identical(totals[totals.size - 1], math.exact_sum(lasts))
}

// If each group's history is true, then the totals lead from the caller's start to `layout`.
pub proof fn histories_add_up(
  problem: Problem,
  is_anchored: [Bool],
  layout: [List<F64>],
  parts: [Group],
  layouts: [Vectors],
  histories: [List<F64>],
  totals: [F64],
) {
  require layouts.size == parts.size
    and histories.size == parts.size
    and parts.size <= Size.max_items()
  require has_each_link_once(parts.map(group => group.sources), problem, is_anchored)
  require every at, group in parts {
    group.is_part_of(problem)
      and group.begins_at(problem.start)
      and is_history(histories[at], group, layouts[at])
      and has_hubs_at(group, layouts[at], layout)
  }

  require sums_the_ends(totals, histories)
  claim is_total(totals[totals.size - 1], problem, is_anchored, layout)
  claim if problem.start is some(start) { is_total(totals[0], problem, is_anchored, start) }

  lasts = histories.map(history => history.last() else 0.0)
  groups_add_up(totals[totals.size - 1], problem, is_anchored, layout, parts, layouts, lasts)
  if problem.start is some(start) {
    firsts = histories.map(history => history.first() else 0.0)
    starts = parts.map(group => group.start)
    groups_add_up(totals[0], problem, is_anchored, start, parts, starts, firsts)
  }
}

// The group's hubs are at the same places in its own layout as in the caller's.
spec fn has_hubs_at(group: Group, nodes: Vectors, layout: [List<F64>]) -> Bool {
  nodes.agrees_from(group.hubs.size, group.start) and every node, hub in group.hubs {
    hub < layout.size and identical(nodes.row(node), layout[hub])
  }
}

// The groups' totals add up to the total of the caller's layout.
proof fn groups_add_up(
  total: F64,
  problem: Problem,
  is_anchored: [Bool],
  layout: [List<F64>],
  parts: [Group],
  nodes: [Vectors],
  subtotals: [F64],
) {
  require nodes.size == parts.size
    and subtotals.size == parts.size
    and parts.size <= Size.max_items()
  require has_each_link_once(parts.map(group => group.sources), problem, is_anchored)
  require every at, group in parts {
    group.is_part_of(problem)
      and has_hubs_at(group, nodes[at], layout)
      and identical(subtotals[at], group.network.spec_total(nodes[at]))
  }

  require identical(total, math.exact_sum(subtotals))
  claim is_total(total, problem, is_anchored, layout)

  // Each network has the terms of the caller's links, since its nodes are where their ends are.
  prove every at, group in parts {
    identical(
      group.network.terms(nodes[at]),
      group.sources.map(source => term_of(problem, layout, source)),
    )
  }
}
