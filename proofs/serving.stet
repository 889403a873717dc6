// Why the search with customers keeps its claims. Nothing here runs.

part of hubs

// The hubs that have positions, and the total, are true to a problem that makes sense.
spec fn is_placement_of(linked: Problem, placement: Placement) -> Bool {
  problems.makes_sense(linked)
    and matching.is_true_layout(linked, placement.total, placement.positions)
    and identical(placement.totals.last(), some(placement.total))
}

// The placement is true to the turn's links, and `served_by` has the nearest choices.
spec fn Job.is_true_turn(self, turn: Turn) -> Bool {
  extends(turn.linked, @problem, @customers.size)
    and is_placement_of(turn.linked, turn.placement)
    and sharing.are_nearest(
      turn.served_by, @problem, @customers, turn.placement.positions, turn.ties,
    )
}

// `linked` has the caller's start, if there is one, with each customer at its nearest choice there.
spec fn is_first_sharing(linked: Problem, problem: Problem, customers: [Customer]) -> Bool {
  identical(linked.start, problem.start)
    and if problem.start is some(start) {
      any served_by: List<End?> {
        sharing.are_nearest(
          served_by,
          problem,
          customers,
          start.map(position => some(position)),
          :rounded,
        ) and is_linked(linked, problem, customers, served_by)
      }
    }
}

proof fn starts_truly(
  problem: Problem,
  customers: [Customer],
  linked: Problem,
  placement: Placement,
) {
  require is_first_sharing(linked, problem, customers)
  require has_anchored_positions(linked, placement) and has_true_totals(linked, placement)
  claim is_first_total(placement.totals[0], problem, customers)
}
