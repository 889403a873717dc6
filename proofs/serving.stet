// Why the search with customers keeps its claims. Nothing here runs.

part of hubs

// The hubs that have positions, and the total, are true to a problem that makes sense.
spec fn is_placement_of(linked: Problem, placement: Placement) -> Bool {
  problems.makes_sense(linked)
    and matching.is_true_layout(linked, placement.total, placement.positions)
    and identical(placement.totals.last(), some(placement.total))
}

proof fn starts_truly(
  problem: Problem,
  customers: [Customer],
  linked: Problem,
  served_by: List<End?>,
  placement: Placement,
) {
  require if problem.start is some(start) {
    sharing.are_nearest(
      served_by,
      problem,
      customers,
      start.map(position => some(position)),
      :rounded,
    )
  }

  require is_linked(linked, problem, customers, served_by)
    and identical(linked.start, problem.start)
  require has_anchored_positions(linked, placement) and has_true_totals(linked, placement)
  claim is_first_total(placement.totals[0], problem, customers)
}

proof fn ends_truly(
  problem: Problem,
  customers: [Customer],
  linked: Problem,
  service: Service,
  first: F64,
) {
  spec placement = service.placement

  require is_fair(problem, customers, service)
  require is_linked(linked, problem, customers, service.served_by)
  require is_placement_of(linked, placement) and never_rises(placement)
  require is_first_total(first, problem, customers)
  require identical(placement.totals[0], first)
    or (identical(placement.totals[0], placement.total)
      and placement.total <= history.most_by_rounding(first, problem.hub_count))

  claim is_true_service(problem, customers, service)
    and begins_at_start(problem, customers, placement)
}
