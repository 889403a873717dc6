// The words that the claims in hubs.stet are written in. Nothing here runs.

part of hubs

spec fn is_sound(problem: Problem, options: Options) -> Bool {
  problems.makes_sense(problem) and 0.0 <= options.tolerance <= 1.0
}

spec fn is_true_reason(problem: Problem, options: Options, reason: Invalid) -> Bool {
  problems.has_fault(problem, reason)
    or (reason is :tolerance and not 0.0 <= options.tolerance <= 1.0)
}

spec fn has_anchored_positions(problem: Problem, placement: Placement) -> Bool {
  groups.marks_chains(problem, placement.positions.map(position => position is not none))
    and every position in placement.positions {
      if position is some(coordinates) { coordinates.size == problem.dimension() }
    }
}

// The total is that of the positions, and the first of the totals is that of the caller's start.
spec fn has_true_totals(problem: Problem, placement: Placement) -> Bool {
  is_anchored = placement.positions.map(position => position is not none)
  layout = placement.positions.map(position => position else [])
  first = placement.totals.first() else return false
  sums.is_total(placement.total, problem, is_anchored, layout)
    and if problem.start is some(start) { sums.is_total(first, problem, is_anchored, start) }
}

// No step raises the total, so the answer is no worse than the start.
spec fn never_rises(placement: Placement) -> Bool {
  totals = placement.totals
  totals.size > 0
    and identical(placement.total, totals[totals.size - 1])
    and placement.total <= totals[0]
    and every step in 1..totals.size { totals[step] <= totals[step - 1] }
}

spec fn can_be_served(problem: Problem, customers: [Customer], options: Options) -> Bool {
  is_sound(problem, options) and demand.make_sense(problem, customers)
}

spec fn finds_move(
  problem: Problem,
  customers: [Customer],
  layout: Layout,
  options: Options,
) -> Bool {
  moves.improved(problem, customers, layout, options.tolerance) is not none
}

// Customers are at their nearest choices, and the placement is true to that sharing.
spec fn is_true_service(problem: Problem, customers: [Customer], service: Service) -> Bool {
  placement = service.placement
  is_anchored = placement.positions.map(position => position is not none)
  layout = placement.positions.map(position => position else [])
  is_fair(problem, customers, service) and never_rises(placement) and any linked: Problem {
    is_linked(linked, problem, customers, service.served_by)
      and groups.marks_chains(linked, is_anchored)
      and sums.is_total(placement.total, linked, is_anchored, layout)
  }
}

// Rounded distances say which choice is the nearest, or else exact ones settle their ties.
spec fn is_fair(problem: Problem, customers: [Customer], service: Service) -> Bool {
  layout = service.placement.positions
  sharing.are_nearest(service.served_by, problem, customers, layout, :rounded)
    or sharing.are_nearest(service.served_by, problem, customers, layout, :exact)
}

spec fn is_numbered(problem: Problem, customers: [Customer], placement: Placement) -> Bool {
  if problem.start is none and customers.size > 0 {
    numbering.has_free_hubs_in_order(problem, customers, placement.positions)
  }
}

// The first of the totals is the start's, unless the last is above that by rounding.
spec fn begins_at_start(problem: Problem, customers: [Customer], placement: Placement) -> Bool {
  given = placement.totals.first() else return false
  any first: F64 {
    is_first_total(first, problem, customers)
      and (identical(given, first)
        or (identical(given, placement.total)
          and given <= history.most_by_rounding(first, problem.hub_count)))
  }
}

// If there's a start, this is its total with each customer at its nearest choice.
spec fn is_first_total(total: F64, problem: Problem, customers: [Customer]) -> Bool {
  opaque

  start = problem.start else return true
  any served_by: List<End?> {
    any linked: Problem {
      any is_anchored: List<Bool> {
        sharing.are_nearest(
          served_by,
          problem,
          customers,
          start.map(position => some(position)),
          :rounded,
        )
          and is_linked(linked, problem, customers, served_by)
          and groups.marks_chains(linked, is_anchored)
          and sums.is_total(total, linked, is_anchored, start)
      }
    }
  }
}

// After its own links, the problem has one for each customer. If that has a weight, then the
// customer is served, and the link leads from what serves it to its point.
spec fn is_linked(
  linked: Problem,
  problem: Problem,
  customers: [Customer],
  served_by: [End?],
) -> Bool {
  extends(linked, problem, customers.size)
    and served_by.size == customers.size
    and every i, customer in customers {
      link = linked.links[problem.links.size + i]
      link.weight == customer.weight
        and link.to == :point(customer.point)
        and (customer.weight == 0.0 or served_by[i] == link.from)
    }
}

spec fn extends(linked: Problem, problem: Problem, added: Int) -> Bool {
  identical(linked.points, problem.points)
    and linked.hub_count == problem.hub_count
    and linked.links.size == problem.links.size + added
    and every index, link in problem.links { identical(linked.links.get(index), some(link)) }
}
