// Places the hubs and shares out the customers together, by doing each in turn.

part of hubs

import ./solver/matching
import ./solver/moves
import ./solver/numbering
import ./solver/seeding
import ./solver/sharing { Layout, Ties, links_of, share_out }

// Hubs can take hundreds of rounds to creep to where one move would put them, so the search doesn't
// always wait for them to settle. Looking for a move takes about as long as this many rounds.
const rounds_between_looks = 5

data Ending { service: Service, is_move_left: Bool }

fn alternate(problem: Problem, customers: [Customer], options: Options) -> Ending
    fails Invalid | Unsolved {
  claim (fails Invalid) == not can_be_served(problem, customers, options)
  claim if fails Invalid(reason) {
    is_true_reason(problem, options, reason) or demand.has_fault(problem, customers, reason)
  }

  claim if succeeds { is_true_service(problem, customers, result.service) }
  claim if succeeds {
    begins_at_start(problem, customers, result.service.placement)
  }

  claim if succeeds { is_numbered(problem, customers, result.service.placement) }

  claim never fails Unsolved.gap_too_wide
  claim never fails Unsolved.move_left
  claim if succeeds {
    positions = result.service.placement.positions
    result.is_move_left == finds_move(problem, customers, positions, options)
  }

  claim if succeeds and result.is_move_left { options.max_rounds is not none }
  claim if problem.start is not none { numbering.new_order never called }
  claim before solve(_, given, _) { identical(given, options) }
  claim if options.max_rounds is some(limit) {
    starting_at.calls.size <= if problem.start is none { max(limit, 1) } else { limit }
  }

  check(problem, options)
  demand.check(problem, customers)

  first_layout: Layout = match problem.start {
    some(start) => start.map(position => some(position))
    none => seeding.spread(problem, customers)
  }

  spec first_served_by = share_out(problem, customers, first_layout)
  var linked = with_customers(problem, customers, first_layout, :rounded)
  spec first_linked = linked
  var totals = List<F64>(), resharings = 0
  var visits = Visits {}, upsets = Visits {}, departures = Visits {}
  var ties: Ties = :rounded, motion: Motion = :move
  loop {
    invariant extends(linked, problem, customers.size)
    invariant starting_at.calls.size == resharings and (resharings == 0) == totals.is_empty()
    invariant if options.max_rounds is some(limit) {
      resharings <= if problem.start is none { max(limit, 1) } else { limit }
    }

    invariant if resharings == 0 {
      identical(linked, first_linked)
    } else {
      linked.start is not none
    }

    invariant if resharings > 0 { is_first_total(totals[0], problem, customers) }

    var placement = placed(linked, options, motion)
    var served_by = share_out(problem, customers, placement.positions, ties)
    is_at_limit = options.max_rounds is some(limit) and resharings >= limit
    is_repeat = ties is :rounded and not visits.add(linked, placement.total)

    // If the customers can't follow the hubs any more, the hubs stay where they're the nearest.
    // Without a start, the first sharing is only a guess, and there's nowhere for them to stay.
    is_final = (is_at_limit or is_repeat) and linked.start is not none
    has_stayed = is_final and not has_links(linked, links_of(customers, served_by))
    if has_stayed {
      placement = placed(linked, options, :stay)
      served_by = share_out(problem, customers, placement.positions, ties)
    }

    prove if resharings == 0 { is_first_total(placement.totals[0], problem, customers) } by {
      starts_truly(problem, customers, linked, first_served_by, placement)
    }

    var moved: Layout? = none
    if has_links(linked, links_of(customers, served_by)) {
      if not is_at_limit {
        moved = moves.by_put_or_swap(problem, customers, placement.positions, options.tolerance)
      }

      if moved is none {
        change = renumber(problem, customers, options, ties, edit linked, edit placement)
        if change is not :nothing {
          served_by = share_out(problem, customers, placement.positions, ties)
          if not has_links(linked, links_of(customers, served_by)) {
            panic("the customers were shared out for the new numbers")
          }
        }

        // New links need a new placing. If that only leads back to them, it has nothing to save.
        is_upset = change is :links and (ties is :exact or upsets.add(linked, placement.total))

        // A relay comes last, since the new numbers or links may leave no need for it.
        moved = if is_upset and not is_at_limit {
          moves.by_put_or_swap(problem, customers, placement.positions, options.tolerance)
        } else if is_at_limit or change is not :nothing {
          moves.improved(problem, customers, placement.positions, options.tolerance)
        } else {
          moves.by_relay(problem, customers, placement.positions, options.tolerance)
        }

        var is_done = moved is none and not is_upset

        // Breaking off a circle can strand a hub. With exact ties and only sure savings, each step
        // that moves a hub lowers the true total, so the search can go on and never comes round.
        if is_done
            and not is_at_limit
            and (has_stayed or change is :links)
            and is_stranded(linked, placement, options) {
          (ties, motion, is_done) = (:exact, :save, false)
        }

        if is_at_limit or is_done {
          spec first = (totals + placement.totals)[0]
          prove is_first_total(first, problem, customers)
          prove is_linked(linked, problem, customers, served_by)
          placement.totals = history.falling(totals + placement.totals, problem.hub_count)
          service = Service { served_by, placement }
          proof ends_truly(problem, customers, linked, service, first)
          return Ending { service, is_move_left: moved is not none }
        }
      }
    } else if is_final {
      panic("the customers were shared out for the layout that the hubs stayed in")
    } else if (resharings + 1) % rounds_between_looks == 0 {
      moved =
        moves.by_put_or_swap(problem, customers, placement.positions, options.tolerance, :quick)
    }

    if moved is not none {
      // The move was priced with rounded ties, which may decide whether a chain is left empty.
      ties = :rounded

      // A placing can't see a rise that's too small for an F64, and so may keep undoing a move.
      if not departures.add(linked, placement.total) { motion = :save }
    }

    totals += placement.totals
    linked = starting_at(problem, customers, moved else placement.positions, ties)
    resharings += 1
  }
}

// Says whether a lone hub that has stayed at its start would surely save by being placed again.
fn is_stranded(linked: Problem, placement: Placement, options: Options) -> Bool fails Unsolved {
  var positions = placed(linked, options, :save).positions
  for link in linked.links {
    if not link.is_idle() and link.from is :hub(a) and link.to is :hub(b) {
      for hub in [a, b] { positions[hub] = placement.positions[hub] }
    }
  }

  positions != placement.positions
}

// What numbering the hubs has changed. The links change if a customer that's equally near two hubs
// now goes to the other, or if the caller's own links now join other places.
type Change = nothing | numbers | links

// Numbers the hubs by position, if there are customers and no start. No hub moves.
fn renumber(
  problem: Problem,
  customers: [Customer],
  options: Options,
  ties: Ties,
  edit linked: Problem,
  edit placement: Placement,
) -> Change fails Unsolved {
  proved require extends(linked, problem, customers.size) and is_placement_of(linked, placement)
  claim if succeeds {
    extends(linked, problem, customers.size) and is_placement_of(linked, placement)
  }

  claim if succeeds { is_numbered(problem, customers, placement) }
  claim if problem.start is not none { succeeds and result is :nothing }
  claim if succeeds { identical(placement.totals[0], (old placement).totals[0]) }
  claim if succeeds and result is :nothing {
    identical(linked, old linked) and identical(placement, old placement)
  }

  claim never fails Unsolved.gap_too_wide
  claim never fails Unsolved.move_left

  if problem.start is not none or customers.is_empty() { return :nothing }

  // This only goes round again if a hub has lost its last customer, and so has to come last.
  var change: Change = :nothing
  while numbering.new_order(problem, customers, placement.positions, ties) is some(order) {
    invariant extends(linked, problem, customers.size) and is_placement_of(linked, placement)
    invariant identical(placement.totals[0], (old placement).totals[0])

    positions = order.map(hub => placement.positions[hub])
    before = replace(edit linked, linked_at(problem, customers, positions, ties))
    problems.recheck(linked)
    if matching.sources_of(linked, before, order) is some(sources) {
      pulls = sources.map(source => {
        // Unlike -x, this leaves a 0 without a sign.
        placement.pulls[source.link].map(x => if source.is_reversed { 0.0 - x } else { x })
      })

      spec renaming = matching.Renaming { before, after: linked, order, sources }
      proof matching.placement_carries_over(
        renaming, placement.total, placement.positions, positions,
      )
      placement = Placement { ..placement, positions, pulls }
      if change is :nothing { change = :numbers }
    } else {
      stayed = placed(linked, options, :stay)
      placement = Placement { ..stayed, totals: placement.totals + stayed.totals }
      change = :links
    }
  }

  change
}

// With :stay, the search only supplies the pulls and the gap, and the hubs are left at their start.
// With :save, so is each group that wouldn't surely save by moving.
type Motion = move | save | stay

fn placed(linked: Problem, options: Options, motion: Motion) -> Placement fails Unsolved {
  problems.recheck(linked)
  solve(linked, options, outcome => motion is :move or (motion is :save and outcome.surely_saves()))
}

fn with_customers(problem: Problem, customers: [Customer], layout: Layout, ties: Ties) -> Problem {
  links = sharing.links_at(problem, customers, layout, ties)
    else panic("every customer has a choice with a position")
  Problem { ..problem, links }
}

fn has_links(linked: Problem, added: [Link]) -> Bool {
  linked.links.last_items(added.size) == added
}

// Shares the customers out again, for another placing. `max_rounds` caps these calls.
fn starting_at(problem: Problem, customers: [Customer], layout: Layout, ties: Ties) -> Problem {
  linked_at(problem, customers, layout, ties)
}

// Returns the problem of placing the hubs from `layout`, with each customer at its nearest choice.
fn linked_at(problem: Problem, customers: [Customer], layout: Layout, ties: Ties) -> Problem {
  var linked = with_customers(problem, customers, layout, ties)

  // A hub with no position serves nobody, so it stays undetermined and its start isn't used.
  linked.start = layout.map(position => position else List.filled(problem.dimension(), 0.0))
  linked
}

// The sharings that the search has had since its total last fell. Rounding could send it round the
// same ones for ever.
type Visits { least: F64 = F64.infinity(), sharings: Set<List<End>> = Set() }

// Returns false if the problem's sharing was there already.
fn Visits.add(edit self, linked: Problem, total: F64) -> Bool {
  if total < @least { self = Visits { least: total } }
  @sharings.add(linked.links.map(link => link.from))
}
