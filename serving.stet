// Places the hubs and shares out the customers together, by doing each in turn. circles.stet says
// why that ends.

part of hubs

import ./solver/matching
import ./solver/moves { Effort }
import ./solver/numbering
import ./solver/seeding
import ./solver/sharing { Layout, Ties, links_at, links_of, share_out }

// What the caller asked for.
type Job { problem: read Problem, customers: [Customer], options: Options }

// One placing of the hubs, and the customers' nearest choices after it.
data Turn {
  // The problem that was placed, which has a link for each customer.
  linked: Problem,
  placement: Placement,
  served_by: List<End?>,
  ties: Ties,
  // Whether the hubs were held where they were, though these links may have a better layout.
  is_held: Bool,
}

// What follows a turn. The last two end the search.
type Step = place_again | move(Layout) | done | move_left

data Ending { service: Service, is_move_left: Bool }

fn alternate(problem: Problem, customers: [Customer], options: Options) -> Ending
    fails Invalid | Unsolved {
  claim (fails Invalid) == not can_be_served(problem, customers, options)
  claim if fails Invalid(reason) {
    is_true_reason(problem, options, reason) or demand.has_fault(problem, customers, reason)
  }

  claim if succeeds { is_true_service(problem, customers, result.service) }
  claim if succeeds {
    begins_at_start(problem, customers, result.service.placement)
  }

  claim if succeeds { is_numbered(problem, customers, result.service.placement) }

  claim never fails Unsolved.gap_too_wide
  claim never fails Unsolved.move_left
  claim if succeeds {
    positions = result.service.placement.positions
    result.is_move_left == finds_move(problem, customers, positions, options)
  }

  claim if succeeds and result.is_move_left { options.max_rounds is not none }
  claim if problem.start is not none { numbering.new_order never called }
  claim before solve(_, given, _) { identical(given, options) }
  claim if options.max_rounds is some(limit) {
    Job.share_again.calls.size <= if problem.start is none { max(limit, 1) } else { limit }
  }

  check(problem, options)
  demand.check(problem, customers)

  job = Job { problem, customers, options }
  var linked = job.first_linked(), circles = Circles {}, totals = List<F64>(), resharings = 0
  loop {
    invariant extends(linked, problem, customers.size)
    invariant Job.share_again.calls.size == resharings and (resharings == 0) == totals.is_empty()
    invariant if options.max_rounds is some(limit) {
      resharings <= if problem.start is none { max(limit, 1) } else { limit }
    }

    invariant if resharings == 0 { is_first_sharing(linked, problem, customers) }
    invariant if resharings > 0 {
      linked.start is not none and is_first_total(totals[0], problem, customers)
    }

    is_at_limit = options.max_rounds is some(limit) and resharings >= limit
    var turn = job.place_and_share(linked, is_at_limit, edit circles)

    // The search goes on while customers change hubs, and then while a move saves something.
    step: Step = if not job.is_settled(turn) {
      is_time_to_look = (resharings + 1) % turns_between_looks == 0
      if is_time_to_look { job.put_or_swap(turn, :quick) } else { :place_again }
    } else if not is_at_limit and job.put_or_swap(turn, :thorough) is :move(moved) {
      :move(moved)
    } else {
      job.try_to_finish(edit turn, is_at_limit, edit circles)
    }

    totals += turn.placement.totals
    layout = match step {
      :place_again => turn.placement.positions
      :move(moved) => {
        circles.note_move(turn)
        moved
      }
      :done | :move_left => return Ending {
        service: job.service_of(turn, totals),
        is_move_left: step is :move_left,
      }
    }

    linked = job.share_again(layout, circles.ties)
    resharings += 1
  }
}

// Hubs can take hundreds of turns to creep to where one move would put them, so the search doesn't
// always wait for them to settle. Looking for a move takes about as long as this many turns.
const turns_between_looks = 5

// Places the hubs for the customers that they have, and then finds each customer's nearest choice.
fn Job.place_and_share(self, take linked: Problem, is_at_limit: Bool, edit circles: Circles) -> Turn
    fails Unsolved {
  proved require extends(linked, @problem, @customers.size)
  claim if succeeds {
    identical(result.linked, old linked) and @is_true_turn(result)
  }

  claim if succeeds and is_first_sharing(old linked, @problem, @customers) {
    is_first_total(result.placement.totals[0], @problem, @customers)
  }

  claim if succeeds and is_at_limit and (old linked).start is not none { @is_settled(result) }
  claim if fails { fails Unsolved.too_large }
  claim before solve(_, given, _) { identical(given, @options) }

  problems.recheck(linked)
  placement = solve(linked, @options, outcome => circles.allows(outcome))
  served_by = share_out(@problem, @customers, placement.positions, circles.ties)
  var turn = Turn { linked, placement, served_by, ties: circles.ties, is_held: false }
  is_repeat = circles.repeats_placing(turn)

  // If the customers can't follow the hubs any more, the hubs stay where they're the nearest.
  // Without a start, the first sharing is only a guess, and there's nowhere for them to stay.
  if (is_at_limit or is_repeat) and turn.linked.start is not none and not @is_settled(turn) {
    turn.placement = held(turn.linked, @options)
    turn.is_held = true
    @settle(edit turn)
  }

  prove if is_first_sharing(turn.linked, @problem, @customers) {
    is_first_total(turn.placement.totals[0], @problem, @customers)
  } by {
    starts_truly(@problem, @customers, turn.linked, turn.placement)
  }

  turn
}

// Says whether each customer's nearest choice is what the hubs were placed for.
fn Job.is_settled(self, turn: Turn) -> Bool {
  turn.linked.links.last_items(@customers.size) == links_of(@customers, turn.served_by)
}

fn Job.put_or_swap(self, turn: Turn, effort: Effort) -> Step {
  layout = turn.placement.positions
  moved = moves.by_put_or_swap(@problem, @customers, layout, @options.tolerance, effort)
    else return :place_again
  :move(moved)
}

// Numbers the hubs of a settled turn, and stops unless that leaves more to do.
fn Job.try_to_finish(self, edit turn: Turn, is_at_limit: Bool, edit circles: Circles) -> Step
    fails Unsolved {
  proved require @is_true_turn(turn) and @is_settled(turn)

  // The search has looked for a put or a swap, unless it's at its limit.
  proved require is_at_limit or @put_or_swap(turn, :thorough) is :place_again
  claim if succeeds { @is_true_turn(turn) and @is_settled(turn) }
  claim if succeeds { is_numbered(@problem, @customers, turn.placement) }
  claim if succeeds {
    identical(turn.placement.totals[0], (old turn).placement.totals[0])
  }

  claim if succeeds and result is :done | :move_left {
    (result is :move_left) == finds_move(@problem, @customers, turn.placement.positions, @options)
  }

  claim if succeeds {
    if is_at_limit { result is :done | :move_left } else { result is not :move_left }
  }

  claim if fails { fails Unsolved.too_large }
  claim before solve(_, given, _) { identical(given, @options) }
  claim if @problem.start is not none { numbering.new_order never called }

  change = @renumber(edit turn)
  layout = turn.placement.positions
  if is_at_limit {
    is_move_left = moves.improved(@problem, @customers, layout, @options.tolerance) is not none
    return if is_move_left { :move_left } else { :done }
  }

  // New links need a new placing. Relays can wait, since that may leave no need for one.
  if change is :links and not circles.repeats_numbering(turn) {
    return @put_or_swap(turn, :thorough)
  }

  // New numbers may open any move. Under the same ones, only relays haven't been tried.
  found = if change is :nothing {
    moves.by_relay(@problem, @customers, layout, @options.tolerance)
  } else {
    moves.improved(@problem, @customers, layout, @options.tolerance)
  }

  if found is some(moved) { return :move(moved) }
  if not (turn.is_held and has_misplaced_lone_hub(turn, @options)) { return :done }
  circles.go_on_exactly()
  :place_again
}

// What numbering the hubs has changed. The links change if a customer that's equally near two hubs
// now goes to the other, or if the caller's own links now join other places.
type Change = nothing | numbers | links

// Numbers the hubs by position, if there are customers and no start. No hub moves.
fn Job.renumber(self, edit turn: Turn) -> Change fails Unsolved {
  proved require @is_true_turn(turn) and @is_settled(turn)
  claim if succeeds { @is_true_turn(turn) and @is_settled(turn) }
  claim if succeeds { is_numbered(@problem, @customers, turn.placement) }
  claim if @problem.start is not none {
    succeeds and result is :nothing and numbering.new_order never called
  }

  claim if succeeds {
    identical(turn.placement.totals[0], (old turn).placement.totals[0])
  }

  claim if succeeds and result is :nothing { identical(turn, old turn) }
  claim never fails Unsolved.gap_too_wide
  claim never fails Unsolved.move_left
  claim before solve(_, given, _) { identical(given, @options) }

  if @problem.start is not none or @customers.is_empty() { return :nothing }

  // This only goes round again if a hub has lost its last customer, and so has to come last.
  var change: Change = :nothing
  while numbering.new_order(@problem, @customers, turn.placement.positions, turn.ties)
      is some(order) {
    invariant extends(turn.linked, @problem, @customers.size)
    invariant is_placement_of(turn.linked, turn.placement)
    invariant if change is :nothing { identical(turn, old turn) }

    positions = order.map(hub => turn.placement.positions[hub])
    before = replace(edit turn.linked, @linked_from(positions, turn.ties))
    problems.recheck(turn.linked)
    if matching.sources_of(turn.linked, before, order) is some(sources) {
      pulls = sources.map(source => {
        // Unlike -x, this leaves a 0 without a sign.
        turn.placement.pulls[source.link].map(x => if source.is_reversed { 0.0 - x } else { x })
      })

      spec renaming = matching.Renaming { before, after: turn.linked, order, sources }
      proof matching.placement_carries_over(
        renaming, turn.placement.total, turn.placement.positions, positions,
      )
      turn.placement = Placement { ..turn.placement, positions, pulls }
      if change is :nothing { change = :numbers }
    } else {
      stayed = held(turn.linked, @options)
      turn.placement = Placement { ..stayed, totals: turn.placement.totals + stayed.totals }
      turn.is_held = true
      change = :links
    }
  }

  if change is not :nothing { @settle(edit turn) }
  change
}

// Leaves the hubs at their start. The search only supplies the pulls and the gap.
fn held(linked: Problem, options: Options) -> Placement fails Unsolved {
  proved require problems.makes_sense(linked)

  solve(linked, options, _ => false)
}

// Finds the nearest choices when the hubs are still in the layout that the turn's links were made
// for.
fn Job.settle(self, edit turn: Turn) {
  turn.served_by = share_out(@problem, @customers, turn.placement.positions, turn.ties)
  if not @is_settled(turn) { panic("the customers were shared out for this layout") }
}

// `totals` has those of every turn so far.
fn Job.service_of(self, turn: Turn, totals: [F64]) -> Service {
  proved require @is_true_turn(turn) and @is_settled(turn)
  proved require totals.size > 0 and is_first_total(totals[0], @problem, @customers)
  proved require identical(totals.last(), some(turn.placement.total))
  claim is_true_service(@problem, @customers, result)
  claim begins_at_start(@problem, @customers, result.placement)
  claim identical(result.placement.positions, turn.placement.positions)

  placement = Placement { ..turn.placement, totals: history.falling(totals, @problem.hub_count) }
  Service { served_by: turn.served_by, placement }
}

// Shares the customers out for the caller's start, or else for a guess.
fn Job.first_linked(self) -> Problem {
  proved require demand.make_sense(@problem, @customers)
  claim extends(result, @problem, @customers.size)
    and is_first_sharing(result, @problem, @customers)

  layout: Layout = match @problem.start {
    some(start) => start.map(position => some(position))
    none => seeding.spread(@problem, @customers)
  }

  @with_customers(layout, :rounded)
}

// Shares the customers out again, for another placing. `max_rounds` caps these calls.
fn Job.share_again(self, layout: Layout, ties: Ties) -> Problem { @linked_from(layout, ties) }

// Returns the problem of placing the hubs from `layout`, with each customer at its nearest choice.
fn Job.linked_from(self, layout: Layout, ties: Ties) -> Problem {
  var linked = @with_customers(layout, ties)

  // A hub with no position serves nobody, so it stays undetermined and its start isn't used.
  linked.start = layout.map(position => position else List.filled(@problem.dimension(), 0.0))
  linked
}

fn Job.with_customers(self, layout: Layout, ties: Ties) -> Problem {
  claim extends(result, @problem, @customers.size)

  links = links_at(@problem, @customers, layout, ties)
    else panic("each customer that has a weight has a choice with a position")
  Problem { ..@problem, links }
}
