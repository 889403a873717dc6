// Places the hubs and shares out the customers together, by doing each in turn.

part of hubs

import ./solver/moves
import ./solver/seeding
import ./solver/sharing { Layout, links_of, share_out }

pub data Service {
  // What serves each customer. It's none only for one of weight 0 whose choices are all
  // undetermined.
  served_by: List<End?>,
  // This is for the problem with a link added for each customer, in order after its own, from what
  // serves it to its point. Another sharing of the customers may cost less than `total - gap`.
  placement: Placement,
}

// Serves each customer from its nearest choice, with the hubs placed so that no move of one saves
// more than the tolerance. Fails with :gap_too_wide if the gap isn't within the tolerance, or else
// with :move_left if max_rounds ended the search before such a move.
pub fn serve(problem: Problem, customers: [Customer], options: Options = Options {}) -> Service
    fails Invalid | Unsolved {
  ending = alternate(problem, customers, options)
  placement = ending.service.placement
  if not placement.gap <= options.tolerance * placement.total { fail Unsolved.gap_too_wide }
  if ending.is_move_left { fail Unsolved.move_left }
  take ending.service
}

// Does the same search as `serve`, but returns what it found. Customers are still at their nearest
// choices, and the gap is still true.
pub fn serve_best_effort(
  problem: Problem,
  customers: [Customer],
  options: Options = Options {},
) -> Service fails Invalid | Unsolved {
  alternate(problem, customers, options).service
}

// Hubs can take hundreds of rounds to creep to where one move would put them, so the search doesn't
// always wait for them to settle. Looking for a move takes about as long as this many rounds.
const rounds_between_looks = 5

data Ending { service: Service, is_move_left: Bool }

fn alternate(problem: Problem, customers: [Customer], options: Options) -> Ending
    fails Invalid | Unsolved {
  problems.check(problem)
  if not 0.0 <= options.tolerance <= 1.0 { fail Invalid.tolerance }
  clients.check(problem, customers)

  first_layout: Layout = match problem.start {
    some(start) => start.map(position => some(position))
    none => seeding.spread(problem, customers)
  }

  var linked = with_links(problem, links_of(customers, share_out(problem, customers, first_layout)))
  var totals = List<F64>(), visits = Visits {}, resharings = 0
  loop {
    var placement = place_best_effort(linked, options)
    var served_by = share_out(problem, customers, placement.positions)
    is_at_limit = options.max_rounds is some(limit) and resharings >= limit
    is_repeat = not visits.add(linked, placement.total)

    // If the customers can't follow the hubs any more, the hubs stay where they're the nearest.
    // Without a start, the first sharing is only a guess, and there's nowhere for them to stay.
    is_final = (is_at_limit or is_repeat) and linked.start is not none
    if is_final and not has_links(linked, links_of(customers, served_by)) {
      placement = solve(linked, options, :stay)
      served_by = share_out(problem, customers, placement.positions)
    }

    var next = placement.positions
    if has_links(linked, links_of(customers, served_by)) {
      moved = moves.improved(problem, customers, placement.positions, options.tolerance)
      next = (if is_at_limit { none } else { moved }) else {
        placement.totals = falling(totals + placement.totals, problem.hub_count)
        return Ending { service: Service { served_by, placement }, is_move_left: moved is not none }
      }
    } else if is_final {
      panic("the customers were shared out for the layout that the hubs stayed in")
    } else if (resharings + 1) % rounds_between_looks == 0 {
      next = moves.improved(problem, customers, next, options.tolerance, :quick) else next
    }

    totals += placement.totals
    linked = starting_at(problem, customers, next)
    resharings += 1
  }
}

fn with_links(problem: Problem, added: [Link]) -> Problem {
  Problem { ..problem, links: problem.links + added }
}

fn has_links(linked: Problem, added: [Link]) -> Bool {
  linked.links.last_items(added.size) == added
}

// Returns the problem of placing the hubs from `layout`, with each customer at its nearest choice.
fn starting_at(problem: Problem, customers: [Customer], layout: Layout) -> Problem {
  var linked = with_links(problem, links_of(customers, share_out(problem, customers, layout)))

  // A hub with no position serves nobody, so it stays undetermined and its start isn't used.
  linked.start = layout.map(position => position else List.filled(problem.dimension(), 0.0))
  linked
}

// The sharings that the search has had since its total last fell. Rounding could send it round the
// same ones for ever.
type Visits { least: F64 = F64.infinity(), sharings: Set<List<End>> = Set() }

// Returns false if the problem's sharing was there already.
fn Visits.add(edit self, linked: Problem, total: F64) -> Bool {
  if total < @least { self = Visits { least: total } }
  @sharings.add(linked.links.map(link => link.from))
}

// Each group's total is rounded by itself, so a customer that changes groups and saves next to
// nothing can raise their sum in its last digits. This leaves such steps out. If the whole search
// saved no more than that, the first total is rounded up to the last.
fn falling(totals: [F64], hub_count: Size) -> List<F64> {
  (first, last) = (totals[0], totals[totals.size - 1])
  var kept: List<F64> = [if last <= first { first } else { last }]
  if not last <= most_by_rounding(first, hub_count) { panic("the search raised the total") }
  for step in 1..totals.size {
    total = totals[step]
    if not total <= most_by_rounding(totals[step - 1], hub_count) {
      panic("a step raised the total")
    }

    if last <= total <= kept[kept.size - 1] { kept.push(total) }
  }

  kept
}

fn most_by_rounding(total: F64, hub_count: Size) -> F64 {
  total * (1.0 + 1e-14) + 1e-323 * F64(hub_count + 1)
}
