// Looks for a way out of a layout in which each hub is already at its best for its own customers.

import ./chains { Chains, Risk }
import ./customers { Customer }
import ./groups
import ./precise { Cost }
import ./problem { End, Link, Problem, makes_sense, recheck }
import ./sharing { Layout, links_of, position_of, share_out }
import ./survey { Survey }

// Puts a hub on one of the problem's points, or swaps the positions of two hubs.
type Move = put(Size, Int) | swap(Size, Size)

// A smaller share of the total than this could be rounding, which would never end the search.
const least_share = 4e-15

// A quick look skips the rare moves that only pay by emptying a chain of hubs.
pub type Effort = quick | thorough

// Returns the layout after a move that saves more than the tolerance's share of the total, if there
// is one. The survey only proposes a move, and the totals decide.
pub fn improved(
  problem: Problem,
  customers: [Customer],
  layout: Layout,
  tolerance: F64,
  effort: Effort = :thorough,
) -> Layout? {
  total = total_of(problem, customers, layout)
  if total >= tiny_total {
    return improved_on(total, problem, customers, layout, tolerance, effort)
  }

  // Savings this small would lose their digits, so they're worked out in a smaller unit of weight.
  links = problem.links.map(link => Link { ..link, weight: magnified(link.weight) })
  heavy_problem = Problem { ..problem, links }
  heavy_customers =
    customers.map(customer => Customer { ..customer, weight: magnified(customer.weight) })
  heavy_total = total_of(heavy_problem, heavy_customers, layout)
  improved_on(heavy_total, heavy_problem, heavy_customers, layout, tolerance, effort)
}

const tiny_total = (1.0).ldexp(-800)

// A weight that overflows here has no length, and even the largest F64 makes any length cost more
// than the whole total.
fn magnified(weight: F64) -> F64 { min(weight.ldexp(600), F64.max_value()) }

fn improved_on(
  total: F64,
  problem: Problem,
  customers: [Customer],
  layout: Layout,
  tolerance: F64,
  effort: Effort,
) -> Layout? {
  recheck(problem)
  goal = total - max(tolerance, least_share) * total
  survey = Survey.new(problem, customers, layout)
  if most_promising(survey, problem, customers, layout) is some(move) {
    moved = made(move, survey, problem, layout)
    if total_of(problem, customers, moved) < goal { return moved }
  }

  if effort is :quick { return none }
  by_emptying_a_chain(survey, problem, customers, layout, total, goal)
}

fn most_promising(
  survey: Survey,
  problem: Problem,
  customers: [Customer],
  layout: Layout,
) -> Move? {
  var best: Move? = none, most = 0.0
  for customer in customers {
    for hub, saving in survey.savings_at(problem.points[customer.point]) {
      if saving > most { (best, most) = (:put(hub, customer.point), saving) }
    }
  }

  for a, position in layout {
    site_a = position else continue
    for b in 0..a {
      site_b = layout[b] else continue
      saving = survey.saving_in_swap(a, b, site_b) + survey.saving_in_swap(b, a, site_a)
      if saving > most { (best, most) = (:swap(a, b), saving) }
    }
  }

  best
}

// A chain that only its customers anchor becomes undetermined once they've all left, and its links
// then cost nothing. The survey doesn't see that, so this tries each move that may pay if it does.
fn by_emptying_a_chain(
  survey: Survey,
  problem: Problem,
  customers: [Customer],
  layout: Layout,
  total: F64,
  goal: F64,
) -> Layout? {
  proved require makes_sense(problem)

  chains = try Chains.of(problem, customers, layout)

  // Asking for only half of the saving leaves room for rounding in the survey.
  var hopes = hopeful_moves(survey, chains, problem, customers, layout, (total - goal) / 2.0)
  hopes.sort_by(hope => hope.hub)
  for hope in hopes {
    moved = made(hope.move, survey, problem, layout)
    if chains.is_any_emptied(hope.risk, hope.sites, customers, moved)
        and total_of(problem, customers, moved) < goal {
      return moved
    }
  }

  none
}

// A move of `hub` that brings hubs to `sites`.
data Hope { move: Move, hub: Size, sites: List<End>, risk: Risk }

// Returns the moves that may save more than `enough` if they empty the chains that they put at
// risk.
fn hopeful_moves(
  survey: Survey,
  chains: Chains,
  problem: Problem,
  customers: [Customer],
  layout: Layout,
  enough: F64,
) -> List<Hope> {
  var hopes = List<Hope>()
  for customer in customers {
    sites = [End.point(customer.point)]
    var savings = List<F64>()
    for hub in 0..problem.hub_count {
      risk = chains.risk([hub], sites)
      if risk.cost == 0.0 { continue }
      if savings.is_empty() { savings = survey.savings_at(problem.points[customer.point]) }
      if chains.at_best(risk, hub, savings[hub]) + risk.cost <= enough { continue }
      hopes.push(Hope { move: :put(hub, customer.point), hub, sites, risk })
    }
  }

  // A chain with no length has no cost to lose, but in a swap the other hub may still gain.
  for a, position in layout {
    site_a = position else continue
    for b in 0..a {
      site_b = layout[b] else continue
      sites = [End.hub(a), End.hub(b)]
      risk = chains.risk([a, b], sites)
      if risk.is_empty() { continue }
      saving = chains.at_best(risk, a, survey.saving_in_swap(a, b, site_b))
        + chains.at_best(risk, b, survey.saving_in_swap(b, a, site_a))
      if saving + risk.cost <= enough { continue }
      hopes.push(Hope { move: :swap(a, b), hub: a, sites, risk })
    }
  }

  hopes
}

// Returns the layout after the move.
fn made(move: Move, survey: Survey, problem: Problem, take layout: Layout) -> Layout {
  match move {
    :put(moving, point) => for hub, leader in survey.leaders {
      if leader == survey.leaders[moving] { layout[hub] = problem.points[point] }
    }
    :swap(a, b) => layout.swap(a, b)
  }

  layout
}

// Returns the total with each customer at its nearest choice. It isn't finite if it's too large.
fn total_of(problem: Problem, customers: [Customer], layout: Layout) -> F64 {
  links = problem.links + links_of(customers, share_out(problem, customers, layout))
  linked = Problem { ..problem, links }
  recheck(linked)
  is_anchored = groups.anchored_hubs(linked)
  var total = Cost.new()
  for link in links {
    if link.weight == 0.0 or (link.from is :hub(hub) and not is_anchored[hub]) { continue }
    from = position_of(problem, layout, link.from) else panic("an anchored hub has a position")
    to = position_of(problem, layout, link.to) else panic("an anchored hub has a position")
    total = total.plus_link(link.weight, from, to)
  }

  total.value()
}
