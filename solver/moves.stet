// Looks for a way out of a layout in which each hub is already at its best for its own customers.

import ./chains { Chains, Risk }
import ./demand { Customer }
import ./groups
import ./precise { Cost, least_saving }
import ./problem { End, Link, Problem, recheck }
import ./scaling { magnified_weight, tiny_cost }
import ./sharing { Layout, links_at, position_of }
import ./survey { Relay, Survey }

type Move =
  // A hub goes onto one of the problem's points.
  | put(Size, Int)
  // Two hubs swap places.
  | swap(Size, Size)
  // An undetermined hub takes the place of a second hub, which goes onto a point.
  | relay(Size, Size, Int)

// Returns the layout after a move of any kind that saves more than the tolerance's share of the
// total, if there is one.
pub fn improved(
  problem: Problem,
  customers: [Customer],
  layout: Layout,
  tolerance: F64,
) -> Layout? {
  by_put_or_swap(problem, customers, layout, tolerance)
    else by_relay(problem, customers, layout, tolerance)
}

// A quick look skips the rare moves that only pay by emptying a chain of hubs.
pub type Effort = quick | thorough

// Does what `improved` does, with only puts and swaps.
pub fn by_put_or_swap(
  problem: Problem,
  customers: [Customer],
  layout: Layout,
  tolerance: F64,
  effort: Effort = :thorough,
) -> Layout? {
  with_look(problem, customers, layout, tolerance, look => look.by_put_or_swap(effort))
}

// Does what `improved` does, with only relays.
pub fn by_relay(
  problem: Problem,
  customers: [Customer],
  layout: Layout,
  tolerance: F64,
) -> Layout? {
  if layout.all(position => position is not none) { return none }
  with_look(problem, customers, layout, tolerance, look => look.by_relay())
}

fn with_look(
  problem: Problem,
  customers: [Customer],
  layout: Layout,
  tolerance: F64,
  find: fn(Look) -> Layout?,
) -> Layout? {
  total = total_of(problem, customers, layout)
  if total >= tiny_cost {
    return find(Look.new(problem, customers, layout, total, tolerance))
  }

  // Savings this small would lose their digits, so they're worked out in a smaller unit of weight.
  links = problem.links.map(link => Link { ..link, weight: magnified_weight(link.weight) })
  heavy_problem = Problem { ..problem, links }
  heavy_customers =
    customers.map(customer => Customer { ..customer, weight: magnified_weight(customer.weight) })
  heavy_total = total_of(heavy_problem, heavy_customers, layout)
  if heavy_total == 0.0 { return none }
  find(Look.new(heavy_problem, heavy_customers, layout, heavy_total, tolerance))
}

// One look for a move that takes the total under `goal`. The survey only proposes a move, and the
// totals decide.
type Look {
  problem: read Problem,
  customers: [Customer],
  layout: read Layout,
  survey: Survey,
  goal: F64,
  // Half of the saving that's needed, which leaves room for rounding in the survey.
  enough: F64,
}

fn Look.new(
  problem: Problem,
  customers: [Customer],
  layout: Layout,
  total: F64,
  tolerance: F64,
) -> Look {
  recheck(problem)
  goal = total - max(tolerance, least_saving) * total
  survey = Survey.new(problem, customers, layout)
  Look { problem, customers, layout, survey, goal, enough: (total - goal) / 2.0 }
}

fn Look.by_put_or_swap(self, effort: Effort) -> Layout? {
  if @best_put_or_swap() is some(move) and @tried(move) is some(moved) { return moved }
  if effort is :quick { return none }
  chains = try @chains()
  @first_to_pay(chains, @hopeful_puts_and_swaps(chains))
}

fn Look.by_relay(self) -> Layout? {
  relays = @survey.relays(@layout)
  if relays.all(list => list.is_empty()) { return none }
  if @best_relay(relays) is some(move) and @tried(move) is some(moved) { return moved }
  chains = try @chains()
  @first_to_pay(chains, @hopeful_relays(chains, relays))
}

fn Look.chains(self) -> Chains? {
  recheck(@problem)
  Chains.of(@problem, @customers, @layout, @survey)
}

// Returns the layout after the move, if that meets the goal.
fn Look.tried(self, move: Move) -> Layout? {
  moved = @made(move)
  if total_of(@problem, @customers, moved) < @goal { moved } else { none }
}

fn Look.best_put_or_swap(self) -> Move? {
  var best: Move? = none, most = 0.0
  for customer in @customers {
    for hub, saving in @survey.savings_at(@problem.points[customer.point]) {
      if saving > most { (best, most) = (:put(hub, customer.point), saving) }
    }
  }

  for a, position in @layout {
    site_a = position else continue
    for b in 0..a {
      site_b = @layout[b] else continue
      saving = @survey.saving_in_swap(a, b, site_b) + @survey.saving_in_swap(b, a, site_a)
      if saving > most { (best, most) = (:swap(a, b), saving) }
    }
  }

  best
}

fn Look.best_relay(self, relays: [List<Relay>]) -> Move? {
  var best: Move? = none, most = @enough
  for customer in @customers {
    site = @problem.points[customer.point]
    for hub, gain in @survey.savings_at(site, :left_out) {
      for relay in relays[hub] {
        if not gain + relay.gain > most { break }
        saving = gain + relay.gain - @survey.loss_in(relay, site)
        if saving > most {
          (best, most) = (:relay(relay.undetermined, hub, customer.point), saving)
        }
      }
    }
  }

  best
}

// A chain that only its customers anchor becomes undetermined once they've all left, and its links
// then cost nothing. The survey doesn't see that. So a hope is a move of `hub`, which brings hubs
// to `sites`, and may save enough if it empties the chains that it puts at risk.
data Hope { move: Move, hub: Size, sites: List<End>, risk: Risk }

fn Look.first_to_pay(self, chains: Chains, take hopes: List<Hope>) -> Layout? {
  hopes.sort_by(hope => hope.hub)
  for hope in hopes {
    if not chains.is_any_emptied(hope.risk, hope.sites, @made(hope.move)) { continue }
    if @tried(hope.move) is some(moved) { return moved }
  }

  none
}

fn Look.hopeful_puts_and_swaps(self, chains: Chains) -> List<Hope> {
  var hopes = List<Hope>()
  for customer in @customers {
    sites = [End.point(customer.point)]
    var savings = List<F64>()
    for hub in 0..@layout.size {
      risk = chains.risk([hub], sites)
      if risk.cost == 0.0 { continue }
      if savings.is_empty() {
        savings = @survey.savings_at(@problem.points[customer.point])
      }

      if chains.at_best(risk, hub, savings[hub]) + risk.cost <= @enough { continue }
      hopes.push(Hope { move: :put(hub, customer.point), hub, sites, risk })
    }
  }

  // A chain with no length has no cost to lose, but in a swap the other hub may still gain.
  for a, position in @layout {
    site_a = position else continue
    for b in 0..a {
      site_b = @layout[b] else continue
      sites = [End.hub(a), End.hub(b)]
      risk = chains.risk([a, b], sites)
      if risk.is_empty() { continue }
      saving = chains.at_best(risk, a, @survey.saving_in_swap(a, b, site_b))
        + chains.at_best(risk, b, @survey.saving_in_swap(b, a, site_a))
      if saving + risk.cost <= @enough { continue }
      hopes.push(Hope { move: :swap(a, b), hub: a, sites, risk })
    }
  }

  hopes
}

fn Look.hopeful_relays(self, chains: Chains, relays: [List<Relay>]) -> List<Hope> {
  var hopes = List<Hope>()
  for customer in @customers {
    site = @problem.points[customer.point]
    for hub, gain in @survey.savings_at(site, :left_out) {
      if relays[hub].is_empty() { continue }
      sites = [End.point(customer.point), End.hub(hub)]
      risk = chains.risk([hub], sites)
      if risk.is_empty() { continue }
      saving = chains.at_best(risk, hub, gain) + risk.cost
      for relay in relays[hub] {
        if saving + relay.gain <= @enough { break }
        if saving + relay.gain - @survey.loss_in(relay, site) <= @enough { continue }
        hopes.push(Hope { move: :relay(relay.undetermined, hub, customer.point), hub, sites, risk })
      }
    }
  }

  hopes
}

// Returns the layout after the move.
fn Look.made(self, move: Move) -> Layout {
  var layout = copy @layout
  match move {
    :put(hub, point) => @put(edit layout, hub, @problem.points[point])
    :swap(a, b) => layout.swap(a, b)
    :relay(undetermined, hub, point) => {
      @put(edit layout, undetermined, @layout[hub] else panic("it has a place to leave"))
      @put(edit layout, hub, @problem.points[point])
    }
  }

  layout
}

fn Look.put(self, edit layout: Layout, moving: Size, site: List<F64>) {
  for hub, leader in @survey.leaders {
    if leader == @survey.leaders[moving] { layout[hub] = site }
  }
}

// Returns the total with each customer at its nearest choice. It isn't finite if it's too large.
fn total_of(problem: Problem, customers: [Customer], layout: Layout) -> F64 {
  links = links_at(problem, customers, layout) else panic("no move takes a position away")
  linked = Problem { ..problem, links }
  recheck(linked)
  is_anchored = groups.anchored_hubs(linked)
  var total = Cost.new()
  for link in links {
    if link.weight == 0.0 or (link.from is :hub(hub) and not is_anchored[hub]) { continue }
    from = position_of(problem, layout, link.from) else panic("an anchored hub has a position")
    to = position_of(problem, layout, link.to) else panic("an anchored hub has a position")
    total = total.plus_link(link.weight, from, to)
  }

  total.value()
}
