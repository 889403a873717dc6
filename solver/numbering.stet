// Numbers the hubs from west to east, as far as the caller's links and lists of choices allow.

import math
import ./customers { Customer }
import ./precise
import ./problem { End, Problem, key_of }
import ./sharing { Layout, links_of, position_of, share_out }

// Returns the hub that should get each number, or none if they all keep the ones that they have.
pub fn new_order(problem: Problem, customers: [Customer], layout: Layout) -> List<Int>? {
  unchanged = List.filled_by(layout.size, hub => hub)
  var order = copy unchanged
  order.sort_with((a, b) => comes_before(layout[a], layout[b]))
  if order == unchanged { return none }

  // Links and lists name hubs by number, so the same places in another order may cost more.
  if costs_more(problem, customers, order.map(hub => layout[hub]), layout) {
    return order_among_alike(problem, customers, layout)
  }

  order
}

// Sorts each set of alike hubs among the numbers that it has.
fn order_among_alike(problem: Problem, customers: [Customer], layout: Layout) -> List<Int>? {
  listing = customers.filter(customer => customer.weight > 0.0 and customer.choices is not none)
  roles = List.filled_by(layout.size, hub => role_of(problem, listing, hub))
  var order = List.filled_by(layout.size, hub => hub), is_changed = false
  for b in 0..layout.size {
    for a in 0..b {
      if comes_before(layout[order[b]], layout[order[a]]) and are_alike(roles, a, b) {
        order.swap(a, b)
        is_changed = true
      }
    }
  }

  if is_changed { order } else { none }
}

fn comes_before(position: List<F64>?, other: List<F64>?) -> Bool {
  coordinates = position else return false
  other_coordinates = other else return true
  coordinates < other_coordinates
}

// The costs are set against each other exactly, since an outlier could hide the difference between
// two totals.
fn costs_more(problem: Problem, customers: [Customer], layout: Layout, than: Layout) -> Bool {
  costs = costs_of(problem, customers, layout) else return true
  others = costs_of(problem, customers, than) else panic("the search found that layout")
  terms = costs + others.map(((cost, power)) => (-cost, power))
  top = terms.map(((_, power)) => power).max() else return false
  math.exact_sum(terms.map(((cost, power)) => cost.ldexp(power - top))) > 0.0
}

// Returns what the links and the customers cost, each as a number near 1 and a power of two, so
// that none underflows. It's none if one of them has an end with no position, or too great a
// length.
fn costs_of(problem: Problem, customers: [Customer], layout: Layout) -> List<(F64, Int)>? {
  served_by = share_out(problem, customers, layout)
  for i, customer in customers {
    if customer.weight > 0.0 and served_by[i] is none { return none }
  }

  var costs = List<(F64, Int)>()
  for link in problem.links + links_of(customers, served_by) {
    from = position_of(problem, layout, link.from)
    to = position_of(problem, layout, link.to)
    if link.is_idle() or from == to { continue }
    (length, length_power) = try split_distance(try from, try to)
    (weight, weight_power) = link.weight.frexp()
    costs.push((weight * length, weight_power + length_power))
  }

  costs
}

fn split_distance(from: [F64], to: [F64]) -> (F64, Int)? {
  rough = precise.distance(from, to).value()
  if not rough.is_finite() { return none }

  // A tiny distance only has all its digits in a smaller unit.
  shift = if rough < 1e-280 { 600 } else { 0 }
  (length, power) = precise.distance(from, to, (1.0).ldexp(shift)).value().frexp()
  (length, power - shift)
}

// All that the caller has said about one hub.
data Role {
  // Which of the customers that have a list may use it.
  listers: List<Int>,
  // The key of each of its links' far ends, with that link's weight, sorted.
  tethers: List<(Int, F64)>,
}

fn role_of(problem: Problem, listing: [Customer], hub: Int) -> Role {
  tethers = problem.links.filter_map(link => {
    if link.is_idle() { return none }
    if link.from == :hub(hub) { return (key_of(link.to), link.weight) }
    if link.to == :hub(hub) { (key_of(link.from), link.weight) } else { none }
  })

  listers = List.filled_by(listing.size, i => i).filter(i => listing[i].may_use(hub))
  Role { listers, tethers: tethers.sorted() }
}

// Says whether swapping two hubs leaves the problem as it is. A link between them is no obstacle.
fn are_alike(roles: [Role], a: Int, b: Int) -> Bool {
  roles[a].listers == roles[b].listers
    and roles[a].tethers.filter(tether => tether.0 != key_of(:hub(b)))
      == roles[b].tethers.filter(tether => tether.0 != key_of(:hub(a)))
}
