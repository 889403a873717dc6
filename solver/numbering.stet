// Numbers the hubs from west to east, as far as the caller's links and lists of choices allow.

import math
import ./demand { Customer }
import ./orders
import ./precise
import ./problem { End, Problem, key_of }
import ./sharing { Layout, Ties, links_at, position_of }

// Returns the hub that should get each number, or none if they all keep the ones that they have.
pub fn new_order(
  problem: Problem,
  customers: [Customer],
  layout: Layout,
  ties: Ties = :rounded,
) -> List<Int>? {
  claim if result is some(order) { orders.is_order(order, layout.size) }
  claim if result is none { has_free_hubs_in_order(problem, customers, layout) }

  unchanged = List.filled_by(layout.size, hub => hub)
  var order = copy unchanged
  order.sort_with((a, b) => comes_before(layout[a], layout[b]))

  // Links and lists name hubs by number, so the same places in another order may cost more.
  sorted = order.map(hub => layout[hub])
  if order != unchanged and not costs_more(problem, customers, sorted, layout, ties) {
    return order
  }

  order_among_alike(problem, customers, layout)
}

// Sorts each set of alike hubs among the numbers that it has.
fn order_among_alike(problem: Problem, customers: [Customer], layout: Layout) -> List<Int>? {
  claim if result is some(order) { orders.is_order(order, layout.size) }
  claim if result is none { has_free_hubs_in_order(problem, customers, layout) }

  // Working out the roles takes long if there are many lists.
  if is_in_order(layout) { return none }

  listing = customers.filter(customer => customer.weight > 0.0 and customer.choices is not none)
  roles = List.filled_by(layout.size, hub => role_of(problem, listing, hub))
  var order = List.filled_by(layout.size, hub => hub), is_changed = false
  spec unchanged = order
  prove every b in 0..layout.size {
    every a in 0..b {
      if are_free(problem, customers, a, b) { listers_of(listing, a) == listers_of(listing, b) }
    }
  } by {
    same_listers(listing, a, b)
  }

  for b in 0..layout.size {
    invariant is_permutation(order, unchanged) and order.size == layout.size

    // Until something is swapped, each pair that has been looked at is in order.
    invariant is_changed
      or (order == unchanged and every done in 0..b {
        every a in 0..done { is_pair_in_order(problem, customers, layout, a, done) }
      })

    for a in 0..b {
      invariant is_permutation(order, unchanged) and order.size == layout.size
      invariant is_changed
        or (order == unchanged and every done in 0..b {
          every other in 0..done { is_pair_in_order(problem, customers, layout, other, done) }
        })

      invariant is_changed
        or every done in 0..a { is_pair_in_order(problem, customers, layout, done, b) }

      if comes_before(layout[order[b]], layout[order[a]]) and are_alike(roles, a, b) {
        order.swap(a, b)
        is_changed = true
      }
    }
  }

  if is_changed { order } else { none }
}

fn is_in_order(layout: Layout) -> Bool {
  for b, position in layout {
    if layout[..b].any(earlier => comes_before(position, earlier)) { return false }
  }

  true
}

fn comes_before(position: List<F64>?, other: List<F64>?) -> Bool {
  claim result == is_west_of(position, other)

  coordinates = position else return false
  other_coordinates = other else return true
  coordinates < other_coordinates
}

// The costs are set against each other exactly, since an outlier could hide the difference between
// two totals. But each is rounded, so where ties have to be exact, only a clear saving will do.
fn costs_more(
  problem: Problem,
  customers: [Customer],
  layout: Layout,
  than: Layout,
  ties: Ties,
) -> Bool {
  costs = costs_of(problem, customers, layout) else return true
  others = costs_of(problem, customers, than) else panic("the search found that layout")
  share = if ties is :exact { 1.0 - precise.least_saving } else { 1.0 }
  terms = costs + others.map(((cost, power)) => (-share * cost, power))
  top = terms.map(((_, power)) => power).max() else return false
  math.exact_sum(terms.map(((cost, power)) => cost.ldexp(power - top))) > 0.0
}

// Returns what the links and the customers cost, each as a number near 1 and a power of two, so
// that none underflows. It's none if one of them has an end with no position, or too great a
// length.
fn costs_of(problem: Problem, customers: [Customer], layout: Layout) -> List<(F64, Int)>? {
  links = try links_at(problem, customers, layout)
  var costs = List<(F64, Int)>()
  for link in links {
    from = position_of(problem, layout, link.from)
    to = position_of(problem, layout, link.to)
    if link.is_idle() or from == to { continue }
    (unit_power, scaled) = precise.scaled_distance(try from, try to)
    if unit_power > 0 { return none }
    (length, length_power) = scaled.frexp()
    (weight, weight_power) = link.weight.frexp()
    costs.push((weight * length, weight_power + length_power + unit_power))
  }

  costs
}

// All that the caller has said about one hub.
data Role {
  // Which of the customers that have a list may use it.
  listers: List<Int>,
  // The key of each of its links' far ends, with that link's weight, sorted.
  tethers: List<(Int, F64)>,
}

fn role_of(problem: Problem, listing: [Customer], hub: Int) -> Role {
  claim if is_unlinked(problem, hub) { result.tethers.size == 0 }
  claim result.listers == listers_of(listing, hub)

  tethers = problem.links.filter_map(link => {
    if link.is_idle() { return none }
    if link.from == :hub(hub) { return (key_of(link.to), link.weight) }
    if link.to == :hub(hub) { (key_of(link.from), link.weight) } else { none }
  })

  listers = List.filled_by(listing.size, i => i).filter(i => listing[i].may_use(hub))
  Role { listers, tethers: tethers.sorted() }
}

// Says whether swapping two hubs leaves the problem as it is. A link between them is no obstacle.
fn are_alike(roles: [Role], a: Int, b: Int) -> Bool {
  roles[a].listers == roles[b].listers
    and roles[a].tethers.filter(tether => tether.0 != key_of(:hub(b)))
      == roles[b].tethers.filter(tether => tether.0 != key_of(:hub(a)))
}

// Any two hubs are in order if no link names them, and each customer may use both or neither.
pub spec fn has_free_hubs_in_order(
  problem: Problem,
  customers: [Customer],
  layout: Layout,
) -> Bool {
  every b in 0..layout.size {
    every a in 0..b { is_pair_in_order(problem, customers, layout, a, b) }
  }
}

spec fn is_pair_in_order(
  problem: Problem,
  customers: [Customer],
  layout: Layout,
  a: Int,
  b: Int,
) -> Bool {
  if 0 <= a < b < layout.size and are_free(problem, customers, a, b) {
    not is_west_of(layout[b], layout[a])
  }
}

spec fn are_free(problem: Problem, customers: [Customer], a: Int, b: Int) -> Bool {
  is_unlinked(problem, a) and is_unlinked(problem, b) and every customer in customers {
    if customer.choices is some(listed) { listed.has(:hub(a)) == listed.has(:hub(b)) }
  }
}

spec fn is_unlinked(problem: Problem, hub: Int) -> Bool {
  every link in problem.links { link.from != :hub(hub) and link.to != :hub(hub) }
}

// Lists compare by their first difference, and any position is west of none.
spec fn is_west_of(position: List<F64>?, other: List<F64>?) -> Bool {
  position is some(here) and if other is some(there) { here < there }
}

spec fn listers_of(listing: [Customer], hub: Int) -> [Int] {
  range_list(0, listing.size)
    .filter(i => listing.get(i) is some(customer) and customer.may_use(hub))
}

proof fn same_listers(listing: [Customer], a: Int, b: Int) {
  require every customer in listing { customer.may_use(a) == customer.may_use(b) }
  claim listers_of(listing, a) == listers_of(listing, b)
}
