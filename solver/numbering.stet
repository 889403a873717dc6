// Numbers the hubs from west to east, as far as the caller's links and lists of choices allow.

import ./customers { Customer }
import ./problem { End, Problem, key_of }
import ./sharing { Layout, nearest, position_of, remoteness }

// Returns the hub that should get each number, or none if they all keep the ones that they have.
pub fn new_order(problem: Problem, customers: [Customer], layout: Layout) -> List<Int>? {
  unchanged = List.filled_by(layout.size, hub => hub)
  var order = copy unchanged
  order.sort_with((a, b) => comes_before(layout[a], layout[b]))
  if order == unchanged { return none }

  // Links and lists name hubs by number, so the same places in another order may cost more.
  before = spans(problem, customers, layout)
  after = spans(problem, customers, order.map(hub => layout[hub]))
  for i, span in after {
    if span > before[i] { return order_among_alike(problem, customers, layout) }
  }

  order
}

// Sorts each set of alike hubs among the numbers that it has.
fn order_among_alike(problem: Problem, customers: [Customer], layout: Layout) -> List<Int>? {
  listing = customers.filter(customer => customer.weight > 0.0 and customer.choices is not none)
  roles = List.filled_by(layout.size, hub => role_of(problem, listing, hub))
  var order = List.filled_by(layout.size, hub => hub), is_changed = false
  for b in 0..layout.size {
    for a in 0..b {
      if comes_before(layout[order[b]], layout[order[a]]) and are_alike(roles, a, b) {
        order.swap(a, b)
        is_changed = true
      }
    }
  }

  if is_changed { order } else { none }
}

fn comes_before(position: List<F64>?, other: List<F64>?) -> Bool {
  coordinates = position else return false
  other_coordinates = other else return true
  coordinates < other_coordinates
}

// These rank before and after any distance.
const costs_nothing = (-2, 0.0)
const out_of_reach = (2, 0.0)

// Returns the weight and the length of each link and customer that has a weight, sorted. Layouts
// are compared by these and not by their totals, in which an outlier could hide a longer link.
fn spans(problem: Problem, customers: [Customer], layout: Layout) -> List<(F64, (Int, F64))> {
  var all = List<(F64, (Int, F64))>()
  for link in problem.links {
    if link.is_idle() { continue }
    all.push((link.weight, length_of(problem, layout, link.from, link.to)))
  }

  for customer in customers {
    if customer.weight == 0.0 { continue }
    length = match nearest(problem, layout, customer) {
      some(server) => length_of(problem, layout, :point(customer.point), server)
      none => out_of_reach
    }

    all.push((customer.weight, length))
  }

  all.sorted()
}

fn length_of(problem: Problem, layout: Layout, from: End, to: End) -> (Int, F64) {
  match (position_of(problem, layout, from), position_of(problem, layout, to)) {
    (some(here), some(there)) => remoteness(here, there)
    (none, none) => costs_nothing
    else => out_of_reach
  }
}

// All that the caller has said about one hub.
data Role {
  // Which of the customers that have a list may use it.
  listers: List<Int>,
  // The key of each of its links' far ends, with that link's weight, sorted.
  tethers: List<(Int, F64)>,
}

fn role_of(problem: Problem, listing: [Customer], hub: Int) -> Role {
  tethers = problem.links.filter_map(link => {
    if link.is_idle() { return none }
    if link.from == :hub(hub) { return (key_of(link.to), link.weight) }
    if link.to == :hub(hub) { (key_of(link.from), link.weight) } else { none }
  })

  listers = List.filled_by(listing.size, i => i).filter(i => listing[i].may_use(hub))
  Role { listers, tethers: tethers.sorted() }
}

// Says whether swapping two hubs leaves the problem as it is. A link between them is no obstacle.
fn are_alike(roles: [Role], a: Int, b: Int) -> Bool {
  roles[a].listers == roles[b].listers
    and roles[a].tethers.filter(tether => tether.0 != key_of(:hub(b)))
      == roles[b].tethers.filter(tether => tether.0 != key_of(:hub(a)))
}
