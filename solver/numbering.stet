// Numbers the hubs from west to east, as far as the caller's links and lists of choices allow.

import ./customers { Customer }
import ./problem { End, Problem }
import ./sharing { Layout, nearest, position_of, remoteness }

// Returns the hub that should get each number, or none if they all keep the ones that they have.
pub fn new_order(problem: Problem, customers: [Customer], layout: Layout) -> List<Int>? {
  unchanged = List.filled_by(layout.size, hub => hub)
  var order = copy unchanged
  order.sort_with((a, b) => comes_before(layout[a], layout[b]))
  if order == unchanged { return none }

  // Links and lists name hubs by number, so the same places in another order may cost more.
  before = spans(problem, customers, layout)
  after = spans(problem, customers, order.map(hub => layout[hub]))
  for i, span in after {
    if span > before[i] { return none }
  }

  order
}

fn comes_before(position: List<F64>?, other: List<F64>?) -> Bool {
  coordinates = position else return false
  other_coordinates = other else return true
  coordinates < other_coordinates
}

// These rank before and after any distance.
const costs_nothing = (-2, 0.0)
const out_of_reach = (2, 0.0)

// Returns the weight and the length of each link and customer that has a weight, sorted. Layouts
// are compared by these and not by their totals, in which an outlier could hide a longer link.
fn spans(problem: Problem, customers: [Customer], layout: Layout) -> List<(F64, (Int, F64))> {
  var all = List<(F64, (Int, F64))>()
  for link in problem.links {
    if link.weight == 0.0 or link.from == link.to { continue }
    all.push((link.weight, length_of(problem, layout, link.from, link.to)))
  }

  for customer in customers {
    if customer.weight == 0.0 { continue }
    length = match nearest(problem, layout, customer) {
      some(server) => length_of(problem, layout, :point(customer.point), server)
      none => out_of_reach
    }

    all.push((customer.weight, length))
  }

  all.sorted()
}

fn length_of(problem: Problem, layout: Layout, from: End, to: End) -> (Int, F64) {
  match (position_of(problem, layout, from), position_of(problem, layout, to)) {
    (some(here), some(there)) => remoteness(here, there)
    (none, none) => costs_nothing
    else => out_of_reach
  }
}
