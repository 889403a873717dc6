// Chains of linked hubs that have no link to a fixed point, so that only customers anchor them.

import ./customers { Customer }
import ./groups
import ./problem { Problem, makes_sense }
import ./sharing { Layout, nearest }

pub type Chain {
  hubs: Set<Int> = Set(),
  // Those that it serves, and that have a weight.
  customers: List<Customer> = [],
  pub readonly has_length: Bool = false,
}

// Returns the chains of that kind that have customers in `layout`.
pub fn loose_chains(problem: Problem, customers: [Customer], layout: Layout) -> List<Chain> {
  proved require makes_sense(problem)

  first_hubs = groups.first_linked_hubs(problem)
  is_anchored = groups.anchored_hubs(problem)
  var chains = List.filled(problem.hub_count, Chain {})
  for hub, first in first_hubs {
    if is_anchored[hub] { continue }
    _ = chains[first].hubs.add(hub)
    if layout[hub] != layout[first] { chains[first].has_length = true }
  }

  for customer in customers {
    if customer.weight > 0.0 and nearest(problem, layout, customer) is some(:hub(hub)) {
      chains[first_hubs[hub]].customers.push(customer)
    }
  }

  chains.filter(chain => chain.hubs.size > 1 and not chain.customers.is_empty())
}

// Says whether all of its customers would go elsewhere in `layout`. Others may still come.
pub fn Chain.loses_its_customers(self, problem: Problem, layout: Layout) -> Bool {
  not @customers.any(customer => {
    nearest(problem, layout, customer) is some(:hub(hub)) and @hubs.has(hub)
  })
}
