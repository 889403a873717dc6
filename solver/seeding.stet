// Spreads the hubs over the customers, to get a first sharing when the caller gave no start.

import bitset { BitSet }
import ./demand { Customer }
import ./precise
import ./problem { End, Problem }
import ./sharing { Layout, nearest, position_of }

// Puts each hub in turn on the costliest customer that may use it. One that nothing serves yet
// comes first. A hub gets no position if no customer with a weight may use it.
pub fn spread(problem: Problem, customers: [Customer]) -> Layout {
  var layout: Layout = List.filled(problem.hub_count, none)
  paying = customers.filter(customer => customer.weight > 0.0)
  var costs = paying.map(customer => {
    depot = nearest(problem, layout, customer) else return F64.infinity()
    cost_from(problem, customer, position_of(problem, layout, depot) else panic("it's a point"))
  })

  lists = paying.map(customer => customer.choices.map(choices => hubs_among(choices)))
  for hub in 0..problem.hub_count {
    users = List.filled_by(paying.size, i => i).filter(i => lists[i]?.has(hub) else true)
    costliest = users.max_by(i => (costs[i], paying[i].weight)) else continue
    site = problem.points[paying[costliest].point]
    layout[hub] = site
    for i in users {
      costs[i] = min(costs[i], cost_from(problem, paying[i], site))
    }
  }

  layout
}

fn hubs_among(choices: [End]) -> BitSet {
  var hubs = BitSet.new()
  for choice in choices {
    if choice is :hub(hub) { hubs.add(hub) }
  }

  hubs
}

fn cost_from(problem: Problem, customer: Customer, site: [F64]) -> F64 {
  length = precise.distance(problem.points[customer.point], site).value()
  if length.is_finite() { customer.weight * length } else { F64.infinity() }
}
