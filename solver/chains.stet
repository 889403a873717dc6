// Chains of linked hubs that have no link to a fixed point, so that only customers anchor them.

import ./customers { Customer }
import ./groups
import ./problem { End, Problem, makes_sense }
import ./sharing { Layout, nearest, position_of }
import ./survey { distance }

// The chains of that kind in one layout, and the customers that could leave or join them.
pub type Chains {
  problem: read Problem,
  layout: read Layout,
  clients: List<Client>,
  // Each chain is known by its first hub.
  first_hubs: List<Size>,
  loose: Map<Size, Chain>,
  // For each place that a hub may go to, the chains whose first client is in reach of it.
  nearby: Map<End, List<Size>> = Map(),
}

// A customer that has a weight, what serves it, and how near a hub has to come to compete.
data Client { customer: Size, point: Int, server: End, reach: F64 }

data Chain { cost: F64 = 0.0, clients: List<Client> = [] }

// The chains that a move might leave with no customers, and what their links cost.
pub type Risk { chains: List<Size> = [], pub readonly cost: F64 = 0.0 }

pub fn Risk.is_empty(self) -> Bool { @chains.is_empty() }

// Returns none if `layout` has no such chains.
pub fn Chains.of(problem: Problem, customers: [Customer], layout: Layout) -> Chains? {
  proved require makes_sense(problem)

  first_hubs = groups.first_linked_hubs(problem)
  is_anchored = groups.anchored_hubs(problem)
  var loose = Map<Size, Chain>()
  for link in problem.links {
    (:hub(a), :hub(b)) = (link.from, link.to) else continue
    if link.is_idle() or is_anchored[a] { continue }
    from = layout[a] else continue
    to = layout[b] else panic("it's linked to one that has a position")
    loose.get_or_insert(first_hubs[a], Chain {}).cost += link.weight * distance(from, to)
  }

  if loose.is_empty() { return none }

  var clients = List<Client>()
  for i, customer in customers {
    if customer.weight == 0.0 { continue }
    server = nearest(problem, layout, customer) else panic("a customer with a weight is served")
    position = position_of(problem, layout, server) else panic("a server has a position")
    reach = survey.with_leeway(distance(problem.points[customer.point], position))
    client = Client { customer: i, point: customer.point, server, reach }
    clients.push(client)
    if server is :hub(hub) and edit loose.get(first_hubs[hub]) is some(chain) {
      chain.clients.push(client)
    }
  }

  loose.retain((_, chain) => not chain.clients.is_empty())
  var chains = Chains { problem, layout, clients, first_hubs, loose }
  hubs = List.filled_by(problem.hub_count, hub => End.hub(hub))
  for site in customers.map(customer => End.point(customer.point)) + hubs {
    chains.nearby[site] = chains.loose.filter_map((first, chain) => {
      if chains.is_in_reach(chain.clients[0], site) { some(first) } else { none }
    })
  }

  chains
}

// Returns what's at risk if `hubs` move, and hubs come to `sites`. A customer only leaves if its
// own hub moves or another comes in reach, which quickly rules out most chains.
pub fn Chains.risk(self, hubs: [Size], sites: [End]) -> Risk {
  var risk = Risk {}
  for hub in hubs { @add_if_at_risk(edit risk, @first_hubs[hub], hubs, sites) }
  for site in sites {
    for first in @nearby[site] { @add_if_at_risk(edit risk, first, hubs, sites) }
  }

  risk
}

fn Chains.add_if_at_risk(self, edit risk: Risk, first: Size, hubs: [Size], sites: [End]) {
  chain = @loose.get(first) else return
  if not risk.chains.has(first) and chain.clients.all(client => {
    hubs.any(hub => client.server == :hub(hub)) or sites.any(site => @is_in_reach(client, site))
  }) {
    risk.chains.push(first)
    risk.cost += chain.cost
  }
}

// Takes what the survey says that a move saves at `hub`, and returns the most that it may save
// there besides the cost at risk. If the hub's own chain is emptied, its links don't count against
// it.
pub fn Chains.at_best(self, risk: Risk, hub: Size, saving: F64) -> F64 {
  if risk.chains.has(@first_hubs[hub]) { max(saving, 0.0) } else { saving }
}

// Says whether some chain at risk has no customers in `moved`, in which hubs have come to `sites`.
pub fn Chains.is_any_emptied(
  self,
  risk: Risk,
  sites: [End],
  customers: [Customer],
  moved: Layout,
) -> Bool {
  risk.chains.any(first => not @clients.any(client => {
    (@is_in_chain(client.server, first) or sites.any(site => @is_in_reach(client, site)))
      and nearest(@problem, moved, customers[client.customer]) is some(server)
      and @is_in_chain(server, first)
  }))
}

fn Chains.is_in_chain(self, end: End, first: Size) -> Bool {
  end is :hub(hub) and @first_hubs[hub] == first
}

fn Chains.is_in_reach(self, client: Client, site: End) -> Bool {
  position = position_of(@problem, @layout, site) else return false
  distance(@problem.points[client.point], position) <= client.reach
}
