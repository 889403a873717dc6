// Chains of linked hubs that have no link to a fixed point, so that only customers anchor them.

import ./demand { Customer }
import ./groups
import ./problem { End, Problem, makes_sense }
import ./sharing { Layout, nearest, position_of }
import ./survey { Survey, distance }

// The chains of that kind in one layout, and the customers that could leave or join them.
pub type Chains {
  problem: read Problem,
  customers: [Customer],
  layout: read Layout,
  survey: read Survey,
  // Each chain is known by its first hub.
  first_hubs: List<Size>,
  loose: Map<Size, Chain>,
  // For each place that a hub may go to, the chains whose first customer is in reach of it.
  nearby: Map<End, List<Size>> = Map(),
}

// What a chain's links cost, and the survey's standings of the customers that it serves.
data Chain { cost: F64 = 0.0, served: List<Size> = [] }

// The chains that a move might leave with no customers, and what their links cost.
pub type Risk { chains: List<Size> = [], pub readonly cost: F64 = 0.0 }

pub fn Risk.is_empty(self) -> Bool { @chains.is_empty() }

// Returns none if `layout` has no such chains.
pub fn Chains.of(
  problem: Problem,
  customers: [Customer],
  layout: Layout,
  survey: Survey,
) -> Chains? {
  proved require makes_sense(problem)

  first_hubs = groups.first_linked_hubs(problem)
  is_anchored = groups.anchored_hubs(problem)
  var loose = Map<Size, Chain>()
  for link in problem.links {
    (:hub(a), :hub(b)) = (link.from, link.to) else continue
    if link.is_idle() or is_anchored[a] { continue }
    from = layout[a] else continue
    to = layout[b] else panic("it's linked to one that has a position")
    loose.get_or_insert(first_hubs[a], Chain {}).cost += link.weight * distance(from, to)
  }

  if loose.is_empty() { return none }

  for i, standing in survey.standings {
    if standing.server is :hub(hub) and edit loose.get(first_hubs[hub]) is some(chain) {
      chain.served.push(i)
    }
  }

  loose.retain((_, chain) => not chain.served.is_empty())
  var chains = Chains { problem, customers, layout, survey, first_hubs, loose }
  hubs = List.filled_by(problem.hub_count, hub => End.hub(hub))
  for site in customers.map(customer => End.point(customer.point)) + hubs {
    chains.nearby[site] = chains.loose.filter_map((first, chain) => {
      if chains.is_in_reach(chain.served[0], site) { some(first) } else { none }
    })
  }

  chains
}

// Returns what's at risk if `hubs` move, and hubs come to `sites`. A customer only leaves if its
// own hub moves or another comes in reach, which quickly rules out most chains.
pub fn Chains.risk(self, hubs: [Size], sites: [End]) -> Risk {
  var risk = Risk {}
  for hub in hubs { @add_if_at_risk(edit risk, @first_hubs[hub], hubs, sites) }
  for site in sites {
    for first in @nearby[site] { @add_if_at_risk(edit risk, first, hubs, sites) }
  }

  risk
}

fn Chains.add_if_at_risk(self, edit risk: Risk, first: Size, hubs: [Size], sites: [End]) {
  chain = @loose.get(first) else return
  if not risk.chains.has(first) and chain.served.all(i => {
    server = @survey.standings[i].server
    hubs.any(hub => server == :hub(hub)) or sites.any(site => @is_in_reach(i, site))
  }) {
    risk.chains.push(first)
    risk.cost += chain.cost
  }
}

// Takes what the survey says that a move saves at `hub`, and returns the most that it may save
// there besides the cost at risk. If the hub's own chain is emptied, its links don't count against
// it.
pub fn Chains.at_best(self, risk: Risk, hub: Size, saving: F64) -> F64 {
  if risk.chains.has(@first_hubs[hub]) { max(saving, 0.0) } else { saving }
}

// Says whether some chain at risk has no customers in `moved`, in which hubs have come to `sites`.
pub fn Chains.is_any_emptied(self, risk: Risk, sites: [End], moved: Layout) -> Bool {
  risk.chains.any(first => @is_emptied(first, sites, moved))
}

fn Chains.is_emptied(self, first: Size, sites: [End], moved: Layout) -> Bool {
  for i, standing in @survey.standings {
    if (@is_in_chain(standing.server, first) or sites.any(site => @is_in_reach(i, site)))
        and nearest(@problem, moved, @customers[standing.customer]) is some(server)
        and @is_in_chain(server, first) {
      return false
    }
  }

  true
}

fn Chains.is_in_chain(self, end: End, first: Size) -> Bool {
  end is :hub(hub) and @first_hubs[hub] == first
}

fn Chains.is_in_reach(self, standing: Size, site: End) -> Bool {
  position_of(@problem, @layout, site) is some(position) and @survey.is_in_reach(standing, position)
}
