// Estimates what each move would save, with customers then going to their nearest choices.
//
// It's enough to know each customer's nearest and second nearest choice, so one pass over the
// customers prices the move of every hub to one site (Whitaker's fast interchange).

import bitset { BitSet }
import ./demand { Customer }
import ./groups
import ./precise
import ./problem { End, Problem, makes_sense }
import ./scaling
import ./sharing { Layout, nearest, position_of }
import ./vectors { Vectors }

pub type Survey {
  // These are for the customers that have a weight.
  homes: Vectors,
  pub readonly standings: List<Standing>,
  // For each hub, the problem's own links to it.
  tethers: List<List<Tether>>,
  // For each hub, the standings of the customers that have it on a list, and may feel its swap.
  listers: List<List<Size>>,
  // Hubs that move as one have the same leader. Those are the undetermined ones in a chain.
  pub readonly leaders: List<Size>,
}

// How one customer is served in the layout.
pub type Standing {
  // An index into the customers.
  pub readonly customer: Size,
  weight: F64,
  pub readonly server: End,
  // How far it is from what serves it, and from the nearest of its other choices.
  length: F64,
  fallback: F64,
  // The leaders of the hubs on its list, if it has one.
  listed: BitSet?,
}

// A link as one of its hubs sees it.
data Tether { far_end: End, far_position: List<F64>, weight: F64, length: F64 }

// A hub has to have a position in `layout` if one that it's linked to has.
pub fn Survey.new(problem: Problem, customers: [Customer], layout: Layout) -> Survey {
  proved require makes_sense(problem)

  var leaders = groups.first_linked_hubs(problem)
  for hub, position in layout {
    if position is not none { leaders[hub] = hub }
  }

  var tethers = List.filled(problem.hub_count, List<Tether>())
  for link in problem.links {
    if link.is_idle() { continue }
    for (near_end, far_end) in [(link.from, link.to), (link.to, link.from)] {
      :hub(hub) = near_end else continue
      position = layout[hub] else continue
      far_position = position_of(problem, layout, far_end) else panic("it's linked to this one")
      length = distance(position, far_position)
      tethers[hub].push(Tether { far_end, far_position, weight: link.weight, length })
    }
  }

  var homes = Vectors.zeros(0, problem.dimension()), standings = List<Standing>()
  for index, customer in customers {
    if customer.weight == 0.0 { continue }
    homes.push(problem.points[customer.point])
    standings.push(standing_of(problem, layout, leaders, customer, index))
  }

  var listers = List.filled(problem.hub_count, List<Size>())
  for i, standing in standings {
    listed = standing.listed else continue

    // Unless a hub that it can't use is nearer than its own, only a swap of its own matters to it.
    if is_tempted(layout, homes.at(i), standing.length, listed) {
      for leader in listed.iter() { listers[leader].push(i) }
    } else if standing.server is :hub(hub) {
      listers[hub].push(i)
    }
  }

  Survey { homes, standings, tethers, listers, leaders }
}

fn standing_of(
  problem: Problem,
  layout: Layout,
  leaders: [Size],
  customer: Customer,
  index: Size,
) -> Standing {
  server = nearest(problem, layout, customer) else panic("a customer with a weight is served")
  var length = F64.infinity(), fallback = F64.infinity(), listed = BitSet.new()
  for choice in customer.all_choices(problem) {
    if customer.choices is not none and choice is :hub(hub) { listed.add(leaders[hub]) }
    position = position_of(problem, layout, choice) else continue
    far = distance(problem.points[customer.point], position)
    if choice == server { length = far } else { fallback = min(fallback, far) }
  }

  Standing {
    customer: index,
    weight: customer.weight,
    server,
    length,
    fallback,
    listed: customer.choices.map(_ => listed),
  }
}

fn is_tempted(layout: Layout, home: [F64], length: F64, listed: BitSet) -> Bool {
  for hub, position in layout {
    if not listed.has(hub) and position is some(site) and distance(home, site) < length {
      return true
    }
  }

  false
}

// Whether the customers that a hub leaves behind count in what it saves.
pub type Losses = counted | left_out

// Returns what each hub would save by going to `site`. One that has a leader goes with it.
pub fn Survey.savings_at(self, site: [F64], losses: Losses = :counted) -> List<F64> {
  var savings = List.filled(@leaders.size, 0.0), for_any_hub = 0.0
  for i, standing in @standings {
    length = distance(@homes.at(i), site)
    if length < standing.length {
      saving = standing.weight * (standing.length - length)
      if standing.listed is some(leaders) {
        for leader in leaders.iter() { savings[leader] += saving }
      } else {
        for_any_hub += saving
      }
    } else if losses is :counted and standing.server is :hub(hub) {
      savings[hub] -= standing.loss_at(length)
    }
  }

  List.filled_by(@leaders.size, hub => {
    for_any_hub + savings[@leaders[hub]] + @tethers[hub].sum(tether => tether.saving_at(site))
  })
}

// Returns what's saved at `hub` when it goes to `site`, which is where `other` was, and `other`
// takes its place. That makes no difference to a link between the two, or to a customer that may
// use both.
pub fn Survey.saving_in_swap(self, hub: Size, other: Size, site: [F64]) -> F64 {
  var saving = @tethers[hub].sum(tether => {
    if tether.far_end == :hub(other) { 0.0 } else { tether.saving_at(site) }
  })

  for i in @listers[hub] {
    standing = @standings[i]
    if standing.listed is some(leaders) and leaders.has(other) { continue }
    without_hub = if standing.server == :hub(hub) { standing.fallback } else { standing.length }
    saving += standing.weight * (standing.length - min(distance(@homes.at(i), site), without_hub))
  }

  saving
}

// What comes of an undetermined hub's taking the place that another hub leaves, wherever that goes.
pub type Relay {
  pub readonly undetermined: Size,
  // What's saved by the customers that couldn't use that place before.
  pub readonly gain: F64,
  // The standings of the other hub's customers that may not use the new one.
  left_behind: List<Size>,
}

// Returns the relays that could fill each hub's place and be of use there, the greatest gain first.
pub fn Survey.relays(self, layout: Layout) -> List<List<Relay>> {
  // An undetermined chain moves as one, so one of its hubs stands for it.
  candidates = List
    .filled_by(layout.size, hub => hub)
    .filter(hub => layout[hub] is none and @leaders[hub] == hub)
  List.filled_by(layout.size, hub => {
    if layout[hub] is some(place) { @relays_at(hub, place, candidates) } else { [] }
  })
}

fn Survey.relays_at(self, hub: Size, place: [F64], candidates: [Int]) -> List<Relay> {
  var near = List<(Size, F64)>()
  for i, standing in @standings {
    length = distance(@homes.at(i), place)
    if length <= standing.reach() { near.push((i, length)) }
  }

  var relays = List<Relay>()
  for undetermined in candidates {
    var relay = Relay { undetermined, gain: 0.0, left_behind: [] }, is_used = false
    for (i, length) in near {
      standing = @standings[i]
      if standing.listed?.has(undetermined) else true {
        relay.gain += standing.weight * max(standing.length - length, 0.0)
        is_used = true
      } else if standing.server == :hub(hub) {
        relay.left_behind.push(i)
      }
    }

    if is_used { relays.push(relay) }
  }

  relays.sort_by(relay => -relay.gain)
  relays
}

// Returns what the customers that are left behind lose if the hub that leaves goes to `site`.
pub fn Survey.loss_in(self, relay: Relay, site: [F64]) -> F64 {
  relay.left_behind.sum(i => max(@standings[i].loss_at(distance(@homes.at(i), site)), 0.0))
}

// Says whether a hub at `site` would be near enough to compete for the customer of standing i.
pub fn Survey.is_in_reach(self, i: Size, site: [F64]) -> Bool {
  distance(@homes.at(i), site) <= @standings[i].reach()
}

// Returns a bound on what `distance` gives for anything that's as near as the server, or nearer.
fn Standing.reach(self) -> F64 { @length * (1.0 + 1e-12) + 1e-323 }

// Returns what the customer loses if its hub goes to `length` away.
fn Standing.loss_at(self, length: F64) -> F64 { @weight * (min(length, @fallback) - @length) }

fn Tether.saving_at(self, site: [F64]) -> F64 {
  @weight * (@length - distance(site, @far_position))
}

// This is faster than precise.distance, and may be off in its last digits. It's infinite if it's
// too large for an F64.
pub fn distance(from: [F64], to: [F64]) -> F64 {
  require from.size == to.size

  var squares = 0.0
  for k, x in to { squares += (x - from[k]) * (x - from[k]) }
  if scaling.is_safe_sum_of_squares(squares) { return squares.sqrt() }

  length = precise.distance(from, to).value()
  if length.is_finite() { length } else { F64.infinity() }
}
