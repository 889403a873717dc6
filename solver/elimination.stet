// Plans the order in which springs.stet takes hubs out of a network.
//
// Taking a hub out ties each pair of its neighbors together, so the hub with the fewest neighbors
// goes first. A tree then gets no new ties, and a map-like network gets few.

import ./network { Network }

// A tie joins a hub to one that's taken out later. Ties are numbered from 0.
pub data Plan {
  turns: List<Turn>,
  // The index in `turns` of each hub.
  turn_of: List<Size>,
  // The later hub of each tie.
  later: List<Size>,
  // The tie that each link is part of, or none for a link to a fixed point.
  tie_of: List<Size?>,
}

// The hub's ties are those in first_tie..end_tie.
pub data Turn { hub: Size, first_tie: Size, end_tie: Size }

pub fn Plan.new(network: Network) -> Plan {
  var neighbors = List.filled(network.hub_count, Set<Size>())
  for link in network.links {
    if not network.is_hub(link.to) { continue }
    neighbors[link.from].add(link.to)
    neighbors[link.to].add(link.from)
  }

  var plan = Plan { turns: [], turn_of: List.filled(network.hub_count, 0), later: [], tie_of: [] }
  var queue = Heap.of(List.filled_by(neighbors.size, hub => (neighbors[hub].size, hub)), is_less)
  var is_out = List.filled(network.hub_count, false)
  while queue.pop(is_less) is some((degree, hub)) {
    // A hub is queued again whenever its degree changes, which leaves stale entries.
    if is_out[hub] or degree != neighbors[hub].size { continue }
    is_out[hub] = true
    others = replace(edit neighbors[hub], Set<Size>()).keys().sorted()

    // If even this hub is tied to all that remain, they're all tied to each other already.
    is_complete = plan.turns.size + 1 + degree == network.hub_count
    plan.add_turn(hub, others)
    for other in others {
      _ = neighbors[other].swap_remove(hub)
      if not is_complete {
        for third in others {
          if third != other { neighbors[other].add(third) }
        }
      }

      queue.push((neighbors[other].size, other), is_less)
    }
  }

  plan.tie_of = network.links.map(link => {
    if network.is_hub(link.to) { some(plan.tie_between(link.from, link.to)) } else { none }
  })

  plan
}

// Roughly how many products of two stiffnesses it takes to carry out the plan.
pub fn Plan.product_count(self) -> F64 {
  @turns.sum(turn => F64(turn.end_tie - turn.first_tie + 2).powi(2) / 2.0)
}

fn is_less(a: (Size, Size), b: (Size, Size)) -> Bool { a < b }

fn Plan.add_turn(edit self, hub: Size, others: [Size]) {
  @turn_of[hub] = @turns.size
  @turns.push(Turn { hub, first_tie: @later.size, end_tie: @later.size + others.size })
  @later.extend(others)
}

fn Plan.tie_between(self, a: Size, b: Size) -> Size {
  turn = @turns[min(@turn_of[a], @turn_of[b])]
  other = if turn.hub == a { b } else { a }
  turn.first_tie + @later[turn.first_tie..turn.end_tie].partition_point(hub => hub < other)
}
