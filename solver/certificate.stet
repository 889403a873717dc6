// Checks in exact arithmetic that no layout has a total under a given floor. It's too slow for the
// search, so only tests run it.
//
// If the pulls cancel at each hub, the sum of each pull times its link's span, called their work,
// is the same in every layout. If no pull is more than work / floor times its link's weight, the
// work is at most that many times any layout's total. So no total is under the floor.

part proofs/certificate

import big { Integer }

// Positions are counted in some unit of length, weights and pulls in some unit of weight, and the
// floor in the product of the two. As in a Network, the hubs are the first nodes.
pub data Certificate {
  hub_count: Size,
  dimension: Size,
  layout: List<List<Integer>>,
  links: List<PullingLink>,
  floor: Integer,
}

pub data PullingLink { from: Size, to: Size, weight: Integer, pull: List<Integer> }

// Another layout, in a unit of length that's `fineness` times smaller. `distances` has a row and a
// column for each node. A fine enough unit comes as near as you like to any layout and its total.
pub spec data Rival { fineness: Int, layout: List<List<Int>>, distances: List<List<Int>> }

// The rival leaves the fixed points where they are, and rounds its links' lengths up.
pub spec fn Certificate.allows(self, rival: Rival) -> Bool {
  rival.fineness > 0
    and (every node in @hub_count..@layout.size {
      every k in 0..@dimension {
        entry(rival.layout, node, k) == rival.fineness * entry(values(@layout), node, k)
      }
    })
    and every link in @links {
      distance = entry(rival.distances, link.from, link.to)
      distance > 0 and distance * distance >= squared_span(link, rival.layout, @dimension)
    }
}

pub spec fn Rival.total(self, links: [PullingLink]) -> Int {
  links.sum(link => link.weight.value() * entry(@distances, link.from, link.to))
}

// Returns true only if the floor is a true one.
pub fn Certificate.holds(self) -> Bool {
  claim every rival: Rival {
    if result and @allows(rival) { rival.total(@links) >= rival.fineness * @floor.value() }
  }

  is_complete = @layout.all(position => position.size == @dimension) and @links.all(link => {
    link.pull.size == @dimension and link.from < @layout.size and link.to < @layout.size
  })

  if not (is_complete and @is_balanced()) { return false }
  work = @work()
  if work.sign() <= 0 or @floor.sign() <= 0 { return false }
  if not @links.all(link => link.can_bear(work, @floor)) { return false }

  prove every rival: Rival {
    if @allows(rival) { rival.total(@links) >= rival.fineness * @floor.value() }
  } by {
    floor_is_true(self, rival)
  }

  true
}

fn Certificate.is_balanced(self) -> Bool {
  claim if result { are_balanced(@links, @hub_count, @dimension) }

  for k in 0..@dimension {
    if not net_pulls(@links, @hub_count, k).all(net => net.is_zero()) { return false }
  }

  true
}

// Returns coordinate k of the sum of the pulls on each hub.
pub fn net_pulls(links: [PullingLink], hub_count: Size, k: Size) -> List<Integer> {
  claim result.size == hub_count
    and every hub, net in result { net.value() == net_pull(links, hub, k) }

  var nets = List.filled(hub_count, Integer.from_int(0))
  for done, link in links {
    invariant every hub, net in nets { net.value() == net_pull(links[..done], hub, k) }

    if link.from < hub_count { nets[link.from] = nets[link.from].add(link.pull[k]) }
    if link.to < hub_count { nets[link.to] = nets[link.to].sub(link.pull[k]) }
  }

  nets
}

fn Certificate.work(self) -> Integer {
  claim result.value() == total_work(@links, values(@layout), @dimension)

  var work = Integer.from_int(0)
  for done, link in @links {
    invariant work.value() == total_work(@links[..done], values(@layout), @dimension)

    spec before = work.value()
    for k in 0..@dimension {
      invariant work.value() == before + link_work(link, values(@layout), k)

      work = work.add(link.pull[k].mul(@layout[link.to][k].sub(@layout[link.from][k])))
    }
  }

  work
}

// Says whether the pull is at most work / floor times the weight.
fn PullingLink.can_bear(self, work: Integer, floor: Integer) -> Bool {
  claim if result { bears(self, @pull.size, work.value(), floor.value()) }

  var squares = Integer.from_int(0)
  for k, x in @pull {
    invariant squares.value() == squared_pull(self, k)

    squares = squares.add(x.mul(x))
  }

  strength = @weight.mul(work)
  @weight.sign() > 0 and squares.mul(floor.mul(floor)).compare(strength.mul(strength)) <= 0
}

spec fn entry(rows: [List<Int>], row: Int, column: Int) -> Int {
  (rows.get(row) else []).get(column) else 0
}

spec fn values(rows: [List<Integer>]) -> [List<Int>] { rows.map(row => row.map(x => x.value())) }

spec fn pull_of(link: PullingLink, k: Int) -> Int {
  if link.pull.get(k) is some(x) { x.value() } else { 0 }
}

spec fn span_of(link: PullingLink, layout: [List<Int>], k: Int) -> Int {
  entry(layout, link.to, k) - entry(layout, link.from, k)
}

spec fn squared_pull(link: PullingLink, dimension: Int) -> Int {
  range_list(0, dimension).sum(k => pull_of(link, k) * pull_of(link, k))
}

spec fn squared_span(link: PullingLink, layout: [List<Int>], dimension: Int) -> Int {
  range_list(0, dimension).sum(k => span_of(link, layout, k) * span_of(link, layout, k))
}

spec fn link_work(link: PullingLink, layout: [List<Int>], dimension: Int) -> Int {
  range_list(0, dimension).sum(k => pull_of(link, k) * span_of(link, layout, k))
}

spec fn total_work(links: [PullingLink], layout: [List<Int>], dimension: Int) -> Int {
  links.sum(link => link_work(link, layout, dimension))
}

spec fn net_pull(links: [PullingLink], hub: Int, k: Int) -> Int {
  links.sum(link => pull_on(link, hub, k))
}

spec fn pull_on(link: PullingLink, node: Int, k: Int) -> Int {
  (if link.from == node { pull_of(link, k) } else { 0 })
    - if link.to == node { pull_of(link, k) } else { 0 }
}

spec fn are_balanced(links: [PullingLink], hub_count: Int, dimension: Int) -> Bool {
  every k in 0..dimension {
    every hub in 0..hub_count { net_pull(links, hub, k) == 0 }
  }
}

spec fn bears(link: PullingLink, dimension: Int, work: Int, floor: Int) -> Bool {
  strength = link.weight.value() * work
  link.weight.value() > 0 and squared_pull(link, dimension) * (floor * floor) <= strength * strength
}
