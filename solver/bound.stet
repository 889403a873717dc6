// Turns pulls into a floor: a number that no layout's total can be under.
//
// Pulls are kept as strains. A link's strain is its pull on `from` divided by its weight.
//
// If no strain is longer than 1, then in any layout a link costs at least its pull times its span
// (a dot product). If the pulls also cancel at each hub, the sum of those products doesn't depend
// on where the hubs are, so it's a floor. Real pulls don't quite cancel. What's left over is passed
// along a tree of links to the fixed points. If that adds at most a share s of any link's weight,
// the sum differs between this layout and the best one by at most s times each one's total.
//
// Nothing here trusts the search, so poor strains can only make the floor lower.

part audit

import ./network { Network }
import ./precise { Wide }
import ./vectors { Vectors, length, set_difference }

// The route that a hub's leftover pull takes: to the next hub, or else over all its own links to
// fixed points. Strengths, like all forces here, are in units of the heaviest weight.
data Branch { hub: Size, next: Size?, strength: F64 }

// The strongest routes from the hubs to the fixed points. A hub comes after its `next`.
pub type Tree { heaviest: F64, branches: List<Branch> }

// This is Prim's algorithm. Every hub has to be anchored.
pub fn Tree.new(network: Network) -> Tree {
  heaviest = network.heaviest_weight()
  var anchoring = List.filled(network.hub_count, 0.0)
  var onward = List.filled(network.hub_count, List<Branch>())
  for link in network.links {
    strength = link.weight / heaviest
    if network.is_hub(link.to) {
      onward[link.from].push(Branch { hub: link.to, next: link.from, strength })
      onward[link.to].push(Branch { hub: link.from, next: link.to, strength })
    } else if network.is_hub(link.from) {
      anchoring[link.from] += strength
    }
  }

  var offers = Heap<Branch>(), branches = List<Branch>()
  var is_joined = List.filled(network.hub_count, false)
  for hub, strength in anchoring {
    offers.push(Branch { hub, next: none, strength }, is_stronger)
  }

  while offers.pop(is_stronger) is some(branch) {
    if is_joined[branch.hub] { continue }
    is_joined[branch.hub] = true
    branches.push(branch)
    for offer in onward[branch.hub] { offers.push(offer, is_stronger) }
  }

  Tree { heaviest, branches }
}

fn is_stronger(a: Branch, b: Branch) -> Bool { a.strength > b.strength }

// Strains that no link is too weak for.
pub type Strains { pub readonly vectors: Vectors }

// No strain is longer than 1, apart from rounding.
spec fn Strains.are_capped(self) -> Bool {
  origin = List.filled(@vectors.dimension, 0.0)
  every index in 0..@vectors.count {
    precise.distance(origin, @vectors.at(index)).value() <= 1.0 + 2.0 * F64.epsilon()
  }
}

// Shortens each vector that's longer than 1, and drops any that isn't finite.
pub fn Strains.capped(take vectors: Vectors) -> Strains {
  tested claim result.are_capped()

  origin = List.filled(vectors.dimension, 0.0)
  for index in 0..vectors.count {
    edit strain = vectors.at(index)
    size = precise.distance(origin, strain).value()
    if not size.is_finite() {
      strain.fill(0.0)
    } else if size > 1.0 {
      for edit x in strain { x /= size }
    }
  }

  Strains { vectors }
}

// The roundings in `floor` come to under half of this share of the total.
const rounding = 16.0 * F64.epsilon()
const smallest_float = (1.0).ldexp(-1074)

// Returns a number that the least possible total isn't under. `total` is that of `layout`.
pub fn Tree.floor(self, network: Network, layout: Vectors, total: F64, strains: Strains) -> F64 {
  proved require identical(total, network.spec_total(layout))
  claim result >= 0.0

  // Each floor that a test works out is confirmed, against every layout, in exact arithmetic.
  tested claim if result > 0.0 and self == Tree.new(network) and strains.are_capped() {
    @certify(network, layout, strains, result).holds()
  }

  var products = Wide {}, span = List.filled(layout.dimension, 0.0)

  // A link of no length adds exactly nothing, so however heavy it is, it loses nothing to
  // underflow.
  var heaviest_open = 0.0
  for index, link in network.links {
    set_difference(edit span, layout.at(link.from), layout.at(link.to))
    if span.any(x => x != 0.0) { heaviest_open = max(heaviest_open, link.weight) }
    var along = Wide {}
    for k, x in strains.vectors.at(index) { along.add_product(x, Wide { high: span[k] }) }
    products.add_product(link.weight, along)
  }

  // The 2 is for the two totals, and the 0.01 covers the rounding of the overload itself.
  doubt = (2.01 * @overload(network, strains.vectors) + rounding) * total
  underflow = smallest_float * (heaviest_open + 1.0) * F64(4 * (strains.vectors.values.size + 1))
  floor = products.value() - doubt - underflow
  if floor.is_finite() and floor > 0.0 { floor } else { 0.0 }
}

// Returns the largest share of a branch's strength that the leftover pulls would take.
fn Tree.overload(self, network: Network, strains: Vectors) -> F64 {
  dimension = strains.dimension
  var leftover = List.filled(network.hub_count * dimension, Wide {})

  // A Wide sum of n terms can be off by (n * epsilon)² of their sizes, or more if they underflow.
  slip = (F64(4 * network.links.size) * F64.epsilon()).powi(2)
  var errors = List.filled(network.hub_count, 0.0)
  for index, link in network.links {
    strength = link.weight / @heaviest
    strain = strains.at(index)
    error = slip * strength * length(strain) + F64.smallest_normal()
    for (node, sign) in [(link.from, 1.0), (link.to, -1.0)] {
      if not network.is_hub(node) { continue }
      for k, x in strain { leftover[node * dimension + k].add(sign * (strength * x)) }
      errors[node] += error
    }
  }

  var overload = 0.0, passed = List.filled(dimension, 0.0)
  for branch in reverse @branches {
    for k in 0..dimension {
      part = leftover[branch.hub * dimension + k]
      passed[k] = part.value()
      if branch.next is some(next) { leftover[next * dimension + k].add_wide(part) }
    }

    if branch.next is some(next) { errors[next] += errors[branch.hub] }
    overload = max(overload, (length(passed) + errors[branch.hub]) / branch.strength)
  }

  overload
}
