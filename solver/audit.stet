// Turns the evidence for a floor into an exact certificate, for the tested claim on `Tree.floor`.
//
// The network, the layout and the floor have to be copied faithfully. The pulls are only a
// proposal, so a mistake in them can make a true floor fail, but can't make a false one pass.

part of bound

import big { Integer }
import ./certificate { Certificate, PullingLink, net_pulls }

fn Tree.certify(
  self,
  network: Network,
  layout: Vectors,
  strains: Strains,
  floor: F64,
) -> Certificate {
  // These units hold each coordinate and weight exactly, and leave digits to spare for the pulls.
  length_unit = least_exponent(layout.values) - 53
  weight_unit = least_exponent(network.links.map(link => link.weight)) - 200

  var links = List<PullingLink>()
  for index, link in network.links {
    pull = strains.vectors.at(index).map(x => {
      // This is the pull as `overload` has rounded it, unless that underflowed.
      force = link.weight / @heaviest * x
      if force.abs() < F64.smallest_normal() {
        product(link.weight, x, weight_unit)
      } else {
        product(@heaviest, force, weight_unit)
      }
    })

    weight = whole(link.weight, weight_unit)
    links.push(PullingLink { from: link.from, to: link.to, weight, pull })
  }

  @balance(edit links, network.hub_count, layout.dimension)
  Certificate {
    hub_count: network.hub_count,
    dimension: layout.dimension,
    layout: List.filled_by(layout.count, node => layout.at(node).map(x => whole(x, length_unit))),
    links,
    floor: whole(floor, length_unit + weight_unit).add_int(1),
  }
}

// Passes each hub's leftover pull along its branch, so that the pulls cancel exactly.
fn Tree.balance(self, edit links: [PullingLink], hub_count: Size, dimension: Size) {
  // The links from a hub to each later hub, and under `hub_count`, to all of the fixed points.
  var routes = Map<(Int, Int), List<Size>>()
  for index, link in links {
    routes.get_or_insert((link.from, min(link.to, hub_count)), []).push(index)
  }

  for k in 0..dimension {
    var leftovers = net_pulls(links, hub_count, k)
    for branch in reverse @branches {
      next = branch.next else hub_count
      leftover = leftovers[branch.hub]
      route = routes[(min(branch.hub, next), max(branch.hub, next))]
      share_out(edit links, route, k, if branch.hub < next { leftover.neg() } else { leftover })
      if next < hub_count { leftovers[next] = leftovers[next].add(leftover) }
    }
  }
}

// Adds `amount` to coordinate k of the pulls along a route, in proportion to their links' weights.
fn share_out(edit links: [PullingLink], route: [Size], k: Size, take amount: Integer) {
  var strength = Integer.from_int(0)
  for index in route { strength = strength.add(links[index].weight) }
  for index in route {
    edit link = links[index]
    share = amount.mul(link.weight).div_rem_floor(strength) else panic("weights are positive")
    link.pull[k] = link.pull[k].add(share.quotient)
    amount = amount.sub(share.quotient)
    strength = strength.sub(link.weight)
  }
}

fn least_exponent(numbers: [F64]) -> Int { numbers.map(x => x.frexp().1).min() else 0 }

// Returns x as a whole number of 2^unit, rounded down.
fn whole(x: F64, unit: Int) -> Integer { product(x, 1.0, unit) }

fn product(a: F64, b: F64, unit: Int) -> Integer {
  digits = digits_of(a).mul(digits_of(b))
  shift = a.frexp().1 + b.frexp().1 - 2 * 53 - unit
  if shift >= 0 { digits.shl(shift) } else { digits.shr(-shift) }
}

fn digits_of(x: F64) -> Integer {
  Integer.from_float(x.frexp().0.ldexp(53)) else panic("only finite numbers give a floor")
}
