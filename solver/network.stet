// Hubs, points and the links among them, in the form that the search works on.
//
// Hubs and points are both nodes, and the hubs are numbered first. A layout is a Vectors with a
// position for every node.

import ./precise { Cost, Wide }
import ./scaling
import ./vectors { Vectors, largest, length, normalize, set_difference }

// Since hubs come first, `to` is a hub only if `from` is one too.
pub data Link { from: Size, to: Size, weight: F64 } where from < to and weight > 0.0

pub data Network { hub_count: Size, links: List<Link> }

pub fn Network.is_hub(self, node: Size) -> Bool { node < @hub_count }

// It's 0 if there are no links.
pub fn Network.heaviest_weight(self) -> F64 {
  var heaviest = 0.0
  for link in @links { heaviest = max(heaviest, link.weight) }
  heaviest
}

// Returns the weights in a unit that makes the heaviest about 1, so that their sums can't overflow.
// The unit is a power of two, which keeps ties exact.
pub fn Network.scaled_weights(self) -> List<F64> {
  exponent = @heaviest_weight().frexp().1
  @links.map(link => link.weight.ldexp(-exponent))
}

// Returns a network with the same best layouts, in which no link between hubs has more than twice
// the weight of all the links to points. One that outweighs those has no length in a best layout:
// squeezing out the slab between its ends moves no hub by more than its length, and stretches no
// other link between hubs.
pub fn Network.eased(self) -> Network {
  limit = 2.0 * @links.sum(link => if @is_hub(link.to) { 0.0 } else { link.weight })
  links = @links.map(link => {
    if @is_hub(link.to) { Link { ..link, weight: min(link.weight, limit) } } else { link }
  })

  Network { hub_count: @hub_count, links }
}

pub fn Link.length(self, layout: Vectors) -> Wide {
  precise.distance(layout.at(@from), layout.at(@to))
}

// Returns the total weighted distance, which isn't finite if it's too large for an F64.
pub fn Network.total(self, layout: Vectors) -> F64 {
  claim identical(result, @spec_total(layout))

  var total = Cost.new()
  for done, link in @links {
    invariant identical(total, sum_of(@terms(layout)[..done]))

    total = total.plus_link(link.weight, layout.at(link.from), layout.at(link.to))
  }

  total.value()
}

pub spec fn Network.spec_total(self, layout: Vectors) -> F64 { sum_of(@terms(layout)).value() }

// What one link adds to a total: its weight times the distance between two positions.
pub spec data Term { weight: F64, from: List<F64>, to: List<F64> }

pub spec fn Network.terms(self, layout: Vectors) -> [Term] {
  @links.map(link => Term {
    weight: link.weight,
    from: layout.row(link.from),
    to: layout.row(link.to),
  })
}

pub spec fn sum_of(terms: [Term]) -> Cost {
  last = terms.last() else return Cost.new()
  if not last.from.size == last.to.size <= Size.max_items() { return Cost.new() }
  sum_of(terms[..terms.size - 1]).plus_link(last.weight, last.from, last.to)
}

// Returns how much the total rises from one layout to another. It's worked out from how far the
// hubs move, so it sees a small move even when a distant outlier makes the two totals look equal.
pub fn Network.rise(self, before: Vectors, after: Vectors) -> F64 {
  var rise = Cost.new()
  var span = List.filled(before.dimension, 0.0), stretch = List.filled(before.dimension, 0.0)
  var new_span = List.filled(before.dimension, 0.0)
  for link in @links {
    set_difference(edit span, before.at(link.from), before.at(link.to))
    set_difference(edit new_span, after.at(link.from), after.at(link.to))
    set_difference(edit stretch, before.at(link.to), after.at(link.to))
    for k in 0..stretch.size {
      stretch[k] -= after.at(link.from)[k] - before.at(link.from)[k]
    }

    // For lengths a and b, b - a is (b² - a²) / (b + a).
    scale = scaling.scale_for_squaring(max(largest(span), largest(new_span)))
    for edit x in span { x *= scale }
    for edit x in new_span { x *= scale }
    lengths = length(span) + length(new_span)
    if lengths == 0.0 { continue }
    for k, change in stretch {
      rise.add_change(link.weight, change, (span[k] + new_span[k]) / lengths)
    }
  }

  rise.value()
}

// Says whether the total falls by more than rounding in `rise` could account for. Putting a lone
// hub on a point that outweighs the rest always does.
pub fn Network.surely_falls(self, before: Vectors, after: Vectors) -> Bool {
  moves =
    List.filled_by(before.count, node => precise.distance(before.at(node), after.at(node)).high)

  // In this unit of weight, the longest move's saving can't underflow.
  power = -@heaviest_weight().frexp().1 - largest(moves).frexp().1 / 2
  links = @links.map(link => Link { ..link, weight: max(link.weight.ldexp(power), 5e-324) })
  work = links.sum(link => {
    is_closed =
      before.at(link.from) == before.at(link.to) and after.at(link.from) == after.at(link.to)
    if is_closed { 0.0 } else { link.weight * (moves[link.from] + moves[link.to]) }
  })

  Network { ..self, links }.rise(before, after) < -1e-13 * work
}

// Sets `out` to how the link's span changes when the hubs move. `moves` has a vector for each hub.
pub fn Link.set_stretch(self, edit out: [F64], moves: Vectors) {
  if @to < moves.count {
    set_difference(edit out, moves.at(@from), moves.at(@to))
  } else {
    for k, x in moves.at(@from) { out[k] = -x }
  }
}

// Returns the sum of the pulls on each hub, where a link's pull is its weight times its strain.
pub fn Network.net_pulls(self, weights: [F64], strains: Vectors) -> Vectors {
  dimension = strains.dimension
  var sums = List.filled(@hub_count * dimension, Wide {})
  for index, link in @links {
    for k, x in strains.at(index) {
      sums[link.from * dimension + k].add(weights[index] * x)
      if @is_hub(link.to) { sums[link.to * dimension + k].add(-weights[index] * x) }
    }
  }

  Vectors { count: @hub_count, dimension, values: sums.map(sum => sum.value()) }
}

// Returns a unit vector along each link, or zeros for a link that has no length.
pub fn Network.directions(self, layout: Vectors) -> Vectors {
  var directions = Vectors.zeros(@links.size, layout.dimension)
  for index, link in @links {
    edit direction = directions.at(index)
    set_difference(edit direction, layout.at(link.from), layout.at(link.to))
    normalize(edit direction)
  }

  directions
}
