// Hubs, points and the links among them, in the form that the search works on.
//
// Hubs and points are both nodes, and the hubs are numbered first. A layout is a Vectors with a
// position for every node.

import ./precise { Wide }
import ./vectors { Vectors, length, set_difference }

// Since hubs come first, `to` is a hub only if `from` is one too.
pub data Link { from: Size, to: Size, weight: F64 } where from < to and weight > 0.0

pub data Network { hub_count: Size, links: List<Link> }

pub fn Network.is_hub(self, node: Size) -> Bool { node < @hub_count }

// It's 0 if there are no links.
pub fn Network.heaviest_weight(self) -> F64 {
  var heaviest = 0.0
  for link in @links { heaviest = max(heaviest, link.weight) }
  heaviest
}

pub fn Link.length(self, layout: Vectors) -> Wide {
  precise.distance(layout.at(@from), layout.at(@to))
}

// Returns the total weighted distance, which isn't finite if it's too large for an F64.
pub fn Network.total(self, layout: Vectors) -> F64 {
  var total = Wide {}
  for link in @links { total.add_product(link.weight, link.length(layout)) }
  total.value()
}

// Returns how much the total rises from one layout to another. It's worked out from how far the
// hubs move, so it sees a small move even when a distant outlier makes the two totals look equal.
pub fn Network.rise(self, before: Vectors, after: Vectors) -> F64 {
  var rise = Wide {}
  var span = List.filled(before.dimension, 0.0), stretch = List.filled(before.dimension, 0.0)
  var new_span = List.filled(before.dimension, 0.0)
  for link in @links {
    set_difference(edit span, before.at(link.from), before.at(link.to))
    set_difference(edit new_span, after.at(link.from), after.at(link.to))
    set_difference(edit stretch, before.at(link.to), after.at(link.to))
    for k in 0..stretch.size {
      stretch[k] -= after.at(link.from)[k] - before.at(link.from)[k]
    }

    // For lengths a and b, b - a is (b² - a²) / (b + a). The halves keep the sums from overflowing.
    mean_length = length(span) / 2.0 + length(new_span) / 2.0
    if mean_length == 0.0 { continue }
    for k, change in stretch {
      rise.add(link.weight * (change * ((span[k] / 2.0 + new_span[k] / 2.0) / mean_length)))
    }
  }

  rise.value()
}
