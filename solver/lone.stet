// The rule for a lone hub: it belongs exactly on a fixed point when that point's weight outweighs
// the combined pull of the rest. The hub is node 0.

import math
import sorted
import ./network { Network }
import ./vectors { Vectors, dot, length, normalize, set_difference }

// The hub on a point that holds it, and the strains that show it.
pub data Hold { layout: Vectors, strains: Vectors }

// A hub that is pulled off comes with the combined pull of the other points, which leads toward the
// best place.
type Trial = holds(Hold) | pulled_off(List<F64>)

fn try_point(network: Network, take layout: Vectors, point: Size) -> Trial {
  claim if result is :holds(hold) { hold.layout.agrees_from(1, old layout) }

  layout.copy_within(point, 0)
  var strains = network.directions(layout)
  weights = network.scaled_weights()
  pull = network.net_pulls(weights, strains).values

  // Points in the same place hold the hub together.
  var holding = List<Size>()
  for index, link in network.links {
    if layout.at(link.to) == layout.at(0) { holding.push(index) }
  }

  weight = math.exact_sum(holding.map(index => weights[index]))
  if weight == 0.0 or not length(pull) <= weight { return :pulled_off(pull) }
  for index in holding {
    for k, x in pull { strains.at(index)[k] = -x / weight }
  }

  :holds(Hold { layout, strains })
}

// Tries the point that's nearest to the hub in `layout`.
pub fn nearest_hold(network: Network, layout: Vectors) -> Hold? {
  claim if result is some(hold) { hold.layout.agrees_from(1, layout) }

  var span = List.filled(layout.dimension, 0.0), nearest = 1, least = F64.infinity()
  for point in 1..layout.count {
    set_difference(edit span, layout.at(0), layout.at(point))
    distance = length(span)
    if distance < least { (nearest, least) = (point, distance) }
  }

  :holds(hold) = try_point(network, layout, nearest) else return none
  hold
}

// Says whether the pulls cancel on a hub whose links have these spans. No point elsewhere can then
// outweigh the rest by more than a tie, since the hub would be pulled toward it.
pub fn is_at_rest(network: Network, take spans: Vectors) -> Bool {
  for index in 0..spans.count { normalize(edit spans.at(index)) }
  weights = network.scaled_weights()
  length(network.net_pulls(weights, spans).values) <= 1e-13 * weights.sum()
}

// A quick search gives up once a try fails to rule out half of the points, which never happens if
// they lie along a line. A thorough one always finds the point, but may have to try them all.
pub type Effort = quick | thorough

// Looks for a point that holds the hub by bisection. Averaging can't be relied on near a line,
// since the total may be all but level for a long way, and the nearest point needn't be the right
// one.
pub fn bisect(network: Network, layout: Vectors, effort: Effort) -> Hold? {
  claim if result is some(hold) { hold.layout.agrees_from(1, layout) }

  var candidates = List.filled_by(network.links.size, i => Candidate { point: i + 1, ahead: 0.0 })
  var point: Size = 1, span = List.filled(layout.dimension, 0.0), is_first = true
  loop {
    pull = match try_point(network, copy layout, point) {
      :holds(hold) => return hold
      :pulled_off(pull) => pull
    }

    // The best place is on the side that the hub is pulled to.
    size = length(pull)
    direction = pull.map(x => x / size)
    for edit candidate in candidates {
      set_difference(edit span, layout.at(point), layout.at(candidate.point))
      candidate.ahead = dot(direction, span)
    }

    count = candidates.size
    candidates.retain(candidate => candidate.ahead > 0.0)
    if candidates.is_empty() { return none }
    if effort is :quick and not is_first and candidates.size > count / 2 { return none }

    middle = candidates.size / 2
    sorted.select_nth(edit candidates, middle, (a, b) => a.ahead < b.ahead)
    point = candidates[middle].point
    is_first = false
  }
}

data Candidate { point: Size, ahead: F64 }
