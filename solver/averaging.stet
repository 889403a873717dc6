// Repeated distance-weighted averaging (Weiszfeld's method), for all of a group's hubs at once.
//
// A hub's neighbors count by weight over length, which has no value once a hub is on a point or on
// another hub, and would hold it there for good. So each length is softened to
// sqrt(length² + softness²), which lets a hub leave a place that's too weak to hold it. The
// softness shrinks as the hubs settle.
//
// This only proposes layouts and pulls. descent.stet decides which layouts are accepted.

import ./bound { Strains }
import ./elimination { Plan }
import ./network { Network }
import ./precise { Wide }
import ./step { Links, Step, Weighting, cheaper_weighting, softened_length }
import ./vectors { Vectors, length }

// Lengths are rescaled so that the largest coordinate is about 2 to this power. A stiffness is then
// in range even for a link that's shorter by a factor of 1e308.
const top_exponent = 300

// The softness shrinks once a round moves no link by more than this share of its softened length,
// or else after this many rounds.
const calm = 0.2
const patience = 50

// A link that holds its ends together with a strain of s is left with a length of about
// softness / sqrt(1 - s²). This many times the softness covers any s up to 1 - 1e-10.
const closing_reach = 1e5

// The span between two hubs is only known to about 1e-32 of their distance from the origin, and a
// softness near that would leave only rounding in its pull. So it keeps this share of that
// distance.
const least_shared_softness = 1e-21

pub type Averaging {
  plan: Plan,
  // Lengths here are the caller's times 2^exponent.
  exponent: Int,
  // The weights of `Network.eased`, since the rounding in a far heavier link's pull would swamp the
  // other pulls. Each is the given share of its link's own weight.
  weights: List<F64>,
  shares: List<F64>,
  // A hub's position is its entry in `layout` plus that in `remainders`. The second part tells a
  // hub from a point that it's nearer to than one F64 is to the next.
  layout: Vectors,
  remainders: Vectors,
  // The softness for the next round, and that of the round before.
  softness: F64,
  last_softness: F64,
  least_softness: F64,
  rounds_at_softness: Size = 0,
  weighting: Weighting = :plain,
  // Each link's latest pull, divided by its entry in `weights`.
  tautness: Strains,
}

// Some link has to have a length in `start`.
pub fn Averaging.new(network: Network, start: Vectors) -> Averaging {
  var largest = 0.0, smallest = F64.infinity(), longest = 0.0
  for x in start.values {
    largest = max(largest, x.abs())
    if x != 0.0 { smallest = min(smallest, x.abs()) }
  }

  exponent = top_exponent - largest.frexp().1
  layout = Vectors { ..start, values: start.values.map(x => x.ldexp(exponent)) }
  for link in network.links { longest = max(longest, link.length(layout).high) }

  eased = network.eased()
  Averaging {
    plan: Plan.new(network),
    exponent,
    weights: eased.scaled_weights(),
    shares: List.filled_by(eased.links.size, i => eased.links[i].weight / network.links[i].weight),
    layout,
    remainders: Vectors.zeros(network.hub_count, start.dimension),
    softness: longest,
    last_softness: longest,
    // Two different points are at least 1e-16 of the smallest coordinate apart.
    least_softness: max(1e-22 * smallest.ldexp(exponent), 1e-280),
    tautness: Strains.capped(Vectors.zeros(network.links.size, start.dimension)),
  }
}

pub spec fn Averaging.has_hubs(self, count: Int, dimension: Int) -> Bool {
  @remainders.values.size == count * dimension
}

// Says whether the softness has become too small for more rounds to help.
pub fn Averaging.is_exhausted(self) -> Bool { @softness < @least_softness }

// Returns `layout` with the hubs moved to where the averaging has them.
pub fn Averaging.proposal(self, take layout: Vectors) -> Vectors {
  claim every hub_count: Size {
    if @has_hubs(hub_count, (old layout).dimension) { result.agrees_from(hub_count, old layout) }
  }

  for at in 0..@remainders.values.size { layout.values[at] = @layout.values[at].ldexp(-@exponent) }
  layout
}

// Returns each link's latest pull, divided by its own weight.
pub fn Averaging.strains(self) -> Strains {
  var strains = copy @tautness.vectors
  for index, share in @shares {
    for edit x in strains.at(index) { x *= share }
  }

  Strains.capped(strains)
}

// Returns the links that may have a length only because of the softness, the shortest first.
pub fn Averaging.closing_links(self, network: Network) -> List<Size> {
  spans = @spans(network)
  softnesses = @softnesses(network, @softness)
  var closing = List<Size>()
  for index in 0..spans.count {
    if length(spans.at(index)) <= closing_reach * softnesses[index] { closing.push(index) }
  }

  closing.sort_by(index => length(spans.at(index)))
  closing
}

pub fn Averaging.round(edit self, network: Network) {
  last_softnesses = @softnesses(network, @last_softness)
  var directions = @spans(network), lengths = List<F64>()
  for index in 0..directions.count {
    softened = softened_length(directions.at(index), last_softnesses[index])
    for edit x in directions.at(index) { x /= softened }
    lengths.push(softened)
  }

  links = Links {
    weights: @weights,
    lengths,
    directions,
    tautness: @tautness.vectors,
    last_softnesses,
    softnesses: @softnesses(network, @softness),
  }

  step = Step.new(network, @plan, links, @weighting)
  share = step.safe_share(network, links)

  var stretch = List.filled(@layout.dimension, 0.0), unrest = 0.0
  for index, link in network.links {
    link.set_stretch(edit stretch, step.moves)
    unrest = max(unrest, length(stretch) / links.lengths[index])
  }

  if @weighting is :plain {
    @weighting = cheaper_weighting(network, @plan, @layout.dimension, step.passes)
  }

  // Rounding among taut links can leave moves that aren't finite, and even 0 times those would
  // spoil the layout for good. Their strains are dropped, so the next round is a plain average.
  if share > 0.0 { @advance(step.moves, share) }
  @tautness = Strains.capped(take step.strains)
  @last_softness = @softness
  @rounds_at_softness += 1
  if unrest <= calm or @rounds_at_softness == patience {
    @softness /= 10.0
    @rounds_at_softness = 0
  }
}

// Returns the softness that each link gets when the group's is `softness`.
fn Averaging.softnesses(self, network: Network, softness: F64) -> List<F64> {
  network.links.map(link => {
    if not network.is_hub(link.to) { return softness }
    max(softness, least_shared_softness * length(@layout.at(link.from)))
  })
}

// Returns the vector from each link's `from` to its `to`, with more digits than `proposal` gives.
pub fn Averaging.spans(self, network: Network) -> Vectors {
  var spans = Vectors.zeros(network.links.size, @layout.dimension)
  for index, link in network.links {
    edit span = spans.at(index)
    link.set_stretch(edit span, @remainders)
    for k in 0..span.size { span[k] += @layout.at(link.to)[k] - @layout.at(link.from)[k] }
  }

  spans
}

fn Averaging.advance(edit self, moves: Vectors, share: F64) {
  for at, move in moves.values {
    var position = Wide { high: @layout.values[at], low: @remainders.values[at] }
    position.add(share * move)
    parts = precise.sum(position.high, position.low)
    @layout.values[at] = parts.high
    @remainders.values[at] = parts.low
  }
}
