// One round's move.
//
// Plain averaging treats a link as a spring, which pulls harder as it's stretched. But a taut link
// already pulls with its whole weight, and only resists being turned. So plain averaging stops
// short, often by far. Here each link is slackened along its length by how taut it was last round
// (the primal-dual Newton method of Chan, Golub and Mulet), and averaging is repeated, by conjugate
// gradients, until the hubs are at rest on those links. With no strains yet, it's plain averaging.

import ./elimination { Plan }
import ./network { Network }
import ./springs { Springs }
import ./vectors { Vectors, add_scaled, dot, length }

// A link keeps this share of its stiffness however taut it is, so that a hub between two equal and
// opposite pulls still has a place to rest.
const least_stiffness = 1e-13

// Averaging stops once one more pass would change the strains by under this share of what the round
// has, or after this many passes. Whatever remains is left for the next round.
const accuracy = 1e-3
const max_passes = 200

// The links as they are at the start of a round.
pub data Links {
  weights: [F64],
  // The lengths, softened by `last_softnesses`, and the spans divided by them.
  lengths: List<F64>,
  directions: Vectors,
  // Last round's strains, none longer than 1.
  tautness: read Vectors,
  last_softnesses: List<F64>,
  softnesses: List<F64>,
}

// How far each hub moves, and the strains that the links then have.
pub data Step { moves: Vectors, strains: Vectors, passes: Size }

// How a neighbor counts in an average. :plain counts it the same in every direction. :slackened
// counts it less along a taut link, and needs only a pass or two, but its cost grows with the cube
// of the dimension.
pub type Weighting = plain | slackened

// Returns the weighting that should be cheaper, if a plain step takes this many passes.
pub fn cheaper_weighting(network: Network, plan: Plan, dimension: Size, passes: Size) -> Weighting {
  d = F64(dimension)
  links = F64(network.links.size)
  pass_cost = (10.0 * links + 2.0 * F64(plan.later.size)) * d
  slackened_cost = plan.product_count() * d * d * d + links * d * d + pass_cost
  if slackened_cost < F64(passes) * pass_cost { :slackened } else { :plain }
}

pub fn Step.new(network: Network, plan: Plan, links: Links, weighting: Weighting) -> Step {
  springs = links.springs(network, plan, weighting)

  // The strains are added up beside the moves, and not worked out from them at the end, because a
  // stiff link would magnify the rounding in its hubs' moves.
  var moves = Vectors.zeros(network.hub_count, links.directions.dimension)
  var strains = links.strains_before_moving(), changes = copy links.directions
  var unbalanced = network.net_pulls(links.weights, strains)
  var heading = copy moves, last_energy = F64.infinity(), passes: Size = 0
  loop {
    averaged = springs.moves(plan, unbalanced)
    links.set_strain_changes(edit changes, network, averaged, weighting)
    goal = max(accuracy * largest_difference(strains, links.tautness), F64.epsilon())
    if passes == max_passes or changes.values.all(x => x.abs() <= goal) {
      // Ending on an average leaves the pulls balanced, however few the passes were.
      add_scaled(edit moves.values, 1.0, averaged.values)
      add_scaled(edit strains.values, 1.0, changes.values)
      break
    }

    energy = dot(unbalanced.values, averaged.values)
    momentum = energy / last_energy
    for at, x in averaged.values { heading.values[at] = x + momentum * heading.values[at] }
    last_energy = energy

    links.set_strain_changes(edit changes, network, heading, :slackened)
    relief = network.net_pulls(links.weights, changes)
    amount = -energy / dot(relief.values, heading.values)
    if not (amount.is_finite() and amount > 0.0) {
      // Rounding or underflow has swamped what's left to do, so this counts as running out.
      passes = max_passes
      continue
    }

    add_scaled(edit moves.values, amount, heading.values)
    add_scaled(edit strains.values, amount, changes.values)
    add_scaled(edit unbalanced.values, amount, relief.values)
    passes += 1
  }

  Step { moves, strains, passes }
}

// A softness that has just shrunk is treated as a small change to the last one, as the moves are.
// One step then closes up a held link by the right amount, where it would otherwise take several.
fn Links.strains_before_moving(self) -> Vectors {
  var strains = copy @directions
  for index, softened in @lengths {
    last = @last_softnesses[index]
    tightening = (last / softened) * ((last - @softnesses[index]) / softened)
    add_scaled(edit strains.at(index), tightening, @tautness.at(index))
  }

  strains
}

fn Links.springs(self, network: Network, plan: Plan, weighting: Weighting) -> Springs {
  if weighting is :plain {
    return Springs.new(network, plan, 1, (edit block, index) => {
      block[0] += @weights[index] / @lengths[index]
    })
  }

  dimension = @directions.dimension
  var row = List.filled(dimension, 0.0)
  Springs.new(network, plan, dimension, (edit block, index) => {
    for k in 0..dimension {
      row.fill(0.0)
      row[k] = 1.0
      @slacken(edit row, index)
      add_scaled(edit block.chunk(k, dimension), @weights[index] / @lengths[index], row)
    }
  })
}

fn largest_difference(a: Vectors, b: Vectors) -> F64 {
  var largest = 0.0
  for at, x in a.values { largest = max(largest, (x - b.values[at]).abs()) }
  largest
}

// Sets `changes` to how each link's strain would change with the given moves.
fn Links.set_strain_changes(
  self,
  edit changes: Vectors,
  network: Network,
  moves: Vectors,
  weighting: Weighting,
) {
  for index, link in network.links {
    edit change = changes.at(index)
    link.set_stretch(edit change, moves)
    for edit x in change { x /= @lengths[index] }
    if weighting is :slackened { @slacken(edit change, index) }
  }
}

// Takes out of a spring's change in strain the part that a taut link wouldn't have.
fn Links.slacken(self, edit change: [F64], index: Size) {
  direction = @directions.at(index)
  tautness = @tautness.at(index)
  along_direction = (1.0 - least_stiffness) / 2.0 * dot(change, direction)
  along_tautness = (1.0 - least_stiffness) / 2.0 * dot(change, tautness)
  for k in 0..change.size {
    change[k] -= along_direction * tautness[k] + along_tautness * direction[k]
  }
}

// Returns the share of the moves to make: the first of 1, 1/2, 1/4 and so on that doesn't raise the
// total of the softened lengths.
pub fn Step.safe_share(self, network: Network, links: Links) -> F64 {
  var stretch = List.filled(@moves.dimension, 0.0), span = List.filled(@moves.dimension, 0.0)
  var new_span = List.filled(@moves.dimension, 0.0), share = 1.0
  while share > F64.epsilon() {
    var rise = 0.0, activity = 0.0
    for index, link in network.links {
      link.set_stretch(edit stretch, @moves)
      for k, x in links.directions.at(index) {
        span[k] = links.lengths[index] * x
        new_span[k] = span[k] + share * stretch[k]
      }

      // As in Network.rise, this keeps the digits that a difference of the lengths would lose.
      softness = links.softnesses[index]
      both = softened_length(span, softness) + softened_length(new_span, softness)
      for k, x in new_span { span[k] = (span[k] + x) / both }
      rise += links.weights[index] * dot(stretch, span)
      activity += links.weights[index] * length(stretch)
    }

    // A rise that could be rounding mustn't hold back a part of the network that's much lighter.
    if rise <= 16.0 * F64.epsilon() * activity { return share }
    share /= 2.0
  }

  0.0
}

pub fn softened_length(span: [F64], softness: F64) -> F64 { length([length(span), softness]) }
