// Finds where hubs come to rest when every link is a spring. That puts each hub at the weighted
// average of its neighbors, for all the hubs at once.
//
// A stiffness is a square block. With a width of 1 it's a plain number, the same in every
// direction, and with a row for each coordinate it can differ by direction.
//
// This is Gaussian elimination, arranged so that stiffnesses are only ever added. A link of almost
// no length is far stiffer than the rest, and a subtraction would wipe them out.

import ./blocks
import ./elimination { Plan }
import ./network { Network }
import ./vectors { Vectors }

pub type Springs {
  width: Size,
  // The factors of each hub's total stiffness, as it is when the hub is taken out.
  totals: Vectors,
  // Each tie's share of that total.
  shares: Vectors,
}

// `add_stiffness` adds the stiffness of the link with a given index to a block.
pub fn Springs.new(
  network: Network,
  plan: Plan,
  width: Size,
  add_stiffness: fn(edit [F64], Size),
) -> Springs {
  area = width * width
  var anchoring = Vectors.zeros(network.hub_count, area)
  var ties = Vectors.zeros(plan.later.size, area)
  for index, link in network.links {
    if plan.tie_of[index] is some(tie) {
      add_stiffness(edit ties.at(tie), index)
    } else {
      add_stiffness(edit anchoring.at(link.from), index)
    }
  }

  var totals = Vectors.zeros(network.hub_count, area), shares = Vectors.zeros(ties.count, area)
  var anchored_share = List.filled(area, 0.0), strength = List.filled(area, 0.0)

  // While a hub is being taken out, this has its tie to each of its neighbors.
  var tie_to = List<Size?>.filled(network.hub_count, none)
  for turn in plan.turns {
    edit total = totals.at(turn.hub)
    total.copy_from(anchoring.at(turn.hub))
    for tie in turn.first_tie..turn.end_tie { vectors.add_scaled(edit total, 1.0, ties.at(tie)) }
    blocks.factor(edit total, width)

    anchored_share.copy_from(anchoring.at(turn.hub))
    blocks.divide(edit anchored_share, total, width)
    for tie in turn.first_tie..turn.end_tie {
      shares.at(tie).copy_from(ties.at(tie))
      blocks.divide(edit shares.at(tie), total, width)
      tie_to[plan.later[tie]] = tie
    }

    // Each neighbor's tie is handed on to the others and to the fixed points, by their shares.
    for tie in turn.first_tie..turn.end_tie {
      neighbor = plan.turns[plan.turn_of[plan.later[tie]]]
      strength.copy_from(ties.at(tie))
      blocks.add_transposed_product(
        edit anchoring.at(neighbor.hub),
        strength,
        anchored_share,
        width,
      )
      for onward in neighbor.first_tie..neighbor.end_tie {
        other = tie_to[plan.later[onward]] else continue
        blocks.add_transposed_product(edit ties.at(onward), strength, shares.at(other), width)
      }
    }

    for tie in turn.first_tie..turn.end_tie { tie_to[plan.later[tie]] = none }
  }

  Springs { width, totals, shares }
}

// Returns how far each hub moves under the given force on each.
pub fn Springs.moves(self, plan: Plan, forces: Vectors) -> Vectors {
  var moves = copy forces, own = List.filled(forces.dimension, 0.0)
  for turn in plan.turns {
    own.copy_from(moves.at(turn.hub))
    for tie in turn.first_tie..turn.end_tie {
      blocks.add_transposed_product(edit moves.at(plan.later[tie]), @shares.at(tie), own, @width)
    }
  }

  for turn in reverse plan.turns {
    own.copy_from(moves.at(turn.hub))
    blocks.divide(edit own, @totals.at(turn.hub), @width)
    for tie in turn.first_tie..turn.end_tie {
      blocks.add_product(edit own, @shares.at(tie), moves.at(plan.later[tie]), @width)
    }

    moves.at(turn.hub).copy_from(own)
  }

  moves
}
