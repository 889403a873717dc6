// Finds where hubs come to rest when every link is a spring. That puts each hub at the weighted
// average of its neighbors, for all the hubs at once.
//
// It's Gaussian elimination, arranged so that stiffnesses are only ever added. A link of almost no
// length is far stiffer than the rest, and a subtraction would wipe them out.

import ./elimination { Plan }
import ./network { Network }
import ./vectors { Vectors, add_scaled }

// Each hub's total stiffness, and each tie's, as they are when the hub is taken out.
pub type Springs { totals: List<F64>, ties: List<F64> }

pub fn Springs.new(network: Network, plan: Plan, stiffness: [F64]) -> Springs {
  var anchoring = List.filled(network.hub_count, 0.0), ties = List.filled(plan.later.size, 0.0)
  for index, link in network.links {
    if plan.tie_of[index] is some(tie) {
      ties[tie] += stiffness[index]
    } else {
      anchoring[link.from] += stiffness[index]
    }
  }

  // While a hub is being taken out, `shares` has each neighbor's share of its total stiffness.
  var totals = List.filled(network.hub_count, 0.0), shares = List.filled(network.hub_count, 0.0)
  for turn in plan.turns {
    total = anchoring[turn.hub] + ties[turn.first_tie..turn.end_tie].sum()
    totals[turn.hub] = total
    for tie in turn.first_tie..turn.end_tie { shares[plan.later[tie]] = ties[tie] / total }
    for tie in turn.first_tie..turn.end_tie {
      neighbor = plan.turns[plan.turn_of[plan.later[tie]]]
      strength = ties[tie]
      anchoring[neighbor.hub] += strength * (anchoring[turn.hub] / total)
      for onward in neighbor.first_tie..neighbor.end_tie {
        ties[onward] += strength * shares[plan.later[onward]]
      }
    }

    for tie in turn.first_tie..turn.end_tie { shares[plan.later[tie]] = 0.0 }
  }

  Springs { totals, ties }
}

// Returns how far each hub moves under the given force on each.
pub fn Springs.moves(self, plan: Plan, forces: Vectors) -> Vectors {
  var moves = copy forces, own = List.filled(forces.dimension, 0.0)
  for turn in plan.turns {
    for edit x in moves.at(turn.hub) { x /= @totals[turn.hub] }
    own.copy_from(moves.at(turn.hub))
    for tie in turn.first_tie..turn.end_tie {
      add_scaled(edit moves.at(plan.later[tie]), @ties[tie], own)
    }
  }

  for turn in reverse plan.turns {
    own.copy_from(moves.at(turn.hub))
    for tie in turn.first_tie..turn.end_tie {
      add_scaled(edit own, @ties[tie] / @totals[turn.hub], moves.at(plan.later[tie]))
    }

    moves.at(turn.hub).copy_from(own)
  }

  moves
}
