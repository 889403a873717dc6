// What the search made of one group of linked hubs.

import ./descent { Descent }
import ./groups { Group }
import ./search { search }
import ./totals { is_history }
import ./vectors { Vectors }

pub type Outcome {
  pub readonly group: Group,
  pub readonly layout: Vectors,
  // The total at the start, and after each accepted step.
  pub readonly totals: List<F64>,
  // Each link's pull, as a share of its weight.
  pub readonly strains: Vectors,
  // No layout has a total under this.
  pub readonly floor: F64,
}
  claim is_history(@totals, @group, @layout)

// Searches for the group's best layout. Returns none if the total of its start is too large.
pub fn Outcome.of(take group: Group, tolerance: F64, max_rounds: Size?) -> Outcome? {
  proved require group.network.hub_count == group.hubs.size
  claim if result is some(outcome) { identical(outcome.group, old group) }

  descent = Descent.new(group.network, group.start)
  if not descent.total().is_finite() { return none }
  found = search(descent, tolerance, max_rounds)
  Outcome {
    group,
    layout: found.descent.layout,
    totals: found.descent.totals,
    strains: found.strains.vectors,
    floor: found.floor,
  }
}

pub fn Outcome.surely_saves(self) -> Bool { @group.network.surely_falls(@group.start, @layout) }

// Puts the hubs back at their start. The pulls and the floor are still those that were found.
pub fn Outcome.take_back(edit self) {
  claim identical(@group, old @group)

  @layout = @group.start
  @totals.truncate(1)
}
