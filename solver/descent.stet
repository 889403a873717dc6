// The accepted layout. Every step is offered here, and taken only if it doesn't raise the total.

import ./network { Network }
import ./vectors { Vectors }

pub type Descent {
  pub readonly network: Network,
  pub readonly layout: Vectors,
  // The total at the start, and after each accepted step.
  pub readonly totals: List<F64>,
}
  claim @totals.size > 0 and identical(@totals[@totals.size - 1], @network.total(@layout))
  claim every step in 1..@totals.size { @totals[step] <= @totals[step - 1] }

pub fn Descent.new(take network: Network, take start: Vectors) -> Descent {
  totals: List<F64> = [network.total(start)]
  Descent { network, layout: start, totals }
}

pub fn Descent.total(self) -> F64 { @totals[@totals.size - 1] }

// Returns true if the layout is now the accepted one.
pub fn Descent.offer(edit self, take layout: Vectors) -> Bool {
  if layout == @layout { return true }

  // Written this way round, both tests refuse a NaN.
  if not @network.rise(@layout, layout) <= 0.0 { return false }
  total = @network.total(layout)
  if not total <= @total() { return false }

  @layout = layout
  @totals.push(total)
  true
}
