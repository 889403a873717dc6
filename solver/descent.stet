// The accepted layout. Every step is offered here, and taken only if it doesn't raise the total.

import ./network { Network }
import ./vectors { Vectors }

pub type Descent {
  pub readonly network: Network,
  pub readonly start: ProofOnly<Vectors>,
  pub readonly layout: Vectors,
  // The total at the start, and after each accepted step.
  pub readonly totals: List<F64>,
}
  claim @totals.size > 0 and identical(@totals[@totals.size - 1], @network.spec_total(@layout))
  claim every step in 1..@totals.size { @totals[step] <= @totals[step - 1] }
  claim identical(@totals[0], @network.spec_total(@start))
  // No step lowers the total by moving a fixed point.
  claim @layout.agrees_from(@network.hub_count, @start)

pub fn Descent.new(take network: Network, take start: Vectors) -> Descent {
  totals: List<F64> = [network.total(start)]
  Descent { network, start: proof_only(start), layout: start, totals }
}

pub spec fn Descent.has_origin_of(self, other: Descent) -> Bool {
  identical(@network, other.network) and identical(@start, other.start)
}

pub fn Descent.total(self) -> F64 { @totals[@totals.size - 1] }

// Returns true if the layout is now the accepted one.
pub fn Descent.offer(edit self, take layout: Vectors) -> Bool {
  proved require layout.agrees_from(@network.hub_count, @start)

  if layout == @layout { return true }

  // Written this way round, both tests refuse a NaN.
  if not @network.rise(@layout, layout) <= 0.0 { return false }
  total = @network.total(layout)
  if not total <= @total() { return false }

  @layout = layout
  @totals.push(total)
  true
}
