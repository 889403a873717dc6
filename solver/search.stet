// Searches for the best layout of one group, and keeps the best evidence of how good it is.

import ./averaging { Averaging }
import ./bound { Strains, Tree }
import ./descent { Descent }
import ./landing { land }
import ./lone
import ./precise
import ./vectors { Vectors, length, set_difference }

pub type Search {
  pub readonly descent: Descent,
  pub readonly strains: Strains,
  // No layout has a total under this.
  pub readonly floor: F64 = 0.0,
  tree: Tree,
  tolerance: F64,
  is_settled: Bool = false,
}

// About the finest tolerance that rounding lets a search meet.
const finest_tolerance = 1e-14

// A move is small beside another if it's under this share of it.
const small_move = 1e-4

pub fn search(take descent: Descent, wanted: F64, max_rounds: Size?) -> Search {
  claim if max_rounds is some(limit) { Averaging.round.calls.size <= limit }
  claim result.descent.has_origin_of(old descent)

  // A lone hub that stopped early could be nearer to another point than to the one that would hold
  // it. It only takes a few more rounds to go all the way.
  tolerance = if descent.network.hub_count == 1 { min(wanted, finest_tolerance) } else { wanted }
  strains = Strains.capped(Vectors.zeros(descent.network.links.size, descent.layout.dimension))
  tree = Tree.new(descent.network)
  var found = Search { descent, strains, tree, tolerance }
  found.run(max_rounds)
  found
}

fn Search.run(edit self, max_rounds: Size?) {
  claim if max_rounds is some(limit) { Averaging.round.calls.size <= limit }
  claim @descent.has_origin_of(old @descent)

  is_lone = @descent.network.hub_count == 1
  if is_lone and @accept_hold(lone.bisect(@descent.network, @descent.layout, :quick)) { return }

  @consider_pulls(Strains.capped(@descent.network.directions(@descent.layout)))
  if @is_settled or @descent.network.hub_count == 0 { return }

  var averaging = Averaging.new(@descent.network, @descent.layout), rounds = 0
  var may_be_held = is_lone
  while not (@is_settled or averaging.is_exhausted() or max_rounds == rounds) {
    invariant Averaging.round.calls.size == rounds
    invariant if max_rounds is some(limit) { rounds <= limit }
    invariant averaging.has_hubs(@descent.network.hub_count, @descent.layout.dimension)

    averaging.round(@descent.network)
    averaged = averaging.proposal(@descent.layout)
    if is_lone and @accept_hold(lone.nearest_hold(@descent.network, averaged)) { return }

    landed = land(@descent.network, averaged, averaging.closing_links(@descent.network))
    if not (@descent.offer(landed) or @descent.offer(averaged)) { @offer_small_moves(landed) }
    @consider_pulls(averaging.strains())

    // Points that differ in their last digits all look as near to the hub as rounding allows, so
    // only the averaging's finer position can show that none of them holds it.
    if may_be_held {
      may_be_held = not lone.is_at_rest(@descent.network, averaging.spans(@descent.network))
    }

    if may_be_held { @is_settled = false }
    rounds += 1
  }

  if may_be_held and averaging.is_exhausted() {
    _ = @accept_hold(lone.bisect(@descent.network, @descent.layout, :thorough))
  }
}

// The rounding in a distant hub's move can seem to cost more than all the nearer hubs save. So this
// offers a refused layout again without its longest moves, and so on down.
fn Search.offer_small_moves(edit self, take layout: Vectors) {
  proved require layout.agrees_from(@descent.network.hub_count, @descent.start)

  moves = List.filled_by(@descent.network.hub_count, hub => {
    precise.distance(@descent.layout.at(hub), layout.at(hub)).high
  })

  var limit = F64.infinity()
  while moves.filter(move => 0.0 < move < limit).max() is some(longest) {
    limit = small_move * longest
    for hub, move in moves {
      if not move < limit { layout.set(hub, @descent.layout.at(hub)) }
    }

    if @descent.offer(layout) { return }
  }
}

// Returns true if a lone hub is now on a point that holds it, which no more rounds could better.
fn Search.accept_hold(edit self, take found: lone.Hold?) -> Bool {
  proved require if found is some(hold) {
    hold.layout.agrees_from(@descent.network.hub_count, @descent.start)
  }

  hold = take found else return false
  if not @descent.offer(hold.layout) { return false }
  @consider_pulls(Strains.capped(hold.strains))
  true
}

fn Search.consider_pulls(edit self, take strains: Strains) {
  // Nothing can be saved then, and no link needs to pull.
  if @has_no_lengths() {
    @strains = Strains.capped(@descent.network.directions(@descent.layout))
    @is_settled = true
    return
  }

  total = @descent.total()
  floor = @tree.floor(@descent.network, @descent.layout, total, strains)

  // Of pulls that are about as good as each other, the newest fit the layout best. Floors that
  // are too small to have all their digits can't be told apart.
  margin = max(@tolerance, finest_tolerance) * total + F64.smallest_normal()
  if floor < @floor - margin { return }
  @strains = strains
  @floor = max(@floor, floor)

  // Any pulls would seem to close the gap of a total that has rounded to 0.
  @is_settled = total > 0.0 and total - floor <= @tolerance * total and @pulls_follow_links()
}

fn Search.has_no_lengths(self) -> Bool {
  layout = @descent.layout
  @descent.network.links.all(link => layout.at(link.from) == layout.at(link.to))
}

// Says whether each link that has a length pulls along itself with its whole weight.
//
// A small gap isn't enough to stop on. A distant outlier makes the total so large that a hub could
// be far from the other points and still be within the tolerance. This test ignores scale.
fn Search.pulls_follow_links(self) -> Bool {
  layout = @descent.layout
  var miss = List.filled(layout.dimension, 0.0)
  for index, link in @descent.network.links {
    set_difference(edit miss, layout.at(link.from), layout.at(link.to))
    size = length(miss)
    if size == 0.0 { continue }
    for k, x in @strains.vectors.at(index) { miss[k] = miss[k] / size - x }

    // Rounding a hub's position turns a short link.
    play = 2.0 * F64.epsilon() * length(layout.at(link.from)) / size
    if length(miss) > @tolerance + play { return false }
  }

  true
}
