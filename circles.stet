// Why the search with customers ends. That it does is tested, and not proved.
//
// No step is meant to raise the total, and the search stops once customers keep their hubs and no
// move saves anything. But a step can change the sharing and save nothing that an F64 can see, so
// rounding could send the search round the same sharings for ever. There are three such circles,
// and each is noticed when a sharing comes back though the total hasn't fallen:
//
// 1. Placing the hubs sends customers to other hubs, and placing those sends them back. The search
//    then holds the hubs where they were, and the customers have no reason to change.
// 2. Numbering the hubs changes the links, and placing the hubs for those undoes the order. The
//    search then keeps the new numbers, and doesn't place the hubs again.
// 3. A placing undoes a move, by a rise that's too small for it to see. From then on, a group of
//    hubs is only placed anew if that surely saves.
//
// Breaking off either of the first two may leave a lone hub away from its best place. The search
// then goes on with exact ties and only sure savings. Each step that moves a hub lowers the true
// total then, so those two circles can't form.

part of hubs

type Circles {
  // The sharings that have been seen at each of those three steps.
  seen_when_placed: Sharings = Sharings {},
  seen_when_numbered: Sharings = Sharings {},
  seen_when_moved: Sharings = Sharings {},
  ties: Ties = :rounded,
  needs_sure_savings: Bool = false,
}

// Notes a placing, and says whether it closes the first circle.
fn Circles.repeats_placing(edit self, turn: Turn) -> Bool {
  @ties is :rounded and not @seen_when_placed.add(turn.linked, turn.placement.total)
}

// Notes a numbering that changed the links, and says whether it closes the second circle.
fn Circles.repeats_numbering(edit self, turn: Turn) -> Bool {
  @ties is :rounded and not @seen_when_numbered.add(turn.linked, turn.placement.total)
}

// Notes that a move is made from this turn's layout, which may close the third circle.
fn Circles.note_move(edit self, turn: Turn) {
  // The move was priced with rounded ties, which may decide whether a chain is left empty.
  @ties = :rounded
  if not @seen_when_moved.add(turn.linked, turn.placement.total) { @needs_sure_savings = true }
}

fn Circles.go_on_exactly(edit self) { (@ties, @needs_sure_savings) = (:exact, true) }

fn Circles.allows(self, outcome: Outcome) -> Bool {
  not @needs_sure_savings or outcome.surely_saves()
}

// Says whether a lone hub that was held in its place would surely save by being placed again.
fn has_misplaced_lone_hub(turn: Turn, options: Options) -> Bool fails Unsolved {
  problems.recheck(turn.linked)
  var positions = solve(turn.linked, options, outcome => outcome.surely_saves()).positions
  for link in turn.linked.links {
    if not link.is_idle() and link.from is :hub(a) and link.to is :hub(b) {
      for hub in [a, b] { positions[hub] = turn.placement.positions[hub] }
    }
  }

  positions != turn.placement.positions
}

// The sharings that have been seen since the total last fell.
type Sharings { least: F64 = F64.infinity(), seen: Set<List<End>> = Set() }

// Returns false if the problem's sharing was there already.
fn Sharings.add(edit self, linked: Problem, total: F64) -> Bool {
  if total < @least { self = Sharings { least: total } }
  @seen.add(linked.links.map(link => link.from))
}
