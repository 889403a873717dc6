// Why a placement still holds when its hubs are renumbered, if all the links match.

part of matching

import math
import ../totals { are_subtotals, is_total, term_of }

// `after` is `before` with its hubs renumbered by `order`, and its links reordered by `sources`.
pub spec data Renaming { before: Problem, after: Problem, order: List<Int>, sources: List<Source> }

pub spec fn Renaming.holds(self) -> Bool {
  makes_sense(@before)
    and makes_sense(@after)
    and identical(@after.points, @before.points)
    and @after.hub_count == @before.hub_count
    and is_order(@order, @after.hub_count)
    and is_match(@sources, @after, @before, @order)
}

// `new` has what `given` has for each hub, under that hub's new number.
spec fn Renaming.moves<T: Exact>(self, given: [T], new: [T]) -> Bool {
  given.size == @order.size
    and new.size == @order.size
    and every number, hub in @order { identical(some(new[number]), given.get(hub)) }
}

// The link of `after` whose source is this link of `before`.
spec fn Renaming.heir_of(self, link: Int) -> Int {
  orders.place_of(@sources.map(source => Int(source.link)), link)
}

pub spec fn is_true_layout(problem: Problem, total: F64, positions: [List<F64>?]) -> Bool {
  marks = positions.map(position => position is not none)
  groups.marks_chains(problem, marks)
    and is_total(total, problem, marks, positions.map(position => position else []))
}

pub proof fn placement_carries_over(
  renaming: Renaming,
  total: F64,
  positions: [List<F64>?],
  new_positions: [List<F64>?],
) {
  require renaming.holds() and renaming.moves(positions, new_positions)
  require is_true_layout(renaming.before, total, positions)
  claim is_true_layout(renaming.after, total, new_positions)

  marks = positions.map(position => position is not none)
  new_marks = new_positions.map(position => position is not none)
  layout = positions.map(position => position else [])
  new_layout = new_positions.map(position => position else [])
  chains_carry_over(renaming, marks, new_marks)
  total_carries_over(renaming, total, marks, new_marks, layout, new_layout)
}

proof fn chains_carry_over(renaming: Renaming, marks: [Bool], new_marks: [Bool]) {
  require renaming.holds() and renaming.moves(marks, new_marks)
  require groups.marks_chains(renaming.before, marks)
  claim groups.marks_chains(renaming.after, new_marks)

  prove every others: List<Bool> {
    if groups.is_closed(renaming.after, others) {
      every hub in 0..new_marks.size {
        if new_marks[hub] { others.get(hub) == true }
      }
    }
  } by {
    none_are_fewer(renaming, marks, new_marks, others)
  }
}

proof fn none_are_fewer(renaming: Renaming, marks: [Bool], new_marks: [Bool], others: [Bool]) {
  require renaming.holds() and renaming.moves(marks, new_marks)
  require groups.marks_chains(renaming.before, marks) and groups.is_closed(renaming.after, others)
  claim every hub in 0..new_marks.size {
    if new_marks[hub] { others.get(hub) == true }
  }

  old_others =
    range_list(0, marks.size).map(hub => others.get(orders.place_of(renaming.order, hub)) == true)
  prove every index in 0..renaming.before.links.size {
    heir = renaming.heir_of(index)
    0 <= heir < renaming.sources.size and renaming.sources[heir].link == index
  }

  prove groups.is_closed(renaming.before, old_others)
}

proof fn total_carries_over(
  renaming: Renaming,
  total: F64,
  marks: [Bool],
  new_marks: [Bool],
  layout: [List<F64>],
  new_layout: [List<F64>],
) {
  require renaming.holds()
    and renaming.moves(marks, new_marks)
    and renaming.moves(layout, new_layout)
  require groups.is_closed(renaming.before, marks)
    and is_total(total, renaming.before, marks, layout)
  claim is_total(total, renaming.after, new_marks, new_layout)

  prove every batches: List<List<Source>> {
    every subtotals: List<F64> {
      if groups.has_each_link_once(batches, renaming.before, marks)
          and are_subtotals(subtotals, batches, renaming.before, layout)
          and identical(total, math.exact_sum(subtotals)) {
        is_total(total, renaming.after, new_marks, new_layout)
      }
    }
  } by {
    batches_carry_over(renaming, batches, subtotals, marks, new_marks, layout, new_layout)
  }
}

// The same term of the total, as a link of `after`.
spec fn Renaming.carry(self, source: Source) -> Source {
  heir = @heir_of(source.link)
  found = @sources.get(heir) else return source
  link = Size.of(heir) else return source
  Source { link, is_reversed: source.is_reversed != found.is_reversed }
}

proof fn batches_carry_over(
  renaming: Renaming,
  batches: List<List<Source>>,
  subtotals: List<F64>,
  marks: [Bool],
  new_marks: [Bool],
  layout: [List<F64>],
  new_layout: [List<F64>],
) {
  require renaming.holds()
    and renaming.moves(marks, new_marks)
    and renaming.moves(layout, new_layout)
  require groups.is_closed(renaming.before, marks)
  require groups.has_each_link_once(batches, renaming.before, marks)
  require are_subtotals(subtotals, batches, renaming.before, layout)
  claim is_total(math.exact_sum(subtotals), renaming.after, new_marks, new_layout)

  new_batches = batches.map(batch => batch.map(source => renaming.carry(source)))
  prove every index, link in renaming.after.links {
    new_batches.sum(batch => batch.count(source => source.link == index))
      == if groups.counts(link, new_marks) { 1 } else { 0 }
  } by {
    counts_carry_over(renaming, batches, index)
  }

  prove every at, batch in batches {
    identical(
      new_batches[at].map(source => term_of(renaming.after, new_layout, source)),
      batch.map(source => term_of(renaming.before, layout, source)),
    )
  } by {
    terms_carry_over(renaming, batches, at, marks, layout, new_layout)
  }
}

proof fn counts_carry_over(renaming: Renaming, batches: [List<Source>], index: Int) {
  require renaming.holds() and 0 <= index < renaming.sources.size

  spec new_batches = batches.map(batch => batch.map(source => renaming.carry(source)))
  claim new_batches.sum(batch => batch.count(source => source.link == index))
    == batches.sum(batch => batch.count(source => source.link == renaming.sources[index].link))

  prove every source: Source {
    (renaming.carry(source).link == index) == (source.link == renaming.sources[index].link)
  }
}

proof fn terms_carry_over(
  renaming: Renaming,
  batches: [List<Source>],
  at: Int,
  marks: [Bool],
  layout: [List<F64>],
  new_layout: [List<F64>],
) {
  require renaming.holds() and renaming.moves(layout, new_layout) and 0 <= at < batches.size
  require groups.has_each_link_once(batches, renaming.before, marks)
  claim every source in batches[at] {
    identical(
      term_of(renaming.after, new_layout, renaming.carry(source)),
      term_of(renaming.before, layout, source),
    )
  }

  // A link that does nothing may be matched to any other such, but it's in no batch.
  prove every term in batches[at] {
    batches.sum(batch => batch.count(source => source.link == term.link)) > 0
  }
}
