// Matches the links of a problem to those that it had before its hubs were renumbered. If they all
// match, it's the same problem, and the placement that was found for it still holds.

part proofs/matching

import ./groups { Source }
import ./orders { is_order }
import ./problem { End, Link, Problem, key_of, makes_sense }

// Returns the link of `before` that each link of `after` stands for, or none if one has no match.
// Hub `order[n]` of `before` is hub n of `after`.
pub fn sources_of(after: Problem, before: Problem, order: [Int]) -> List<Source>? {
  proved require after.links.size == before.links.size
  proved require makes_sense(after) and makes_sense(before) and is_order(order, after.hub_count)
  claim if result is some(sources) { is_match(sources, after, before, order) }

  links = after.links.map(link => {
    Link { from: as_before(link.from, order), to: as_before(link.to, order), weight: link.weight }
  })

  var sources = List.filled(links.size, Source { link: 0, is_reversed: false })
  old_indexes = sorted_indexes(before.links)
  indexes = sorted_indexes(links)
  for rank, index in indexes {
    invariant every done in 0..rank {
      source = sources[indexes[done]]
      source.link == old_indexes[done]
        and stands_for(after.links[indexes[done]], source, before, order)
    }

    old_link = before.links[old_indexes[rank]]
    if key(links[index]) != key(old_link) { return none }
    sources[index] = Source {
      link: old_indexes[rank],
      is_reversed: links[index].from != old_link.from,
    }
  }

  spec old_links = sources.map(source => Int(source.link))
  proof orders.from_pairing(old_links, indexes, old_indexes)
  prove every index, source in sources {
    indexes[orders.place_of(indexes, index)] == index
      and stands_for(after.links[index], source, before, order)
  }

  sources
}

fn as_before(end: End, order: [Int]) -> End {
  if end is :hub(hub) { :hub(order[hub]) } else { end }
}

fn sorted_indexes(links: [Link]) -> List<Int> {
  claim is_order(result, links.size)

  var indexes = List.filled_by(links.size, index => index)
  spec unsorted = indexes
  indexes.sort_by(index => key(links[index]))
  proof orders.from_permutation(indexes, unsorted)
  indexes
}

// Links have the same key if they join the same ends with the same weight, or both do nothing.
fn key(link: Link) -> (Int, Int, F64) {
  if link.is_idle() { return (0, 0, 0.0) }
  (from, to) = (key_of(link.from), key_of(link.to))
  (min(from, to), max(from, to), link.weight)
}

// Each link of `before` is the source of just one link of `after`.
pub spec fn is_match(sources: [Source], after: Problem, before: Problem, order: [Int]) -> Bool {
  sources.size == after.links.size
    and is_order(sources.map(source => Int(source.link)), before.links.size)
    and every index, source in sources { stands_for(after.links[index], source, before, order) }
}

spec fn stands_for(link: Link, source: Source, before: Problem, order: [Int]) -> Bool {
  given = before.links.get(source.link) else return false
  if link.weight == 0.0 or link.from == link.to {
    return given.weight == 0.0 or given.from == given.to
  }

  given.from != given.to
    and identical(link.weight, given.weight)
    and is_same_end(link.from, if source.is_reversed { given.to } else { given.from }, order)
    and is_same_end(link.to, if source.is_reversed { given.from } else { given.to }, order)
}

spec fn is_same_end(end: End, old_end: End, order: [Int]) -> Bool {
  if end is :hub(hub) {
    old_end is :hub(old_hub) and order.get(hub) == old_hub
  } else {
    end == old_end
  }
}
