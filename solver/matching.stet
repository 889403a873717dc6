// Matches the links of a problem to those that it had before its hubs were renumbered. If they all
// match, it's the same problem, and the placement that was found for it still holds.

import ./groups { Source }
import ./problem { End, Link, Problem, key_of }

// Returns the link of `before` that each link of `after` stands for, or none if one has no match.
// Hub `order[n]` of `before` is hub n of `after`.
pub fn sources_of(after: Problem, before: Problem, order: [Int]) -> List<Source>? {
  links = after.links.map(link => {
    Link { from: as_before(link.from, order), to: as_before(link.to, order), weight: link.weight }
  })

  var sources = List.filled(links.size, Source { link: 0, is_reversed: false })
  old_indexes = sorted_indexes(before.links)
  for rank, index in sorted_indexes(links) {
    old_link = before.links[old_indexes[rank]]
    if key(links[index]) != key(old_link) { return none }
    sources[index] = Source {
      link: old_indexes[rank],
      is_reversed: links[index].from != old_link.from,
    }
  }

  sources
}

fn as_before(end: End, order: [Int]) -> End {
  if end is :hub(hub) { :hub(order[hub]) } else { end }
}

fn sorted_indexes(links: [Link]) -> List<Int> {
  List.filled_by(links.size, index => index).sorted_by(index => key(links[index]))
}

// Links have the same key if they join the same ends with the same weight, or both do nothing.
fn key(link: Link) -> (Int, Int, F64) {
  if link.is_idle() { return (0, 0, 0.0) }
  (from, to) = (key_of(link.from), key_of(link.to))
  (min(from, to), max(from, to), link.weight)
}
