// Splits a problem into groups of hubs that have no effect on each other, and finds the hubs that
// belong to none because nothing ties them to a fixed point.

import graph { UnionFind }
import ./network { Link, Network }
import ./problem as problems { End, Problem }
import ./vectors { Vectors }

pub data Group {
  network: Network,
  start: Vectors,
  // The problem's number for each of the network's hubs.
  hubs: List<Size>,
  // Where each of the network's links came from.
  sources: List<Source>,
}

pub data Source { link: Size, is_reversed: Bool }

// Says of each hub whether a chain of links joins it to a fixed point.
pub fn anchored_hubs(problem: Problem) -> List<Bool> {
  proved require problems.makes_sense(problem)
  claim marks_chains(problem, result)

  var sets = UnionFind.new()
  for done, link in problem.links {
    invariant every earlier in problem.links[..done] {
      if earlier.weight > 0.0 {
        sets.smallest_in_set(spec_member(earlier.from))
          == sets.smallest_in_set(spec_member(earlier.to))
      }
    }

    invariant every marks: List<Bool> {
      if is_closed(problem, marks) {
        every k: Int {
          is_member_marked(marks, k) == is_member_marked(marks, sets.smallest_in_set(k))
        }
      }
    }

    if link.weight > 0.0 { _ = sets.union(member(link.from), member(link.to)) }
  }

  labels = sets.labels(problem.hub_count + 1)
  List.filled_by(problem.hub_count, hub => labels[hub + 1] == 0)
}

// All the fixed points count as member 0, which is then the label of the set that they're in.
fn member(end: End) -> Size {
  match end {
    :hub(hub) => hub + 1
    :point(_) => 0
  }
}

spec fn spec_member(end: End) -> Int {
  if end is :hub(hub) { hub + 1 } else { 0 }
}

spec fn is_member_marked(marks: [Bool], k: Int) -> Bool { k == 0 or marks.get(k - 1) == true }

// The marked hubs are exactly those with a chain of links to a fixed point: no link leads out of
// them, and they're the fewest of which that's true.
pub spec fn marks_chains(problem: Problem, marks: [Bool]) -> Bool {
  marks.size == problem.hub_count and is_closed(problem, marks) and every others: List<Bool> {
    if is_closed(problem, others) {
      every hub in 0..marks.size {
        if marks[hub] { others.get(hub) == true }
      }
    }
  }
}

// No link with a weight joins an unmarked hub to a marked one, or to a fixed point.
pub spec fn is_closed(problem: Problem, marks: [Bool]) -> Bool {
  every link in problem.links {
    if link.weight > 0.0 { is_marked(marks, link.from) == is_marked(marks, link.to) }
  }
}

spec fn is_marked(marks: [Bool], end: End) -> Bool {
  if end is :hub(hub) { marks.get(hub) == true } else { true }
}

// Returns the groups of a problem that has been checked. The first has no hubs, and holds the links
// between two fixed points. Links that can cost nothing wherever the rest go are in no group.
pub fn split(problem: Problem, is_anchored: [Bool]) -> List<Group> {
  proved require problems.makes_sense(problem) and marks_chains(problem, is_anchored)
  claim every group in result { group.is_part_of(problem) and group.begins_at(problem.start) }
  claim share_no_hub(result)
  claim every group in result {
    every hub in group.hubs { is_anchored[hub] }
  }

  claim has_each_link_once(result.map(group => group.sources), problem, is_anchored)

  first_hubs = first_linked_hubs(problem)
  var groups: List<Group> = [empty_group(problem)]
  var group_of = List.filled(problem.hub_count, 0), node_of = List.filled(problem.hub_count, 0)
  for hub, first_hub in first_hubs {
    invariant every group in groups {
      group.is_part_of(problem)
        and group.begins_at(problem.start)
        and group.sources.size == 0
        and group.start.count == group.hubs.size
    }

    invariant every done in 0..hub {
      if is_anchored[done] {
        group_of[done] == group_of[first_hubs[done]]
          and 0 <= group_of[done] < groups.size
          and 0 <= node_of[done] < groups[group_of[done]].hubs.size
          and groups[group_of[done]].hubs[node_of[done]] == done
      }
    }

    invariant every at, group in groups {
      every node, held in group.hubs {
        held < hub and is_anchored[held] and group_of[held] == at and node_of[held] == node
      }
    }

    if not is_anchored[hub] { continue }
    if hub == first_hub {
      group_of[hub] = groups.size
      groups.push(empty_group(problem))
    } else {
      group_of[hub] = group_of[first_hub]
    }

    node_of[hub] = groups[group_of[hub]].add_hub(problem, hub)
  }

  for index, link in problem.links {
    invariant every other, earlier in problem.links {
      groups.sum(group => group.sources.count(source => source.link == other))
        == if other < index and counts(earlier, is_anchored) { 1 } else { 0 }
    }

    if link.is_idle() { continue }
    hub = hub_of(link)
    if hub is some(linked) and not is_anchored[linked] { continue }
    groups[hub.map(linked => group_of[linked]) else 0].add_link(problem, index, node_of)
  }

  if problem.start is none {
    for edit group in groups { group.choose_start() }
  }

  groups
}

// Returns, for each hub, the first of those that links among hubs join it to.
pub fn first_linked_hubs(problem: Problem) -> List<Size> {
  proved require problems.makes_sense(problem)
  claim result.size == problem.hub_count
  claim every hub, first in result { first <= hub }
  claim every link in problem.links {
    if link.weight > 0.0 and link.from is :hub(a) and link.to is :hub(b) { result[a] == result[b] }
  }

  var sets = UnionFind.new()
  for done, link in problem.links {
    invariant every earlier in problem.links[..done] {
      if earlier.weight > 0.0 and earlier.from is :hub(a) and earlier.to is :hub(b) {
        sets.smallest_in_set(a) == sets.smallest_in_set(b)
      }
    }

    if link.weight > 0.0 and link.from is :hub(a) and link.to is :hub(b) { _ = sets.union(a, b) }
  }

  sets.labels(problem.hub_count)
}

fn empty_group(problem: Problem) -> Group {
  Group {
    network: Network { hub_count: 0, links: [] },
    start: Vectors.zeros(0, problem.dimension()),
    hubs: [],
    sources: [],
  }
}

fn hub_of(link: problems.Link) -> Int? {
  if link.from is :hub(hub) { return hub }
  if link.to is :hub(hub) { hub } else { none }
}

// Returns the hub's node.
fn Group.add_hub(edit self, problem: Problem, hub: Size) -> Size {
  proved require @is_part_of(problem) and @begins_at(problem.start) and hub < problem.hub_count
  proved require @sources.size == 0 and @start.count == @hubs.size
  claim @is_part_of(problem) and @begins_at(problem.start)
  claim @sources.size == 0 and @start.count == @hubs.size
  claim @hubs == old @hubs + [hub] and result == old @hubs.size

  if problem.start is some(start) {
    @start.push(start[hub])
  } else {
    @start.push(List.filled(@start.dimension, 0.0))
  }

  @hubs.push(hub)
  @network.hub_count += 1
  @hubs.size - 1
}

fn Group.add_link(edit self, problem: Problem, index: Size, node_of: [Int]) {
  proved require @is_part_of(problem) and @begins_at(problem.start) and index < problem.links.size
  proved require @knows(problem.links[index].from, node_of)
    and @knows(problem.links[index].to, node_of)
  claim @is_part_of(problem) and @begins_at(problem.start) and @hubs == old @hubs
  claim every other: Int {
    @sources.count(source => source.link == other)
      == (old @sources).count(source => source.link == other) + if other == index { 1 } else { 0 }
  }

  link = problem.links[index]
  from = @node_for(problem, link.from, node_of)
  to = @node_for(problem, link.to, node_of)
  @network.links.push(Link { from: min(from, to), to: max(from, to), weight: link.weight })
  @sources.push(Source { link: index, is_reversed: from > to })
}

// Each link to a point gets a node of its own, so a pass over the links reads them in order.
fn Group.node_for(edit self, problem: Problem, end: End, node_of: [Int]) -> Size {
  proved require @is_part_of(problem) and @begins_at(problem.start) and @knows(end, node_of)
  claim @is_part_of(problem) and @begins_at(problem.start) and @has_node(problem, result, end)
  claim identical(self, Group { ..old self, start: @start }) and @start.count >= old @start.count
  claim every node in 0..old @start.count { identical(@start.row(node), (old @start).row(node)) }

  match end {
    :hub(hub) => node_of[hub]
    :point(point) => {
      @start.push(problem.points[point])
      @start.count - 1
    }
  }
}

// Gathers the hubs on the point that has the heaviest link. That may be an outlier, so far from the
// rest that the total overflows, and then they gather in the middle of the points.
fn Group.choose_start(edit self) {
  claim identical(self, Group { ..old self, start: @start })
  claim @start.agrees_from(@network.hub_count, old @start)
    and @start.values.size == old @start.values.size

  anchors = @network.links.filter(link => not @network.is_hub(link.to))
  heaviest = anchors.max_by(link => link.weight) else return
  for hub in 0..@network.hub_count { @start.copy_within(heaviest.to, hub) }
  if @network.total(@start).is_finite() { return }

  middle = List.filled_by(@start.dimension, k => {
    // These weights are at most 1, so their sum can't overflow.
    middle_of(anchors.map(link => (@start.at(link.to)[k], link.weight / heaviest.weight)))
  })

  for hub in 0..@network.hub_count { @start.set(hub, middle) }
}

// Returns the weighted median of some pairs of a number and its weight.
fn middle_of(take pairs: List<(F64, F64)>) -> F64 {
  pairs.sort_by(pair => pair.0)
  var rest = pairs.sum(pair => pair.1) / 2.0
  for (number, weight) in pairs {
    rest -= weight
    if rest <= 0.0 { return number }
  }

  panic("the weights come to more than half of their sum")
}

// No link is lost or counted twice.
pub spec fn has_each_link_once(
  batches: [List<Source>],
  problem: Problem,
  is_anchored: [Bool],
) -> Bool {
  every index, link in problem.links {
    batches.sum(batch => batch.count(source => source.link == index))
      == if counts(link, is_anchored) { 1 } else { 0 }
  }
}

// A link counts in the total if it has a weight, two different ends, and a chain to a fixed point.
pub spec fn counts(link: problems.Link, is_anchored: [Bool]) -> Bool {
  link.weight > 0.0 and link.from != link.to and is_marked(is_anchored, link.from)
}

pub spec fn share_no_hub(groups: [Group]) -> Bool {
  every a, one in groups {
    every b, other in groups {
      every i, hub in one.hubs {
        every j, other_hub in other.hubs {
          if hub == other_hub { a == b and i == j }
        }
      }
    }
  }
}

// Each of the network's links has the weight of its source, and nodes that stand for its ends.
pub spec fn Group.is_part_of(self, problem: Problem) -> Bool {
  @network.hub_count == @hubs.size
    and @network.links.size == @sources.size
    and @start.is_whole()
    and @start.count >= @hubs.size
    and @start.dimension == problem.dimension()
    and (every hub in @hubs { hub < problem.hub_count })
    and every index, source in @sources { @has_link(problem, @network.links[index], source) }
}

pub spec fn Group.has_link(self, problem: Problem, link: Link, source: Source) -> Bool {
  given = problem.links.get(source.link) else return false
  identical(link.weight, given.weight)
    and @has_node(problem, link.from, if source.is_reversed { given.to } else { given.from })
    and @has_node(problem, link.to, if source.is_reversed { given.from } else { given.to })
}

pub spec fn Group.has_node(self, problem: Problem, node: Int, end: End) -> Bool {
  match end {
    :hub(hub) => 0 <= node < @hubs.size and @hubs[node] == hub
    :point(point) => @hubs.size <= node < @start.count
      and 0 <= point < problem.points.size
      and identical(@start.row(node), problem.points[point])
  }
}

// If the caller gave a start, each hub begins at its own position there.
pub spec fn Group.begins_at(self, start: List<List<F64>>?) -> Bool {
  if start is some(positions) {
    every node, hub in @hubs {
      hub < positions.size and identical(@start.row(node), positions[hub])
    }
  }
}

// If the end is a hub, it's one of this group's, and `node_of` has its node.
spec fn Group.knows(self, end: End, node_of: [Int]) -> Bool {
  if end is :hub(hub) {
    node_of.get(hub) is some(node) and 0 <= node < @hubs.size and @hubs[node] == hub
  }
}
