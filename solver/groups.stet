// Splits a problem into groups of hubs that have no effect on each other, and finds the hubs that
// belong to none because nothing ties them to a fixed point.

import graph { UnionFind }
import ./network { Link, Network }
import ./problem as problems { End, Problem }
import ./vectors { Vectors }

pub data Group {
  network: Network,
  start: Vectors,
  // The problem's number for each of the network's hubs.
  hubs: List<Size>,
  // Where each of the network's links came from.
  sources: List<Source>,
}

pub data Source { link: Size, is_reversed: Bool }

// Says of each hub whether a chain of links joins it to a fixed point.
pub fn anchored_hubs(problem: Problem) -> List<Bool> {
  proved require problems.makes_sense(problem)
  claim marks_chains(problem, result)

  var sets = UnionFind.new()
  for done, link in problem.links {
    invariant every earlier in problem.links[..done] {
      if earlier.weight > 0.0 {
        sets.smallest_in_set(spec_member(earlier.from))
          == sets.smallest_in_set(spec_member(earlier.to))
      }
    }

    invariant every marks: List<Bool> {
      if is_closed(problem, marks) {
        every k: Int {
          is_member_marked(marks, k) == is_member_marked(marks, sets.smallest_in_set(k))
        }
      }
    }

    if link.weight > 0.0 { _ = sets.union(member(link.from), member(link.to)) }
  }

  labels = sets.labels(problem.hub_count + 1)
  List.filled_by(problem.hub_count, hub => labels[hub + 1] == 0)
}

// All the fixed points count as member 0, which is then the label of the set that they're in.
fn member(end: End) -> Size {
  match end {
    :hub(hub) => hub + 1
    :point(_) => 0
  }
}

spec fn spec_member(end: End) -> Int {
  if end is :hub(hub) { hub + 1 } else { 0 }
}

spec fn is_member_marked(marks: [Bool], k: Int) -> Bool { k == 0 or marks.get(k - 1) == true }

// The marked hubs are exactly those with a chain of links to a fixed point: no link leads out of
// them, and they're the fewest of which that's true.
pub spec fn marks_chains(problem: Problem, marks: [Bool]) -> Bool {
  marks.size == problem.hub_count and is_closed(problem, marks) and every others: List<Bool> {
    if is_closed(problem, others) {
      every hub in 0..marks.size {
        if marks[hub] { others.get(hub) == true }
      }
    }
  }
}

// No link with a weight joins an unmarked hub to a marked one, or to a fixed point.
spec fn is_closed(problem: Problem, marks: [Bool]) -> Bool {
  every link in problem.links {
    if link.weight > 0.0 { is_marked(marks, link.from) == is_marked(marks, link.to) }
  }
}

spec fn is_marked(marks: [Bool], end: End) -> Bool {
  if end is :hub(hub) { marks.get(hub) == true } else { true }
}

// Returns the groups of a problem that has been checked. The first has no hubs, and holds the links
// between two fixed points. Links that can cost nothing wherever the rest go are in no group.
pub fn split(problem: Problem, is_anchored: [Bool]) -> List<Group> {
  var sets = UnionFind.new()
  for link in problem.links {
    if link.weight > 0.0 and link.from is :hub(a) and link.to is :hub(b) { _ = sets.union(a, b) }
  }

  var groups: List<Group> = [empty_group(problem)]
  var group_of = List.filled(problem.hub_count, 0), node_of = List.filled(problem.hub_count, 0)
  for hub, first_hub in sets.labels(problem.hub_count) {
    if not is_anchored[hub] { continue }
    if hub == first_hub {
      group_of[hub] = groups.size
      groups.push(empty_group(problem))
    } else {
      group_of[hub] = group_of[first_hub]
    }

    node_of[hub] = groups[group_of[hub]].add_hub(problem, hub)
  }

  for index, link in problem.links {
    if link.weight == 0.0 or link.from == link.to { continue }
    hub = hub_of(link)
    if hub is some(linked) and not is_anchored[linked] { continue }
    groups[hub.map(linked => group_of[linked]) else 0].add_link(problem, index, node_of)
  }

  if problem.start is none {
    for edit group in groups { group.start_on_heaviest_point() }
  }

  groups
}

fn empty_group(problem: Problem) -> Group {
  Group {
    network: Network { hub_count: 0, links: [] },
    start: Vectors.zeros(0, problem.dimension()),
    hubs: [],
    sources: [],
  }
}

fn hub_of(link: problems.Link) -> Int? {
  if link.from is :hub(hub) { return hub }
  if link.to is :hub(hub) { hub } else { none }
}

// Returns the hub's node.
fn Group.add_hub(edit self, problem: Problem, hub: Size) -> Size {
  if problem.start is some(start) {
    @start.push(start[hub])
  } else {
    @start.push(List.filled(@start.dimension, 0.0))
  }

  @hubs.push(hub)
  @network.hub_count += 1
  @hubs.size - 1
}

fn Group.add_link(edit self, problem: Problem, index: Size, node_of: [Int]) {
  link = problem.links[index]
  from = @node_for(problem, link.from, node_of)
  to = @node_for(problem, link.to, node_of)
  @network.links.push(Link { from: min(from, to), to: max(from, to), weight: link.weight })
  @sources.push(Source { link: index, is_reversed: from > to })
}

// Each link to a point gets a node of its own, so a pass over the links reads them in order.
fn Group.node_for(edit self, problem: Problem, end: End, node_of: [Int]) -> Size {
  match end {
    :hub(hub) => node_of[hub]
    :point(point) => {
      @start.push(problem.points[point])
      @start.count - 1
    }
  }
}

fn Group.start_on_heaviest_point(edit self) {
  anchors = @network.links.filter(link => not @network.is_hub(link.to))
  heaviest = anchors.max_by(link => link.weight) else return
  for hub in 0..@network.hub_count { @start.copy_within(heaviest.to, hub) }
}
