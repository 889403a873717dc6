// Why a certificate that holds gives a true floor.

part of certificate

proof fn floor_is_true(certificate: Certificate, rival: Rival) {
  spec links = certificate.links
  spec dimension = certificate.dimension
  spec work = total_work(links, values(certificate.layout), dimension)
  spec floor = certificate.floor.value()

  require certificate.allows(rival) and work > 0 and floor > 0
  require are_balanced(links, certificate.hub_count, dimension)
  require every link in links {
    link.from < certificate.layout.size
      and link.to < certificate.layout.size
      and bears(link, dimension, work, floor)
  }

  claim rival.total(links) >= rival.fineness * floor

  work_is_the_same(
    links,
    certificate.hub_count,
    certificate.layout.size,
    values(certificate.layout),
    rival,
    dimension,
  )
  work_is_bounded(links, rival, dimension, work, floor)
}

// Balanced pulls do the same work wherever the hubs are.
proof fn work_is_the_same(
  links: [PullingLink],
  hub_count: Int,
  node_count: Int,
  layout: [List<Int>],
  rival: Rival,
  dimension: Int,
) {
  require hub_count >= 0 and dimension >= 0 and are_balanced(links, hub_count, dimension)
  require every link in links { link.from < node_count and link.to < node_count }
  require every node in hub_count..node_count {
    every k in 0..dimension {
      entry(rival.layout, node, k) == rival.fineness * entry(layout, node, k)
    }
  }

  claim total_work(links, rival.layout, dimension)
    == rival.fineness * total_work(links, layout, dimension)
  decreases dimension

  if dimension > 0 {
    k = dimension - 1
    work_is_the_same(links, hub_count, node_count, layout, rival, k)
    one_more_coordinate(links, hub_count, node_count, layout, rival, k)
    moves_do_no_work(links, layout, rival, k, hub_count)
  }
}

// Coordinate k of how far the rival has moved a node, if that's one of the first `moved`.
spec fn move_of(layout: [List<Int>], rival: Rival, k: Int, moved: Int, node: Int) -> Int {
  if node < moved {
    entry(rival.layout, node, k) - rival.fineness * entry(layout, node, k)
  } else {
    0
  }
}

spec fn work_of_moves(
  links: [PullingLink],
  layout: [List<Int>],
  rival: Rival,
  k: Int,
  moved: Int,
) -> Int {
  links.sum(
    link => pull_of(link, k)
      * (move_of(layout, rival, k, moved, link.to) - move_of(layout, rival, k, moved, link.from))
  )
}

proof fn one_more_coordinate(
  links: [PullingLink],
  hub_count: Int,
  node_count: Int,
  layout: [List<Int>],
  rival: Rival,
  k: Int,
) {
  require k >= 0 and every link in links { link.from < node_count and link.to < node_count }
  require every node in hub_count..node_count {
    entry(rival.layout, node, k) == rival.fineness * entry(layout, node, k)
  }

  claim total_work(links, rival.layout, k + 1) - rival.fineness * total_work(links, layout, k + 1)
    == total_work(links, rival.layout, k)
      - rival.fineness * total_work(links, layout, k)
      + work_of_moves(links, layout, rival, k, hub_count)

  if links.last() is some(link) {
    one_more_coordinate(links[..links.size - 1], hub_count, node_count, layout, rival, k)
    prove link_work(link, layout, k + 1)
      == link_work(link, layout, k) + pull_of(link, k) * span_of(link, layout, k)
    prove link_work(link, rival.layout, k + 1)
      == link_work(link, rival.layout, k) + pull_of(link, k) * span_of(link, rival.layout, k)
    prove span_of(link, rival.layout, k) - rival.fineness * span_of(link, layout, k)
      == move_of(layout, rival, k, hub_count, link.to)
        - move_of(layout, rival, k, hub_count, link.from)
  }
}

proof fn moves_do_no_work(
  links: [PullingLink],
  layout: [List<Int>],
  rival: Rival,
  k: Int,
  moved: Int,
) {
  require moved >= 0 and every hub in 0..moved { net_pull(links, hub, k) == 0 }
  claim work_of_moves(links, layout, rival, k, moved) == 0
  decreases moved

  if moved > 0 {
    moves_do_no_work(links, layout, rival, k, moved - 1)
    one_more_move(links, layout, rival, k, moved - 1)
  }
}

proof fn one_more_move(links: [PullingLink], layout: [List<Int>], rival: Rival, k: Int, hub: Int) {
  claim work_of_moves(links, layout, rival, k, hub + 1)
    == work_of_moves(links, layout, rival, k, hub)
      - move_of(layout, rival, k, hub + 1, hub) * net_pull(links, hub, k)

  if links.size > 0 {
    one_more_move(links[..links.size - 1], layout, rival, k, hub)
  }
}

// No link does more work than work / floor times its cost.
proof fn work_is_bounded(
  links: [PullingLink],
  rival: Rival,
  dimension: Int,
  work: Int,
  floor: Int,
) {
  require work > 0 and floor > 0 and dimension >= 0
  require every link in links {
    distance = entry(rival.distances, link.from, link.to)
    bears(link, dimension, work, floor)
      and distance > 0
      and distance * distance >= squared_span(link, rival.layout, dimension)
  }

  claim floor * total_work(links, rival.layout, dimension) <= work * rival.total(links)

  if links.last() is some(link) {
    work_is_bounded(links[..links.size - 1], rival, dimension, work, floor)
    distance = entry(rival.distances, link.from, link.to)
    strength = link.weight.value() * work
    squares_are_positive(link, rival.layout, dimension, floor * distance, strength)
    cauchy_schwarz(
      squared_pull(link, dimension),
      squared_span(link, rival.layout, dimension),
      link_work(link, rival.layout, dimension),
      floor,
      distance,
      strength,
    )
  }
}

// The square of a × pull - b × span isn't negative.
proof fn squares_are_positive(
  link: PullingLink,
  layout: [List<Int>],
  dimension: Int,
  a: Int,
  b: Int,
) {
  require dimension >= 0
  claim 2 * a * b * link_work(link, layout, dimension)
    <= a * a * squared_pull(link, dimension) + b * b * squared_span(link, layout, dimension)
  decreases dimension

  if dimension > 0 {
    squares_are_positive(link, layout, dimension - 1, a, b)
    difference = a * pull_of(link, dimension - 1) - b * span_of(link, layout, dimension - 1)
    prove difference * difference >= 0
  }
}

proof fn cauchy_schwarz(
  pull2: Int,
  span2: Int,
  dot: Int,
  floor: Int,
  distance: Int,
  strength: Int,
) {
  require floor > 0 and distance > 0 and strength > 0
  require pull2 * (floor * floor) <= strength * strength and span2 <= distance * distance
  require 2 * (floor * distance) * strength * dot
    <= (floor * distance) * (floor * distance) * pull2 + strength * strength * span2
  claim floor * dot <= strength * distance

  // Each square is at most (strength * distance)², so one such factor can be divided out.
  prove (distance * distance) * (pull2 * (floor * floor))
    <= (distance * distance) * (strength * strength)
  prove (strength * distance) * (floor * dot) <= (strength * distance) * (strength * distance)
}
