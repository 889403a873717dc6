// Puts hubs exactly on the points and hubs that they've all but reached. Averaging by itself only
// ever gets closer.

import graph { UnionFind }
import ./network { Network }
import ./vectors { Vectors }

// Returns the layout with the given links closed up. Hubs that they join move as one, so that they
// can land on a point together where none of them could alone. If such a cluster has several links
// to points, it goes to the first.
pub fn land(network: Network, take layout: Vectors, closing: [Size]) -> Vectors {
  claim result.agrees_from(network.hub_count, old layout)

  var clusters = UnionFind.new()
  for index in closing {
    link = network.links[index]
    if network.is_hub(link.to) { _ = clusters.union(link.from, link.to) }
  }

  // A cluster is known by its first hub, and gathers there unless it has a point to go to.
  first_hubs = clusters.labels(network.hub_count)
  var targets = copy first_hubs
  for index in reverse closing {
    link = network.links[index]
    if not network.is_hub(link.to) { targets[first_hubs[link.from]] = link.to }
  }

  for hub, first_hub in first_hubs { layout.copy_within(targets[first_hub], hub) }
  layout
}
