// Sites two depots that supply five towns from a port, and then shows the median resist an outlier.

import hubs { Link, Problem }

// Positions are in kilometers, and a weight is a number of truckloads a week.
const places: List<Text> = ["the port", "Alder", "Birch", "Cedar", "Dunmore", "Elm"]
const depots: List<Text> = ["West depot", "East depot", "Spare depot"]

fn supply_network() -> Problem {
  Problem {
    points: [[0.0, 0.0], [10.0, 40.0], [35.0, 5.0], [80.0, 60.0], [95.0, 20.0], [70.0, 30.0]],
    hub_count: depots.size,
    links: [
      Link { from: :hub(0), to: :point(0), weight: 6.0 },
      Link { from: :hub(0), to: :point(1), weight: 4.0 },
      Link { from: :hub(0), to: :point(2), weight: 3.0 },
      Link { from: :hub(0), to: :hub(1), weight: 4.0 },
      Link { from: :hub(1), to: :point(3), weight: 2.0 },
      Link { from: :hub(1), to: :point(4), weight: 2.0 },
      Link { from: :hub(1), to: :point(5), weight: 5.0 },
    ],
  }
}

fn name_of(end: hubs.End) -> Str {
  match end {
    :hub(hub) => depots[hub]
    :point(point) => places[point]
  }
}

fn pair(vector: [F64]) -> Text { "({vector[0].to_fixed(2)}, {vector[1].to_fixed(2)})" }

fn main() {
  problem = supply_network()
  placement = hubs.place(problem)
  for hub, position in placement.positions {
    site = position else {
      Console.print("{depots[hub]} is undetermined, since nothing links it to a town")
      continue
    }

    town = problem.points.find(site).map(point => ", exactly on {places[point]}") else ""
    Console.print("{depots[hub]} goes at {pair(site)}{town}")
  }

  Console.print("\nThe total is {placement.total.to_fixed(3)} truck-km a week.")
  Console.print("No other sites could save more than {placement.gap.to_fixed(12)}.\n")
  for index, link in problem.links {
    Console.print(
      "{name_of(link.from)} is pulled {pair(placement.pulls[index])} by {name_of(link.to)}"
    )
  }

  readings: List<List<F64>> = [[2.0, 3.1], [2.2, 2.9], [1.9, 2.8], [2.1, 3.2], [9999.0, -9999.0]]
  if hubs.median(readings) is some(middle) {
    Console.print("\nFive readings, one of them wild, have their median at {pair(middle)}")
  }
}
