// Times problems that differ only in how they're put. Each may take just a few times as long as its
// plain twin. They have 200 hubs, and the owner's scattered customers.

import hubs { Customer, End, Link, Problem, Service }
import random

const hub_count = 200
const few = 5

// A shorter time than this is mostly noise.
const shortest = 300ms

data Run { service: Service, taken: Duration }

fn scattered(count: Size) -> Problem {
  var x = 1, coordinates = List<F64>()
  for _ in 0..2 * count {
    x = x * 48271 % 2147483647
    coordinates.push(F64(x % 1000))
  }

  points = List.filled_by(count, i => copy coordinates[2 * i..2 * i + 2])
  Problem { points, hub_count, links: [] }
}

fn run(problem: Problem, choices: fn(Int) -> List<End>?) -> Run {
  customers =
    List.filled_by(problem.points.size, point => Customer { point, choices: choices(point) })
  began = Clock.monotonic()
  service = hubs.serve(problem, customers)
  Run { service, taken: Clock.monotonic() - began }
}

fn Run.total(self) -> F64 { @service.placement.total }

fn Run.keeps_up(self, name: Str, twin: Run) -> Bool {
  times = [self, twin].map(one => one.taken.float_seconds().to_fixed(1))
  Console.print("{name}: {times[0]} s against {times[1]} s, for a total of {@total().to_fixed(2)}")
  @taken <= max(twin.taken, shortest) * few
}

fn lists_keep_up(problem: Problem) -> Bool {
  all_hubs = List.filled_by(hub_count, hub => End.hub(hub))
  plain = run(problem, _ => none)
  listed = run(problem, _ => all_hubs)
  with_depot = run(problem, _ => [End.point(0)][..] + all_hubs)
  not [
    listed.keeps_up("listing all the hubs", plain),
    listed.service == plain.service and listed.total().is_near(43699.13, 0.005),
    with_depot.keeps_up("listing a depot too", plain),
    with_depot.total().is_near(43648.60, 0.005),
  ].has(false)
}

// Each customer has a list of its own, in any order, which may leave out some hubs or repeat them.
fn any_lists_keep_up(problem: Problem) -> Bool {
  plain = run(problem, _ => none)
  var rng = random.new(1)
  not [hub_count - 10, hub_count - 1, hub_count, hub_count + 50]
    .map(size => {
      listed = run(problem, _ => {
        var all_hubs = List.filled_by(hub_count, hub => End.hub(hub))
        rng.shuffle(edit all_hubs)
        List.filled_by(size, at => all_hubs[at % hub_count])
      })

      listed.keeps_up("shuffled lists of {size}", plain)
    })
    .has(false)
}

// Links the hubs in chains of `size`. The twin also ties each chain to point 0, all but for free.
fn in_chains(problem: Problem, size: Size, weight: F64, others: [Link]) -> (Run, Run) {
  var links = copy others, ties = List<Link>()
  for hub in 0..hub_count {
    if hub % size == 0 {
      ties.push(Link { from: :hub(hub), to: :point(0), weight: 1e-6 })
    } else {
      links.push(Link { from: :hub(hub - 1), to: :hub(hub), weight })
    }
  }

  (
    run(Problem { ..problem, links }, _ => none),
    run(Problem { ..problem, links: links + ties }, _ => none),
  )
}

fn pairs_keep_up(problem: Problem) -> Bool {
  (paired, twin) = in_chains(problem, 2, 1.0, [])
  paired.keeps_up("pairs of hubs", twin) and paired.total() < 50159.425
}

// Light links leave a chain stretched out, and heavy ones close it up. Some hubs may have plants.
fn any_chains_keep_up(problem: Problem) -> Bool {
  to_plants = List.filled_by(40, i => Link { from: :hub(3 * i), to: :point(i), weight: 0.5 })
  not [(2, 50.0, 0), (2, 50.0, 40), (2, 2.0, 0), (3, 1.0, 0)]
    .map(((size, weight, plants)) => {
      (chained, twin) = in_chains(problem, size, weight, to_plants[..plants])
      chained.keeps_up("chains of {size}, with links of {weight} and {plants} plants", twin)
    })
    .has(false)
}

fn main() -> u8 {
  are_in_time = [
    lists_keep_up(scattered(2_000)),
    any_lists_keep_up(scattered(600)),
    pairs_keep_up(scattered(2_000)),
    any_chains_keep_up(scattered(600)),
  ]
  if are_in_time.has(false) { 1 } else { 0 }
}
