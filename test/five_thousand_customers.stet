// Serves 5,000 customers from 20 hubs in the plane, which has to take under a minute, and prints
// the times. With the argument `all`, it adds the slower problems that README.md has figures for.

import hubs { Customer, End, Link, Problem }
import random

const hub_count = 20
const customer_count = 5_000

fn scattered(width: F64, height: F64) -> Problem {
  var rng = random.new(1)
  points = List.filled_by(customer_count, _ => [width, height][..].map(side => side * rng.float()))
  Problem { points, hub_count, links: [] }
}

fn in_a_ring(problem: Problem) -> Problem {
  links = List.filled_by(hub_count, hub => {
    Link { from: :hub(hub), to: :hub((hub + 1) % hub_count), weight: 30.0 }
  })

  Problem { ..problem, links }
}

// Returns false if it took too long.
fn time(name: Str, problem: Problem, choices: fn(Int) -> List<End>?) -> Bool {
  customers = List.filled_by(customer_count, point => Customer { point, choices: choices(point) })
  began = Clock.monotonic()
  total = hubs.serve(problem, customers).placement.total
  taken = Clock.monotonic() - began
  Console.print("{name}: {taken.float_seconds().to_fixed(1)} s, for a total of {total.round()}")
  taken < 60s
}

fn main() -> u8 {
  square = scattered(100.0, 100.0)
  var rng = random.new(2)
  var are_in_time: List<Bool> = [
    time("no start", square, _ => none),
    time("each listing a depot and half of the hubs", square, _ => {
      all_hubs = List.filled_by(hub_count, hub => End.hub(hub))
      all_hubs.filter(_ => rng.below(2) == 0) + [End.point(0)]
    }),
  ]

  if Env.args() is ["all"] {
    in_a_corner = Problem { ..square, start: List.filled(hub_count, List.filled(2, 0.0)) }
    are_in_time += [
      time("starting in one corner", in_a_corner, _ => none),
      time("a ring of hubs along a road", in_a_ring(scattered(100.0, 0.001)), _ => none),
    ]
  }

  if are_in_time.has(false) { 1 } else { 0 }
}
