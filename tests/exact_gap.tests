// Checks the gap with no allowance for rounding, on problems whose least total is known exactly.
//
// The points lie along a line. Some best layout then has every hub on a point, so trying all of
// those layouts in big integers finds the least total.

import big { Integer }
import hubs { End, Link, Options, Problem, place_best_effort }
import random

const hub_count = 3
const point_count = 3

// Every finite F64 is a whole number of 2^-1074s. Returns that number.
fn exact(x: F64) -> Integer {
  (fraction, exponent) = x.frexp()
  digits = Integer.from_float(fraction.ldexp(53)) else panic("it's finite")
  digits.shl(exponent + 1074).shr(53)
}

// `stops` has each point's distance along the line. The result is in 2^-2148s.
fn least_total(stops: [F64], links: [Link]) -> Integer {
  var least: Integer? = none
  for choice in 0..point_count.pow(hub_count) {
    var total = Integer.from_int(0)
    for link in links {
      span = exact(stops[stop_of(link.to, choice)]).sub(exact(stops[stop_of(link.from, choice)]))
      total = total.add(exact(link.weight).mul(span.abs()))
    }

    if not (least is some(best) and best.compare(total) <= 0) { least = total }
  }

  least else panic("there's a choice")
}

// A choice has a digit for each hub, which is the point that it's on.
fn stop_of(end: End, choice: Int) -> Int {
  match end {
    :hub(hub) => choice / point_count.pow(hub) % point_count
    :point(point) => point
  }
}

// A number from 2^exponent up to 2^(exponent + spread), with bits to spare for multiplying by 5.
fn number(edit rng: random.Rng, exponent: Int, spread: Int) -> F64 {
  F64(rng.between(1 << 49, 1 << 50)).ldexp(exponent - 49 + rng.below(spread))
}

fn any_end(edit rng: random.Rng) -> End {
  if rng.chance(0.5) { :hub(rng.below(hub_count)) } else { :point(rng.below(point_count)) }
}

// The powers of two at which lengths and weights begin, and how many more they may have.
table Scale  | length: Int | weight: Int | spread: Int {
  ordinary   | 0           | 0           | 3
  wide       | -40         | -40         | 80
  huge       | 500         | 505         | 3
  tiny_total | -535        | -535        | 3
  tiny_span  | -1070       | 900         | 3
  tiny_pull  | 900         | -1070       | 3
}

test "no layout has a total under total - gap" (seed: u32) {
  var rng = random.new(seed)
  scale = each(Scale.all)
  stops = List.filled_by(point_count, _ => number(edit rng, scale.length, scale.spread))
  links = List.filled_by(2 + rng.below(8), _ => Link {
    from: any_end(edit rng),
    to: any_end(edit rng),
    weight: number(edit rng, scale.weight, scale.spread),
  })

  // The line runs along (3, 4), so that lengths need a square root. The start is off it.
  problem = Problem {
    points: stops.map(stop => [3.0 * stop, 4.0 * stop]),
    hub_count,
    links,
    start: List.filled_by(hub_count, _ => {
      List.filled_by(2, _ => number(edit rng, scale.length, 2 * scale.spread))
    }),
  }

  max_rounds: Size = [0, 3, 10, 100][rng.below(4)]
  found = place_best_effort(problem, Options { tolerance: 0.0, max_rounds })
  floor = exact(found.total).sub(exact(found.gap)).shl(1074)
  expect floor.compare(least_total(stops, links).mul_int(5)) <= 0
}

test "a group that's far from settled doesn't round the gap down" {
  // The link between the points costs 10,000, and an F64 near 1e20 is a multiple of 16,384.
  problem = Problem {
    points: [[0.0], [10_000.0]],
    hub_count: 2,
    links: [
      Link { from: :point(0), to: :point(1) },
      Link { from: :hub(0), to: :point(0) },
      Link { from: :hub(0), to: :hub(1) },
    ],
    start: [[1e20], [1e20]],
  }

  found = place_best_effort(problem, Options { max_rounds: 0 })
  expect found.total - found.gap <= 10_000.0
}

test "many small groups beside a large one don't round the floor up" {
  // An F64 near 2^60 is a multiple of 256, so adding 130 to it at a time would add 256.
  var links: List<Link> = [Link { from: :point(0), to: :point(2) }]
  for hub in 0..256 {
    links += [Link { from: :hub(hub), to: :point(0) }, Link { from: :hub(hub), to: :point(1) }]
  }

  large = (1.0).ldexp(60)
  found = place_best_effort(Problem { points: [[0.0], [130.0], [large]], hub_count: 256, links })
  expect found.total == large + 256.0 * 130.0 and found.gap >= 0.0
}
