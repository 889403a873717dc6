// The lone hub's rule, for the sharing and the numbers that `serve` returns.

import hubs { Customer, Link, Problem }
import random
import ./helpers/cases { Case, any_case }
import ./helpers/examples { weighing }
import ./helpers/move_model { best_saving }
import ./helpers/rules { expect_held }
import ./helpers/service_rules { expect_fair_from_start, linked, served }

// Each hub has a link to point 0.
fn tied_to_a_plant(points: List<List<F64>>, weights: [F64]) -> Problem {
  links = List.filled_by(weights.size, hub => Link {
    from: :hub(hub),
    to: :point(0),
    weight: weights[hub],
  })

  Problem { points, hub_count: weights.size, links }
}

test "a very distant customer doesn't keep a hub off the point that holds it" {
  points: List<List<F64>> = [[0.0, 0.0], [3.0, 2.0], [2.0, 7.0], [1e18, 1e18]]
  found = served(tied_to_a_plant(points, [2.0, 2.0]), weighing([2.0, 3.0, 2.0], first_point: 1))
  [some(:hub(first)), some(:hub(second)), third] = found.served_by else panic("hubs serve them")
  expect first != second and found.placement.positions[second] == points[2]

  // Without the third customer, all places from the plant to the first one tie.
  [x, y] = (found.placement.positions[first] else []) else panic("it's in the plane")
  expect 0.0 <= x <= 3.0 and y.is_near(x * 2.0 / 3.0, 1e-12)
  expect third != :hub(first) or (x == 3.0 and y == 2.0)
}

test "nor does a near copy of that point" {
  points: List<List<F64>> = [[0.3, 0.3], [0.3, 1.0], [0.1 + 0.2, 0.1 + 0.2]]
  found = served(tied_to_a_plant(points, [3.0, 3.0]), weighing([2.0, 2.0], first_point: 1))
  expect found.placement.total.is_near(1.4, 1e-15)
  for hub, position in found.placement.positions {
    if found.served_by.count(server => server == :hub(hub)) <= 1 { expect position == points[0] }
  }
}

test "if no hub is stranded, a customer whose distances round alike goes to the first listed" {
  problem = Problem { points: [[0.0], [0.0], [10.0], [1e18]], hub_count: 2, links: [] }
  found = served(problem, weighing([1e18, 1e18, 1.0], first_point: 1))
  expect found.served_by == [some(:hub(0)), some(:hub(1)), some(:hub(0))]
}

// What makes distances from two hubs round alike.
type Blur = outlier | near_copies

fn blurred(edit rng: random.Rng, take case: Case, blur: Blur) -> Case {
  edit points = case.problem.points
  match blur {
    :outlier => {
      far = [1e16, 1e17, 1e18, 1e32, 1e300][rng.below(5)]
      points.push(points[0].map(_ => far * F64(rng.below(4) - 1)))
      case.customers.push(Customer { point: points.size - 1, weight: F64(1 + rng.below(3)) })
    }
    :near_copies => for i in 0..points.size {
      copied = if i > 0 and rng.chance(0.5) { points[rng.below(i)] } else { points[i] }

      // The 0.3 gives a coordinate of 0 a last digit to change.
      points[i] = copied.map(x => (x + 0.3) * (1.0 + F64.epsilon() * F64(rng.below(3))) - 0.3)
    }
  }

  case
}

// With small whole weights, a hub often has places that tie, and so passes other hubs for free.
fn around_a_plant(edit rng: random.Rng) -> Case {
  points = List.filled_by(3 + rng.below(2), _ => List.filled_by(2, _ => F64(rng.below(8))))
  customers = weighing(List.filled_by(points.size - 1, _ => F64(1 + rng.below(3))), first_point: 1)
  weights = List.filled_by(2 + rng.below(2), _ => if rng.chance(0.9) { 3.0 } else { 2.0 })
  Case { problem: tied_to_a_plant(points, weights), customers }
}

fn expect_held_when_served(case: Case) {
  found = hubs.serve_best_effort(case.problem, case.customers)

  // If only near copies cost anything, an F64 may have too few digits for the tolerance.
  if found.placement.total > 1e-12 { expect hubs.serve(case.problem, case.customers) == found }
  expect_held(linked(case.problem, case.customers, found.served_by), found.placement)
  expect_fair_from_start(case.problem, case.customers, found)
  expect best_saving(case, found.placement.positions) <= (1e-9 + 1e-14) * found.placement.total
}

test "each lone hub is on the point that holds it, whatever rounding blurs" (seed: u32) {
  var rng = random.new(Int(seed) * 4 + each(0..4))
  case = around_a_plant(edit rng)
  expect_held_when_served(blurred(edit rng, case, each(Blur.all)))
}

test "so it is among any links and lists, with or without a start" (seed: u32, grid: Bool) {
  var rng = random.new(seed)
  expect_held_when_served(blurred(edit rng, any_case(seed, grid), each(Blur.all)))
}
