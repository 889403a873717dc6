// Generates small problems with customers.

import hubs { Customer, End, Link, Problem }
import random

pub data Case { problem: Problem, customers: List<Customer> }

// On a grid, many distances and weights tie.
pub fn any_case(seed: u32, is_on_grid: Bool) -> Case {
  var rng = random.new(seed)
  dimension = 1 + rng.below(2)
  hub_count = 1 + rng.below(4)
  point_count = 2 + rng.below(7)
  var spots = List.filled_by(point_count + hub_count, _ => {
    List.filled_by(dimension, _ => if is_on_grid { F64(rng.below(7)) } else { rng.normal() })
  })

  start = spots.split_off(point_count)
  var problem = Problem { points: spots, hub_count, links: [] }
  if rng.below(3) > 0 { problem.start = start }
  problem.links = List.filled_by(rng.below(4), _ => {
    from = any_end(edit rng, problem)
    Link { from, to: any_end(edit rng, problem), weight: any_weight(edit rng, is_on_grid) }
  })

  listing = rng.below(3)
  customers = List.filled_by(rng.below(10), _ => {
    choices = List.filled_by(1 + rng.below(3), _ => any_end(edit rng, problem))
    Customer {
      point: rng.below(point_count),
      weight: any_weight(edit rng, is_on_grid),
      choices: if rng.below(2) < listing { choices } else { none },
    }
  })

  Case { problem, customers }
}

fn any_end(edit rng: random.Rng, problem: Problem) -> End {
  if rng.below(4) == 0 { return :point(rng.below(problem.points.size)) }
  :hub(rng.below(problem.hub_count))
}

fn any_weight(edit rng: random.Rng, is_on_grid: Bool) -> F64 {
  if rng.below(8) == 0 { return 0.0 }
  if is_on_grid { F64(1 + rng.below(3)) } else { 0.1 + 3.0 * rng.float() }
}

// More hubs, some of them chained, leave some undetermined and give chains few customers.
pub fn with_spare_hubs(seed: u32, is_on_grid: Bool) -> Case {
  var rng = random.new(seed), case = any_case(seed, is_on_grid)
  edit problem = case.problem
  for _ in 0..2 + rng.below(2) {
    if rng.chance(0.5) {
      from: End = :hub(rng.below(problem.hub_count))
      problem.links.push(Link {
        from,
        to: :hub(problem.hub_count),
        weight: 0.3 * any_weight(edit rng, is_on_grid),
      })
    }

    problem.hub_count += 1
    if edit problem.start is some(start) { start.push(problem.points[0].map(x => x + 20.0)) }
  }

  case
}

pub fn rescaled(case: Case, length: F64, weight: F64) -> Case {
  problem = Problem {
    points: case.problem.points.map(point => point.map(x => x * length)),
    hub_count: case.problem.hub_count,
    links: case.problem.links.map(link => Link { ..link, weight: link.weight * weight }),
    start: case.problem.start.map(start => start.map(position => position.map(x => x * length))),
  }

  customers =
    case.customers.map(customer => Customer { ..customer, weight: customer.weight * weight })
  Case { problem, customers }
}
