// Generated problems with customers, checked against a model that tries every move.

import hubs { Customer, End, Link, Options, Problem, Service, Unsolved }
import random
import ../solver/moves
import ./rules { expect_balanced, expect_taut }
import ./service_rules { Layout, expect_fair, expect_from_start, linked, reached, total_of }

pub data Case { problem: Problem, customers: List<Customer> }

// On a grid, many distances and weights tie.
pub fn any_case(seed: u32, is_on_grid: Bool) -> Case {
  var rng = random.new(seed)
  dimension = 1 + rng.below(2)
  hub_count = 1 + rng.below(4)
  point_count = 2 + rng.below(7)
  var spots = List.filled_by(point_count + hub_count, _ => {
    List.filled_by(dimension, _ => if is_on_grid { F64(rng.below(7)) } else { rng.normal() })
  })

  start = spots.split_off(point_count)
  var problem = Problem { points: spots, hub_count, links: [] }
  if rng.below(3) > 0 { problem.start = start }
  problem.links = List.filled_by(rng.below(4), _ => {
    from = any_end(edit rng, problem)
    Link { from, to: any_end(edit rng, problem), weight: any_weight(edit rng, is_on_grid) }
  })

  listing = rng.below(3)
  customers = List.filled_by(rng.below(10), _ => {
    choices = List.filled_by(1 + rng.below(3), _ => any_end(edit rng, problem))
    Customer {
      point: rng.below(point_count),
      weight: any_weight(edit rng, is_on_grid),
      choices: if rng.below(2) < listing { choices } else { none },
    }
  })

  Case { problem, customers }
}

fn any_end(edit rng: random.Rng, problem: Problem) -> End {
  if rng.below(4) == 0 { return :point(rng.below(problem.points.size)) }
  :hub(rng.below(problem.hub_count))
}

fn any_weight(edit rng: random.Rng, is_on_grid: Bool) -> F64 {
  if rng.below(8) == 0 { return 0.0 }
  if is_on_grid { F64(1 + rng.below(3)) } else { 0.1 + 3.0 * rng.float() }
}

// Returns the most that any one move saves.
pub fn best_saving(case: Case, layout: Layout) -> F64 {
  Case { problem, customers } = case
  total = total_of(problem, customers, layout)
  var most = 0.0
  for hub, position in layout {
    is_chained = reached(problem, end => end == :hub(hub))
    for customer in customers {
      site = problem.points[customer.point]
      moved = List.filled_by(layout.size, other => {
        is_moved = other == hub or (position is none and is_chained[other])
        if is_moved { some(site) } else { layout[other] }
      })

      most = max(most, total - total_of(problem, customers, moved))
      for relieved, place in layout {
        if position is not none or place is none { continue }
        var relayed = List.filled_by(layout.size, other => if is_chained[other] {
          place
        } else {
          layout[other]
        })

        relayed[relieved] = site
        most = max(most, total - total_of(problem, customers, relayed))
      }
    }

    for other in 0..hub {
      if position is none or layout[other] is none { continue }
      var swapped = copy layout
      swapped.swap(hub, other)
      most = max(most, total - total_of(problem, customers, swapped))
    }
  }

  most
}

pub fn finds_move(case: Case, layout: Layout, tolerance: F64) -> Bool {
  [moves.Scope.thorough, :relays].any(scope => {
    moves.improved(case.problem, case.customers, layout, tolerance, scope) is not none
  })
}

fn expect_rules(case: Case, found: Service) {
  expect_fair(case.problem, case.customers, found)
  expect_from_start(case.problem, case.customers, found)
}

test "the search ends with no move that saves more than the tolerance" (seed: u32, grid: Bool) {
  case = any_case(seed, grid)
  tolerance = each(1e-9, 0.05)
  found = hubs.serve(case.problem, case.customers, Options { tolerance })
  expect_rules(case, found)
  expect best_saving(case, found.placement.positions) <= (tolerance + 1e-14) * found.placement.total
}

// More hubs, some of them chained, leave some undetermined and give chains few customers.
fn with_spare_hubs(seed: u32, is_on_grid: Bool) -> Case {
  var rng = random.new(seed), case = any_case(seed, is_on_grid)
  edit problem = case.problem
  for _ in 0..2 + rng.below(2) {
    if rng.chance(0.5) {
      from: End = :hub(rng.below(problem.hub_count))
      problem.links.push(Link {
        from,
        to: :hub(problem.hub_count),
        weight: 0.3 * any_weight(edit rng, is_on_grid),
      })
    }

    problem.hub_count += 1
    if edit problem.start is some(start) { start.push(problem.points[0].map(x => x + 20.0)) }
  }

  case
}

test "no move is left when there are hubs to spare" (seed: u32, grid: Bool) {
  case = with_spare_hubs(seed, grid)
  found = hubs.serve(case.problem, case.customers)
  expect_rules(case, found)
  expect best_saving(case, found.placement.positions) <= (1e-9 + 1e-14) * found.placement.total
}

test "the best move is found from any layout, however narrowly it counts" (seed: u32, grid: Bool) {
  case = if each(false, true) { with_spare_hubs(seed, grid) } else { any_case(seed, grid) }
  found = hubs.serve_best_effort(case.problem, case.customers, Options { max_rounds: 0 }).placement
  share = if found.total == 0.0 { 0.0 } else { best_saving(case, found.positions) / found.total }
  expect not finds_move(case, found.positions, share + 1e-12)
  if share > 1e-12 { expect finds_move(case, found.positions, share - 1e-12) }
}

test "the pulls are those of the problem with a link for each customer" (seed: u32) {
  case = any_case(seed, false)
  found = hubs.serve(case.problem, case.customers)
  whole = linked(case.problem, case.customers, found.served_by)
  expect_balanced(whole, found.placement)
  expect_taut(whole, found.placement)
}

test "a search that's cut short is honest, and fails just when it should" (seed: u32, grid: Bool) {
  case = any_case(seed, grid)
  options = Options { max_rounds: each(0, 1, 2, 8) }
  found = hubs.serve_best_effort(case.problem, case.customers, options)
  expect_rules(case, found)

  placement = found.placement
  least = hubs.place(linked(case.problem, case.customers, found.served_by)).total
  expect placement.total - placement.gap <= least * (1.0 + 1e-15)

  if placement.gap > 1e-9 * placement.total {
    expect hubs.serve(case.problem, case.customers, options) fails Unsolved.gap_too_wide
  } else if best_saving(case, placement.positions) > 1e-9 * placement.total {
    expect hubs.serve(case.problem, case.customers, options) fails Unsolved.move_left
  } else {
    expect hubs.serve(case.problem, case.customers, options) == found
  }
}

test "the search ends even with no tolerance" (seed: u32, grid: Bool) {
  case = any_case(seed, grid)
  found = hubs.serve_best_effort(case.problem, case.customers, Options { tolerance: 0.0 })
  expect_rules(case, found)
  expect best_saving(case, found.placement.positions) <= 1e-14 * found.placement.total
}

test "with no customers, it's the same as place" (seed: u32, grid: Bool) {
  problem = any_case(seed, grid).problem
  found = hubs.serve(problem, [])
  expect found.served_by.is_empty() and found.placement == hubs.place(problem)
}
