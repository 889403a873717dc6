// The rules of a service on generated problems, however early or late the search is stopped.

import hubs { Options, Unsolved }
import ./helpers/cases { any_case }
import ./helpers/move_model { best_saving }
import ./helpers/rules { expect_balanced, expect_taut }
import ./helpers/service_rules { expect_fair_from_start, linked }

test "the pulls are those of the problem with a link for each customer" (seed: u32) {
  case = any_case(seed, false)
  found = hubs.serve(case.problem, case.customers)
  whole = linked(case.problem, case.customers, found.served_by)
  expect_balanced(whole, found.placement)
  expect_taut(whole, found.placement)
}

test "a search that's cut short is honest, and fails just when it should" (seed: u32, grid: Bool) {
  case = any_case(seed, grid)
  options = Options { max_rounds: each(0, 1, 2, 8) }
  found = hubs.serve_best_effort(case.problem, case.customers, options)
  expect_fair_from_start(case.problem, case.customers, found)

  placement = found.placement
  least = hubs.place(linked(case.problem, case.customers, found.served_by)).total
  expect placement.total - placement.gap <= least * (1.0 + 1e-15)

  if placement.gap > 1e-9 * placement.total {
    expect hubs.serve(case.problem, case.customers, options) fails Unsolved.gap_too_wide
  } else if best_saving(case, placement.positions) > 1e-9 * placement.total {
    expect hubs.serve(case.problem, case.customers, options) fails Unsolved.move_left
  } else {
    expect hubs.serve(case.problem, case.customers, options) == found
  }
}

test "the search ends even with no tolerance" (seed: u32, grid: Bool) {
  case = any_case(seed, grid)
  found = hubs.serve_best_effort(case.problem, case.customers, Options { tolerance: 0.0 })
  expect_fair_from_start(case.problem, case.customers, found)
  expect best_saving(case, found.placement.positions) <= 1e-14 * found.placement.total
}

test "with no customers, it's the same as place" (seed: u32, grid: Bool) {
  problem = any_case(seed, grid).problem
  found = hubs.serve(problem, [])
  expect found.served_by.is_empty() and found.placement == hubs.place(problem)
}
