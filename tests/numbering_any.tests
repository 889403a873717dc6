// The hubs' numbers in generated problems, checked against a model that tries swapping them.

import hubs { Customer, End, Link, Options, Problem }
import ./helpers/cases { Case, any_case, rescaled }
import ./helpers/move_model { best_saving }
import ./helpers/rules { expect_balanced, expect_taut }
import ./helpers/service_rules { Layout, choices_of, expect_fair, length_of, linked, total_of }

fn without_start(seed: u32, is_on_grid: Bool) -> Case {
  var case = any_case(seed, is_on_grid)
  case.problem.start = none
  if case.customers.is_empty() { case.customers.push(Customer { point: 0 }) }
  case
}

fn swapped(end: End, a: Int, b: Int) -> End {
  if end == :hub(a) { :hub(b) } else if end == :hub(b) { :hub(a) } else { end }
}

// Adds links and choices until swapping any two hubs from `first` on changes nothing.
fn made_alike(take case: Case, first: Int) -> Case {
  for b in first..case.problem.hub_count {
    for a in first..b {
      for link in copy case.problem.links {
        image = Link { ..link, from: swapped(link.from, a, b), to: swapped(link.to, a, b) }
        while count_of(case.problem, image) < count_of(case.problem, link) {
          case.problem.links.push(image)
        }
      }

      for edit customer in case.customers {
        edit choices = customer.choices else continue
        for choice in copy choices { choices.push_unique(swapped(choice, a, b)) }
      }
    }
  }

  case
}

fn count_of(problem: Problem, link: Link) -> Int {
  reverse = Link { ..link, from: link.to, to: link.from }
  problem.links.count(other => other == link or other == reverse)
}

fn are_alike(case: Case, a: Int, b: Int) -> Bool {
  has_same_links = case.problem.links.all(link => {
    image = Link { ..link, from: swapped(link.from, a, b), to: swapped(link.to, a, b) }
    link.weight == 0.0
      or link.from == link.to
      or count_of(case.problem, image) == count_of(case.problem, link)
  })

  has_same_links and case.customers.all(customer => {
    choices = choices_of(case.problem, customer)
    customer.weight == 0.0 or choices.has(:hub(a)) == choices.has(:hub(b))
  })
}

fn is_in_order(first: List<F64>?, second: List<F64>?) -> Bool {
  later = second else return true
  earlier = first else return false
  for k, x in earlier {
    if x != later[k] { return x < later[k] }
  }

  true
}

fn sorted(take layout: Layout) -> Layout {
  layout.sort_with((a, b) => not is_in_order(b, a))
  layout
}

fn any_limit() -> Options {
  Options { max_rounds: each(none, some(0), some(1), some(3)) }
}

test "hubs that nothing tells apart are all in order" (seed: u32, grid: Bool) {
  Case { problem, customers } = made_alike(without_start(seed, grid), 0)
  options = any_limit()
  found = hubs.serve_best_effort(problem, customers, options)
  expect_fair(problem, customers, found)
  expect found.placement.positions == sorted(found.placement.positions)
  expect hubs.serve_best_effort(problem, customers, options) == found
}

test "any two alike hubs are in order, whatever holds the others" (seed: u32, grid: Bool) {
  case = made_alike(without_start(seed, grid), each(1, 2, 4))
  found = hubs.serve_best_effort(case.problem, case.customers, any_limit())
  expect_fair(case.problem, case.customers, found)
  for b, position in found.placement.positions {
    for a in 0..b {
      if are_alike(case, a, b) { expect is_in_order(found.placement.positions[a], position) }
    }
  }
}

// Says whether each link and each customer that has a weight has both its ends in `layout`, or
// none.
fn is_complete(case: Case, layout: Layout) -> Bool {
  has_position = List.filled_by(layout.size, hub => layout[hub] is not none)
  case.problem.links.all(link => {
    ends = [link.from, link.to].map(end => if end is :hub(hub) { has_position[hub] } else { true })
    link.weight == 0.0 or ends[0] == ends[1]
  })
    and case.customers.all(customer => {
      customer.weight == 0.0 or choices_of(case.problem, customer).any(choice => {
        length_of(case.problem, layout, choice, :point(customer.point)) is not none
      })
    })
}

test "hubs are only out of order if the order would cost more" (seed: u32, grid: Bool) {
  case = without_start(seed, grid)
  found = hubs.serve_best_effort(case.problem, case.customers, any_limit()).placement
  layout = sorted(found.positions)
  if layout != found.positions and is_complete(case, layout) {
    expect total_of(case.problem, case.customers, layout) >= found.total * (1.0 - 1e-14)
  }
}

test "renumbered hubs are still at their best, with true pulls" (seed: u32, grid: Bool) {
  case = made_alike(without_start(seed, grid), each(0, 1, 4))
  found = hubs.serve(case.problem, case.customers)
  whole = linked(case.problem, case.customers, found.served_by)
  expect found.placement.total - found.placement.gap <= hubs.place(whole).total * (1.0 + 1e-15)
  expect best_saving(case, found.placement.positions) <= (1e-9 + 1e-14) * found.placement.total
  expect_balanced(whole, found.placement)

  // On a grid the total is often level, where a pull may be slightly off its link's line.
  if not grid { expect_taut(whole, found.placement) }
}

test "alike hubs are in order in any unit, even if the total rounds to 0" (seed: u32, grid: Bool) {
  (length, weight) = each((1e-300, 1e300), (1e300, 1e-300), (1e-200, 1e-200), (5e-324, 1e17))
  Case { problem, customers } = rescaled(made_alike(without_start(seed, grid), 0), length, weight)
  found = hubs.serve_best_effort(problem, customers)
  expect_fair(problem, customers, found)
  expect found.placement.positions == sorted(found.placement.positions)
}
