// Checks a service against the rules, with plain arithmetic and none of the package's own.

import hubs { Customer, End, Link, Problem, Service }
import math
import ./rules { expect_honest, norm }

pub type Layout = List<List<F64>?>

pub fn choices_of(problem: Problem, customer: Customer) -> List<End> {
  customer.choices else List.filled_by(problem.hub_count, hub => End.hub(hub))
}

// It's none if either end has no position.
pub fn length_of(problem: Problem, layout: Layout, from: End, to: End) -> F64? {
  ends = [from, to].filter_map(end => match end {
    :hub(hub) => layout[hub]
    :point(point) => some(problem.points[point])
  })

  [a, b] = ends else return none
  rounded_distance(a, b)
}

// `norm` may be off in its last digit, which would make ties of choices that aren't equally near.
// This corrects it by what its square misses, in a unit in which no square overflows.
fn rounded_distance(a: [F64], b: [F64]) -> F64 {
  rough = norm(List.filled_by(a.size, k => b[k] - a[k]))
  if rough == 0.0 or not rough.is_finite() { return rough }

  (root, power) = rough.frexp()
  var misses: List<F64> = [-(root * root), -root.mul_add(root, -(root * root))]
  for k in 0..a.size {
    step = (b[k] - a[k]).ldexp(-power)
    lost = math.exact_sum([b[k], -a[k], -(b[k] - a[k])]).ldexp(-power)
    misses += [step * step, step.mul_add(step, -(step * step)), 2.0 * step * lost]
  }

  (root + math.exact_sum(misses) / (2.0 * root)).ldexp(power)
}

// The problem that a service's placement is for.
pub fn linked(problem: Problem, customers: [Customer], served_by: [End?]) -> Problem {
  var links = problem.links
  for i, customer in customers {
    to: End = :point(customer.point)
    links.push(Link { from: served_by[i] else to, to, weight: customer.weight })
  }

  Problem { ..problem, links, start: none }
}

// Says of each hub whether a chain of links joins it to one of the `ends` that are marked.
pub fn reached(problem: Problem, is_marked: fn(End) -> Bool) -> List<Bool> {
  var marks = List.filled_by(problem.hub_count, hub => is_marked(:hub(hub)))
  for _ in 0..problem.hub_count {
    for link in problem.links {
      for (end, other) in [(link.from, link.to), (link.to, link.from)] {
        is_reached = if other is :hub(far) { marks[far] } else { is_marked(other) }
        if link.weight > 0.0 and is_reached and end is :hub(hub) { marks[hub] = true }
      }
    }
  }

  marks
}

// The total of a layout, with each customer at its nearest choice.
pub fn total_of(problem: Problem, customers: [Customer], layout: Layout) -> F64 {
  whole = linked(problem, customers, customers.map(customer => {
    choices_of(problem, customer).min_by(choice => {
      length_of(problem, layout, choice, :point(customer.point)) else F64.infinity()
    })
  }))

  is_anchored = reached(whole, end => end is :point(_))
  whole.links.sum(link => {
    if link.weight == 0.0 or (link.from is :hub(hub) and not is_anchored[hub]) { return 0.0 }
    link.weight * (length_of(whole, layout, link.from, link.to) else panic("it's anchored"))
  })
}

// The rules that hold however early the search was stopped.
pub fn expect_fair(problem: Problem, customers: [Customer], found: Service, pull_grain: F64 = 0.0) {
  expect found.served_by.size == customers.size
  whole = linked(problem, customers, found.served_by)
  layout = found.placement.positions
  expect_honest(whole, found.placement, pull_grain)
  expect layout.map(position => position is not none) == reached(whole, end => end is :point(_))

  for i, customer in customers {
    choices = choices_of(problem, customer)
    lengths = choices.map(choice => length_of(problem, layout, choice, :point(customer.point)))
    server = found.served_by[i] else {
      expect customer.weight == 0.0 and lengths.all(length => length is none)
      continue
    }

    at = choices.find(server) else panic("only a choice may serve it")
    least = lengths[at] else panic("an undetermined hub serves nobody")
    for index, choice in choices {
      length = lengths[index] else continue
      expect least <= length * (1.0 + 1e-15)

      // These are ties that no rounding comes into.
      if index < at { expect length_of(problem, layout, choice, server) != 0.0 }
      if index < at and is_whole(length) and is_whole(least) {
        expect least < length
          or (least == length and is_nearer(problem, layout, customer, server, choice))
      }
    }
  }
}

// Beside a near copy of a point, a distance may only round to a whole number. This doesn't round.
fn is_nearer(problem: Problem, layout: Layout, customer: Customer, end: End, than: End) -> Bool {
  var terms = List<F64>()
  for (choice, sign) in [(end, 1.0), (than, -1.0)] {
    position = match choice {
      :hub(hub) => layout[hub] else panic("it has a length")
      :point(point) => problem.points[point]
    }

    for k, x in position {
      for factor in [sign * x, -2.0 * sign * problem.points[customer.point][k]] {
        terms += [factor * x, factor.mul_add(x, -(factor * x))]
      }
    }
  }

  math.exact_sum(terms) < 0.0
}

fn is_whole(length: F64) -> Bool { length < 1e6 and length == length.round() }

pub fn expect_from_start(problem: Problem, customers: [Customer], found: Service) {
  start = problem.start else return
  first = total_of(problem, customers, start.map(position => some(position)))
  expect found.placement.totals[0].is_near(first, 1e-13 * first)
}

pub fn expect_fair_from_start(problem: Problem, customers: [Customer], found: Service) {
  expect_fair(problem, customers, found)
  expect_from_start(problem, customers, found)
}

// Calls `serve`, and checks the rules.
pub fn served(problem: Problem, customers: [Customer]) -> Service {
  found = hubs.serve(problem, customers)
  expect_fair_from_start(problem, customers, found)
  found
}
