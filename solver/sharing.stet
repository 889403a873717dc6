// Shares customers out among their nearest choices.

import ./customers as clients { Customer }
import ./precise
import ./problem { End, Link, Problem }

// A position for each hub, or none for one that's undetermined.
pub type Layout = List<List<F64>?>

// Returns what serves each customer, or none if none of its choices has a position.
pub fn share_out(problem: Problem, customers: [Customer], layout: Layout) -> List<End?> {
  claim are_nearest(result, problem, customers, layout)

  customers.map(customer => nearest(problem, layout, customer))
}

// Returns the customer's nearest choice, and the first listed if several are equally near.
pub fn nearest(problem: Problem, layout: Layout, customer: Customer) -> End? {
  claim is_nearest_of(result, customer.spec_choices(problem), problem, customer, layout)

  home = problem.points[customer.point]
  choices = customer.all_choices(problem)
  var best: End? = none, least = (0, 0.0)
  for done, choice in choices {
    // The rule holds of the choices so far, and `least` is how far the best of them is.
    invariant is_nearest_of(best, choices[..done], problem, customer, layout)
    invariant if best is some(chosen) {
      identical(reach(problem, layout, customer, chosen), some(least))
    }

    position = position_of(problem, layout, choice) else continue
    far = remoteness(home, position)
    if best is none or far < least { (best, least) = (choice, far) }
  }

  best
}

pub fn position_of(problem: Problem, layout: Layout, end: End) -> [F64]? {
  match end {
    :hub(hub) => try layout[hub]
    :point(point) => problem.points[point]
  }
}

const shrink = (1.0).ldexp(-64)
const magnifier = (1.0).ldexp(600)

// Returns a key that puts distances in order. One that's too small for an F64 to have all its
// digits, or too large for it, is rescaled and ranked before or after the rest.
fn remoteness(from: [F64], to: [F64]) -> (Int, F64) {
  length = precise.distance(from, to).value()
  if length < 1e-280 { return (-1, precise.distance(from, to, magnifier).value()) }
  if length.is_finite() { return (0, length) }
  (1, precise.distance(from.map(x => x * shrink), to.map(x => x * shrink)).value())
}

// Returns a link for each customer, from what serves it to its point. One of weight 0 is linked to
// itself, so that what serves it makes no difference to the search.
pub fn links_of(customers: [Customer], served_by: [End?]) -> List<Link> {
  List.filled_by(customers.size, i => {
    to: End = :point(customers[i].point)
    if customers[i].weight == 0.0 { return Link { from: to, to, weight: 0.0 } }
    from = served_by[i] else panic("a customer with a weight always has a choice with a position")
    Link { from, to, weight: customers[i].weight }
  })
}

pub spec fn are_nearest(
  served_by: [End?],
  problem: Problem,
  customers: [Customer],
  layout: Layout,
) -> Bool {
  served_by.size == customers.size and every i, customer in customers {
    is_nearest_of(served_by[i], customer.spec_choices(problem), problem, customer, layout)
  }
}

// The server is a choice with a position, none is nearer, and none before it is as near. There's no
// server only if no choice has a position.
spec fn is_nearest_of(
  server: End?,
  choices: [End],
  problem: Problem,
  customer: Customer,
  layout: Layout,
) -> Bool {
  chosen = server
    else return every choice in choices { reach(problem, layout, customer, choice) is none }
  least = reach(problem, layout, customer, chosen) else return false
  at = choices.find(chosen) else return false
  every index, choice in choices {
    if reach(problem, layout, customer, choice) is some(far) {
      if index < at { not far <= least } else { not far < least }
    }
  }
}

spec fn reach(problem: Problem, layout: Layout, customer: Customer, choice: End) -> (Int, F64)? {
  home = try problem.points.get(customer.point)
  position = match choice {
    :hub(hub) => try (try layout.get(hub))
    :point(point) => try problem.points.get(point)
  }

  if home.size == position.size { remoteness(home, position) } else { none }
}
