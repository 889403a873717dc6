// Shares customers out among their nearest choices.

import big { Integer }
import ./demand { Customer }
import ./precise { scaled_distance }
import ./problem { End, Link, Problem }

// A position for each hub, or none for one that's undetermined.
pub type Layout = List<List<F64>?>

// Two choices are equally near if their distances round alike, or only if they're exactly the same.
pub type Ties = rounded | exact

// Returns what serves each customer, or none if none of its choices has a position.
pub fn share_out(
  problem: Problem,
  customers: [Customer],
  layout: Layout,
  ties: Ties = :rounded,
) -> List<End?> {
  claim are_nearest(result, problem, customers, layout, ties)

  match ties {
    :rounded => customers.map(customer => nearest(problem, layout, customer))
    :exact => customers.map(customer => exactly_nearest(problem, layout, customer))
  }
}

// Returns the customer's nearest choice, and the first listed if several are equally near.
pub fn nearest(problem: Problem, layout: Layout, customer: Customer) -> End? {
  claim is_nearest_of(result, customer.spec_choices(problem), problem, customer, layout)

  home = problem.points[customer.point]
  choices = customer.all_choices(problem)
  var best: End? = none, least = (0, 0.0)
  for done, choice in choices {
    // The rule holds of the choices so far, and `least` is how far the best of them is.
    invariant is_nearest_of(best, choices[..done], problem, customer, layout)
    invariant if best is some(chosen) {
      identical(reach(problem, layout, customer, chosen), some(least))
    }

    position = position_of(problem, layout, choice) else continue
    far = scaled_distance(home, position)
    if best is none or far < least { (best, least) = (choice, far) }
  }

  best
}

fn exactly_nearest(problem: Problem, layout: Layout, customer: Customer) -> End? {
  claim is_exactly_nearest(result, problem, customer, layout)

  home = problem.points[customer.point]
  rough = position_of(problem, layout, try nearest(problem, layout, customer))
  (power, length) = scaled_distance(home, rough else panic("the nearest choice has a position"))

  // A distance that's halfway between two F64s may round either way, so the next one counts too.
  limit = (power, length.nextafter(F64.infinity()))
  choices = customer.all_choices(problem)
  var best: End? = none, least = Integer.from_int(0)
  for done, choice in choices {
    // The best so far is within the limit, and it beats each other choice so far that is.
    invariant if best is some(chosen) {
      is_within(limit, problem, layout, customer, chosen)
        and exact_reach(problem, layout, customer, chosen) == least.value()
        and beats_all_within(limit, chosen, choices[..done], problem, customer, layout)
    } else {
      every other in choices[..done] { not is_within(limit, problem, layout, customer, other) }
    }

    position = position_of(problem, layout, choice) else continue
    if not scaled_distance(home, position) <= limit { continue }
    square = precise.exact_square(home, position)
    if best is none or square.compare(least) < 0 { (best, least) = (choice, square) }
  }

  best else panic("the nearest choice is within the limit")
}

pub fn position_of(problem: Problem, layout: Layout, end: End) -> [F64]? {
  match end {
    :hub(hub) => try layout[hub]
    :point(point) => problem.points[point]
  }
}

// Returns the problem's own links, and then one for each customer, from its nearest choice. It's
// none if a customer that has a weight has no choice with a position.
pub fn links_at(
  problem: Problem,
  customers: [Customer],
  layout: Layout,
  ties: Ties = :rounded,
) -> List<Link>? {
  claim if result is some(links) {
    links.size == problem.links.size + customers.size
      and every index, link in problem.links { identical(links[index], link) }
  }

  claim if result is some(links) {
    identical(
      links,
      problem.links + links_of(customers, share_out(problem, customers, layout, ties)),
    )
  }

  served_by = share_out(problem, customers, layout, ties)
  for i, customer in customers {
    if customer.weight > 0.0 and served_by[i] is none { return none }
  }

  problem.links + links_of(customers, served_by)
}

// Returns a link for each customer, from what serves it to its point. One of weight 0 is linked to
// itself, so that what serves it makes no difference to the search.
pub fn links_of(customers: [Customer], served_by: [End?]) -> List<Link> {
  List.filled_by(customers.size, i => {
    to: End = :point(customers[i].point)
    if customers[i].weight == 0.0 { return Link { from: to, to, weight: 0.0 } }
    from = served_by[i] else panic("a customer with a weight always has a choice with a position")
    Link { from, to, weight: customers[i].weight }
  })
}

pub spec fn are_nearest(
  served_by: [End?],
  problem: Problem,
  customers: [Customer],
  layout: Layout,
  ties: Ties,
) -> Bool {
  served_by.size == customers.size and every i, customer in customers {
    match ties {
      :rounded =>
        is_nearest_of(served_by[i], customer.spec_choices(problem), problem, customer, layout)
      :exact => is_exactly_nearest(served_by[i], problem, customer, layout)
    }
  }
}

// The server is a choice with a position, none is nearer, and none before it is as near. There's no
// server only if no choice has a position.
spec fn is_nearest_of(
  server: End?,
  choices: [End],
  problem: Problem,
  customer: Customer,
  layout: Layout,
) -> Bool {
  chosen = server
    else return every choice in choices { reach(problem, layout, customer, choice) is none }
  least = reach(problem, layout, customer, chosen) else return false
  at = choices.find(chosen) else return false
  every index, choice in choices {
    if reach(problem, layout, customer, choice) is some(far) {
      if index < at { not far <= least } else { not far < least }
    }
  }
}

// The same, except that exact distances decide against any choice that seems as near.
spec fn is_exactly_nearest(
  server: End?,
  problem: Problem,
  customer: Customer,
  layout: Layout,
) -> Bool {
  choices = customer.spec_choices(problem)
  chosen = server else return is_nearest_of(server, choices, problem, customer, layout)
  least = reach(problem, layout, customer, chosen) else return false
  beats_all_within(least, chosen, choices, problem, customer, layout)
}

spec fn beats_all_within(
  limit: (Int, F64),
  chosen: End,
  choices: [End],
  problem: Problem,
  customer: Customer,
  layout: Layout,
) -> Bool {
  at = choices.find(chosen) else return false
  smallest = exact_reach(problem, layout, customer, chosen) else return false
  every index, choice in choices {
    if is_within(limit, problem, layout, customer, choice) {
      exact_reach(problem, layout, customer, choice) is some(square)
        and if index < at { square > smallest } else { square >= smallest }
    }
  }
}

spec fn is_within(
  limit: (Int, F64),
  problem: Problem,
  layout: Layout,
  customer: Customer,
  choice: End,
) -> Bool {
  reach(problem, layout, customer, choice) is some(far) and far <= limit
}

spec fn exact_reach(problem: Problem, layout: Layout, customer: Customer, choice: End) -> Int? {
  home = try problem.points.get(customer.point)
  position = match choice {
    :hub(hub) => try (try layout.get(hub))
    :point(point) => try problem.points.get(point)
  }

  if home.size == position.size { precise.exact_square(home, position).value() } else { none }
}

spec fn reach(problem: Problem, layout: Layout, customer: Customer, choice: End) -> (Int, F64)? {
  home = try problem.points.get(customer.point)
  position = match choice {
    :hub(hub) => try (try layout.get(hub))
    :point(point) => try problem.points.get(point)
  }

  if home.size == position.size { scaled_distance(home, position) } else { none }
}
