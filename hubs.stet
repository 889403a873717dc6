// Places one or several linked hubs so that the total weighted straight-line distance is least.
//
// This file has every public call. placing.stet and serving.stet do their work, and claims.stet
// defines the words in their claims.

pub module

part placing, serving, circles, claims, proofs/serving

import ./solver/demand
import ./solver/problem as problems
import ./solver/readings { brought_in, is_within_range }

pub type End = problems.End
pub type Link = problems.Link
pub type Problem = problems.Problem
pub type Customer = demand.Customer
pub type Invalid = problems.Invalid

pub data Options {
  // The gap to reach, as a share of the total. Rounding keeps the gap above about 1e-14 of it.
  tolerance: F64 = 1e-9,
  // The most rounds of averaging for each group of linked hubs. The search ends without one too.
  // With customers, it's for each placing of the hubs, and also caps how often they're shared out
  // again.
  max_rounds: Size? = none,
}

pub data Placement {
  // Each hub's position, or none if it's undetermined: no chain of links joins it to a fixed point.
  positions: List<List<F64>?>,
  // The force that each link puts on its `from` end. Its `to` end feels the opposite.
  pulls: List<List<F64>>,
  // The sum of each link's weight times its length. Links among undetermined hubs add nothing.
  total: F64,
  // No layout has a total under `total - gap`.
  gap: F64,
  // The total at the start, and after each accepted step.
  totals: List<F64>,
}

// Returns the numbers of the hubs that have no position.
pub fn Placement.undetermined(self) -> List<Int> {
  claim every hub: Int {
    result.has(hub) == (0 <= hub < @positions.size and @positions[hub] is none)
  }

  var hubs = List<Int>()
  for hub, position in @positions {
    if position is none { hubs.push(hub) }
  }

  hubs
}

pub data Service {
  // What serves each customer. It's none only for one of weight 0 whose choices are all
  // undetermined.
  served_by: List<End?>,
  // This is for the problem with a link added for each customer, in order after its own, from what
  // serves it to its point. Another sharing of the customers may cost less than `total - gap`.
  placement: Placement,
}

pub type Unsolved = too_large | gap_too_wide | move_left

Unsolved is Shown {
  fn text(self) -> Text {
    match self {
      :too_large => "a length or the total of the starting layout is too large for an F64"
      :gap_too_wide => "max_rounds or the precision of an F64 ran out before the tolerance was met"
      :move_left => "max_rounds ran out while moving a hub could still save more than the tolerance"
    }
  }
}

// Returns a placement whose gap is within the tolerance, or fails with :gap_too_wide.
pub fn place(problem: Problem, options: Options = Options {}) -> Placement
    fails Invalid | Unsolved {
  claim if succeeds { result.gap <= options.tolerance * result.total }
  claim (fails Invalid) == not is_sound(problem, options)
  claim if fails Invalid(reason) { is_true_reason(problem, options, reason) }
  claim if succeeds { has_anchored_positions(problem, result) }
  claim if succeeds { has_true_totals(problem, result) and never_rises(result) }
  claim if succeeds { identical(result, place_best_effort(problem, options)) }
  claim if fails Unsolved.gap_too_wide {
    found = place_best_effort(problem, options)
    not found.gap <= options.tolerance * found.total
  }

  claim never fails Unsolved.move_left

  placement = place_best_effort(problem, options)
  if not placement.gap <= options.tolerance * placement.total { fail Unsolved.gap_too_wide }
  placement
}

// Does the same search as `place`, but returns what it found however wide the gap is.
pub fn place_best_effort(problem: Problem, options: Options = Options {}) -> Placement
    fails Invalid | Unsolved {
  claim (fails Invalid) == not is_sound(problem, options)
  claim if fails Invalid(reason) { is_true_reason(problem, options, reason) }
  claim if succeeds { has_anchored_positions(problem, result) }
  claim if succeeds { has_true_totals(problem, result) and never_rises(result) }
  claim never fails Unsolved.gap_too_wide
  claim never fails Unsolved.move_left
  claim before search(_, _, max_rounds) { max_rounds == options.max_rounds }

  check(problem, options)
  solve(problem, options, _ => true)
}

// Serves each customer from its nearest choice, with the hubs placed so that no move saves more
// than the tolerance. A move puts a hub on a customer's point, swaps two hubs, or is a relay, in
// which an undetermined hub takes the place of one that goes onto a customer's point. Another start
// may still end with a lower total.
//
// Fails with :gap_too_wide if the gap isn't within the tolerance, or else with :move_left if
// max_rounds ended the search before such a move. Without a start, the hubs are numbered by their
// positions, as far as links and lists of choices allow.
pub fn serve(problem: Problem, customers: [Customer], options: Options = Options {}) -> Service
    fails Invalid | Unsolved {
  claim (fails Invalid) == not can_be_served(problem, customers, options)
  claim if fails Invalid(reason) {
    is_true_reason(problem, options, reason) or demand.has_fault(problem, customers, reason)
  }

  claim if succeeds { is_true_service(problem, customers, result) }
  claim if succeeds { begins_at_start(problem, customers, result.placement) }
  claim if succeeds { is_numbered(problem, customers, result.placement) }
  claim if succeeds {
    result.placement.gap <= options.tolerance * result.placement.total
  }

  claim if succeeds {
    not finds_move(problem, customers, result.placement.positions, options)
  }

  claim if succeeds {
    identical(result, serve_best_effort(problem, customers, options))
  }

  claim if fails Unsolved.gap_too_wide {
    found = serve_best_effort(problem, customers, options).placement
    not found.gap <= options.tolerance * found.total
  }

  claim if fails Unsolved.move_left {
    found = serve_best_effort(problem, customers, options).placement
    options.max_rounds is not none and finds_move(problem, customers, found.positions, options)
  }

  ending = alternate(problem, customers, options)
  placement = ending.service.placement
  if not placement.gap <= options.tolerance * placement.total { fail Unsolved.gap_too_wide }
  if ending.is_move_left { fail Unsolved.move_left }
  take ending.service
}

// Does the same search as `serve`, but returns what it found. Customers are still at their nearest
// choices, and the gap is still true.
pub fn serve_best_effort(
  problem: Problem,
  customers: [Customer],
  options: Options = Options {},
) -> Service fails Invalid | Unsolved {
  claim (fails Invalid) == not can_be_served(problem, customers, options)
  claim if fails Invalid(reason) {
    is_true_reason(problem, options, reason) or demand.has_fault(problem, customers, reason)
  }

  claim if succeeds { is_true_service(problem, customers, result) }
  claim if succeeds { begins_at_start(problem, customers, result.placement) }
  claim if succeeds { is_numbered(problem, customers, result.placement) }
  claim never fails Unsolved.gap_too_wide
  claim never fails Unsolved.move_left

  alternate(problem, customers, options).service
}

// Returns the problem of one hub with a link to each point, in order. Without weights, each is 1.
pub fn lone_hub(points: [List<F64>], weights: List<F64>? = none) -> Problem fails Invalid {
  claim fails == (weights is some(given) and given.size != points.size)
  claim if fails { fails :weight_count }
  claim if succeeds {
    identical(result.points, points)
      and result.hub_count == 1
      and result.start is none
      and result.links.size == points.size
  }

  claim if succeeds {
    every point, link in result.links {
      link.from == :hub(0)
        and link.to == :point(point)
        and identical(link.weight, if weights is some(given) { given[point] } else { 1.0 })
    }
  }

  if weights is some(given) and given.size != points.size { fail Invalid.weight_count }
  links = List.filled_by(points.size, point => {
    weight = if weights is some(given) { given[point] } else { 1.0 }
    Link { from: :hub(0), to: :point(point), weight }
  })

  Problem { points, hub_count: 1, links }
}

// Returns the geometric median: the place with the least total weighted distance to the points.
// It's none if no point has any weight. If an F64 has too few digits for that place, it's the best
// that was found. Sound input only fails with :too_large.
pub fn median(points: [List<F64>], weights: List<F64>? = none) -> List<F64>?
    fails Invalid | Unsolved {
  claim never fails Unsolved.gap_too_wide
  claim never fails Unsolved.move_left
  claim if not (weights is some(given) and given.size != points.size) {
    (fails Invalid) == not problems.makes_sense(lone_hub(points, weights))
  }

  claim if succeeds and result is some(position) {
    every k, x in position { is_within_range(x, points, weights, k) }
  }

  claim if succeeds {
    found = place_best_effort(lone_hub(points, weights)).positions[0]
    (result is none) == (found is none)
      and if result is some(position) and found is some(best) {
        position.size == best.size and every k, x in best {
          if is_within_range(x, points, weights, k) { identical(position[k], x) }
        }
      }
  }

  var position = try place_best_effort(lone_hub(points, weights)).positions[0]

  // Rounding could leave a coordinate just out of range, where it's further from every point.
  for k in 0..position.size { position[k] = brought_in(position[k], points, weights, k) }
  position
}
