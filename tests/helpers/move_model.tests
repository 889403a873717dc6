// A slow model of the moves, which tries each one and adds up the whole total again.

import ./cases { Case }
import ./service_rules { Layout, reached, total_of }

// Returns the most that any one move saves.
pub fn best_saving(case: Case, layout: Layout) -> F64 {
  Case { problem, customers } = case
  total = total_of(problem, customers, layout)
  var most = 0.0
  for hub, position in layout {
    is_chained = reached(problem, end => end == :hub(hub))
    for customer in customers {
      site = problem.points[customer.point]
      moved = List.filled_by(layout.size, other => {
        is_moved = other == hub or (position is none and is_chained[other])
        if is_moved { some(site) } else { layout[other] }
      })

      most = max(most, total - total_of(problem, customers, moved))
      for relieved, place in layout {
        if position is not none or place is none { continue }
        var relayed = List.filled_by(layout.size, other => if is_chained[other] {
          place
        } else {
          layout[other]
        })

        relayed[relieved] = site
        most = max(most, total - total_of(problem, customers, relayed))
      }
    }

    for other in 0..hub {
      if position is none or layout[other] is none { continue }
      var swapped = copy layout
      swapped.swap(hub, other)
      most = max(most, total - total_of(problem, customers, swapped))
    }
  }

  most
}
