// Customers, whose hubs the search chooses, and the check of them.

import ./problem { End, Invalid, Problem, has_end, is_end_of }

// A customer costs its weight times its distance from what serves it.
pub data Customer {
  // An index into the problem's points.
  point: Int,
  weight: F64 = 1.0,
  // The hubs and points that may serve it. With no list, those are all the hubs, in order.
  choices: List<End>? = none,
}

pub fn Customer.all_choices(self, problem: Problem) -> List<End> {
  claim result == @spec_choices(problem)

  @choices else List.filled_by(problem.hub_count, hub => End.hub(hub))
}

pub fn Customer.may_use(self, hub: Int) -> Bool {
  listed = @choices else return true
  listed.has(:hub(hub))
}

pub fn check(problem: Problem, customers: [Customer]) fails Invalid {
  claim succeeds == make_sense(problem, customers)
  claim if fails reason { has_fault(problem, customers, reason) }

  for i, customer in customers {
    if not has_end(problem, :point(customer.point)) { fail :customer_point(i) }
    if not customer.weight.is_finite() or customer.weight < 0.0 { fail :customer_weight(i) }
    if customer.choices is some(choices) {
      if choices.is_empty() { fail :customer_no_choices(i) }
      if not choices.all(choice => has_end(problem, choice)) { fail :customer_choice(i) }
    } else if problem.hub_count == 0 {
      fail :customer_no_choices(i)
    }
  }
}

pub spec fn make_sense(problem: Problem, customers: [Customer]) -> Bool {
  every customer in customers {
    0 <= customer.point < problem.points.size
      and customer.weight.is_finite()
      and customer.weight >= 0.0
      and customer.spec_choices(problem).size > 0
      and every choice in customer.spec_choices(problem) { is_end_of(problem, choice) }
  }
}

// The customer that the reason names really has that fault.
pub spec fn has_fault(problem: Problem, customers: [Customer], reason: Invalid) -> Bool {
  match reason {
    :customer_point(i) =>
      customers.get(i) is some(customer) and not 0 <= customer.point < problem.points.size
    :customer_weight(i) => customers.get(i) is some(customer)
      and not (customer.weight.is_finite() and customer.weight >= 0.0)
    :customer_no_choices(i) =>
      customers.get(i) is some(customer) and customer.spec_choices(problem).size == 0
    :customer_choice(i) => customers.get(i) is some(customer)
      and any choice in customer.spec_choices(problem) { not is_end_of(problem, choice) }
    else => false
  }
}

pub spec fn Customer.spec_choices(self, problem: Problem) -> [End] {
  if @choices is some(listed) { return listed }
  range_list(0, problem.hub_count).map(hub => End.hub(hub))
}
