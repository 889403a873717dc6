const two_hubs = Problem { points: [[0.0], [4.0]], hub_count: 2, links: [] }

fn check_second(customer: Customer) { check(two_hubs, [Customer { point: 0 }, customer]) }

test "sound customers are accepted, and so is having none" {
  expect check(two_hubs, []) succeeds
  expect check_second(Customer { point: 1, weight: each(0.0, -0.0, F64.max_value()) }) succeeds
  expect check_second(Customer { point: 1, choices: [:point(1), :hub(1), :hub(1)] }) succeeds
}

test "a customer whose point doesn't exist is named" {
  expect check_second(Customer { point: each(-1, 2) }) fails :customer_point(1)
}

test "a customer with a bad weight is named" {
  weight = each(-1e-300, F64.nan(), F64.infinity())
  expect check_second(Customer { point: 1, weight }) fails :customer_weight(1)
}

test "a customer with a choice that doesn't exist is named" {
  missing: End = each(:hub(2), :hub(-1), :point(2), :point(-1))
  expect check_second(Customer { point: 1, choices: [:hub(0), missing] }) fails :customer_choice(1)
}

test "a customer with no choices is named, whatever its weight" {
  customer = Customer { point: 1, weight: each(0.0, 1.0) }
  expect check_second(Customer { ..customer, choices: some([]) }) fails :customer_no_choices(1)
  expect check(Problem { ..two_hubs, hub_count: 0 }, [customer]) fails :customer_no_choices(0)
}
