import ./network { Link }

fn hub_at(x: F64) -> Vectors { Vectors.of([[x], [0.0], [1e300]], 1) }

test "a step up is refused, even if it's too small to show in the total" {
  links = [Link { from: 0, to: 1, weight: 2.0 }, Link { from: 0, to: 2, weight: 1.0 }]
  var descent = Descent.new(Network { hub_count: 1, links }, hub_at(1.0))
  expect not descent.offer(hub_at(each(2.0, 1e299, F64.nan(), F64.infinity())))
  expect descent.layout == hub_at(1.0) and descent.totals.size == 1
  expect descent.offer(hub_at(0.5))
  expect descent.layout == hub_at(0.5) and descent.totals.size == 2
}
