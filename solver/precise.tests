import big

test "a sum keeps what plain addition drops" {
  var total = Wide {}
  for x in [1e20, 1.0, -1e20] { total.add(x) }
  expect total.value() == 1.0
}

test "distances are exact at both ends of the range" {
  unit = (1.0).ldexp(each(-1074, -600, 0, 600, 1020))
  expect distance([0.0, 4.0 * unit], [3.0 * unit, 0.0]).value() == 5.0 * unit
}

test "a distance that's too large isn't finite" {
  expect not distance([-1e308], [1e308]).value().is_finite()
}

test "scaled distances keep their digits and their order, from the smallest to the largest" {
  ends = [5e-324, 1e-300, tiny_distance, tiny_cost, 1.0, 1e300, 1e308, F64.max_value()]
  expect ends.map(x => scaled_distance([-x, 0.0], [x, x])).is_sorted()
  expect scaled_distance([0.0, 0.0], [3.0, 4.0]) == (0, 5.0)

  (power, length) = scaled_distance([0.0, 0.0], [5e-324, 5e-324])
  expect length.ldexp(power + 1074) == (2.0).sqrt()
}

test "a distance has about twice the digits of an F64" (from: [i32; 3], to: [i32; 3]) {
  var squares = big.Nat.zero()
  for k in 0..3 {
    squares = squares.add(big.Nat.from_u64(u64((Int(to[k]) - from[k]).abs())).pow(2))
  }

  // Both are counted in units of 2^-60, so the longest distances have over 90 bits.
  exact = squares.shl(120).sqrt().to_integer()
  found = distance(from.map(x => F64(x)), to.map(x => F64(x)))
  high = big.Integer.from_float(found.high.ldexp(60)) else panic("it's finite")
  low = exact.sub(high).to_float() else panic("it's small")
  expect low.is_near(found.low.ldexp(60), 2.0)
}

test "adding one wide sum to another keeps both of their low parts" {
  var total = sum(1e20, 1.0)
  total.add_wide(sum(-1e20, 2.0))
  expect total.value() == 3.0
}

test "a cost's tiny terms keep all their digits when a plain one cancels them" {
  var cost = Cost.new()
  for power in [900, 840] { cost.add_change((1.0).ldexp(power), (1.0).ldexp(-900), 1.0) }
  cost.add_change(1.0, 1.0, -1.0)
  expect cost.value() == (1.0).ldexp(-60)
}

test "exact squares compare as those of whole numbers do, in any unit" (a: [i8; 2], b: [i8; 2]) {
  unit = (1.0).ldexp(each(-1074, 0, 1000))
  [first, second] = [a, b].map(to => exact_square([unit, 0.0], to.map(x => F64(x) * unit)))
    else panic("there are two")
  squares = [a, b].map(to => (Int(to[0]) - 1).pow(2) + Int(to[1]).pow(2))
  expect first.compare(second) == (squares[0] - squares[1]).sign()
}
