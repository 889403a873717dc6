test "a length neither overflows nor underflows" {
  unit = (1.0).ldexp(each(-1074, -600, 0, 600, 1020))
  expect length([3.0 * unit, -4.0 * unit]) == 5.0 * unit
}

expect length([]) == 0.0 and length([0.0, 0.0]) == 0.0

// These squares are subnormal, so they have few digits.
expect length([3e-160, 4e-160]).is_near(5e-160, 1e-175)
