test "a length neither overflows nor underflows" {
  unit = (1.0).ldexp(each(-1074, -600, 0, 600, 1020))
  expect length([3.0 * unit, -4.0 * unit]) == 5.0 * unit
}

expect length([]) == 0.0 and length([0.0, 0.0]) == 0.0
