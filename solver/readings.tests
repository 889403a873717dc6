test "a coordinate is brought into the range of the points that have a weight" {
  (x, expected) = each((-1.0, 1.0), (1.5, 1.5), (4.0, 2.0))
  expect brought_in(x, [[0.0, 2.0], [0.0, 9.0], [0.0, 1.0]], [1.0, 0.0, 1.0], 1) == expected
}
