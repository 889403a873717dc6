test "a product, and one with the transpose" {
  var out = [10.0, 20.0]
  add_product(edit out, [1.0, 2.0, 3.0, 4.0], [1.0, -1.0], 2)
  expect out == [9.0, 19.0]
  add_transposed_product(edit out, [1.0, 2.0, 3.0, 4.0], [1.0, -1.0], 2)
  expect out == [7.0, 17.0]
}

test "dividing undoes a product" (entries: [i8; 6]) {
  var block = [4.0, 1.0, -2.0, 1.0, 3.0, 0.5, -2.0, 0.5, 5.0], out = [0.0; 6]
  values = entries.map(x => F64(x))
  add_product(edit out, block, values, 3)
  factor(edit block, 3)
  divide(edit out, block, 3)
  expect every k in 0..6 { out[k].is_near(values[k], 1e-12) }
}
