import ./network { Link }

// Closes some links of the chain 0, 1, 2, whose last hub is linked to points at 3 and 4.
fn landed(closing: [Size]) -> List<F64> {
  pairs: List<(Size, Size)> = [(0, 1), (1, 2), (2, 3), (2, 4)]
  links = pairs.map(((from, to)) => Link { from, to, weight: 1.0 })
  layout = Vectors { count: 5, dimension: 1, values: [0.0, 1.0, 2.0, 3.0, 4.0] }
  land(Network { hub_count: 3, links }, layout, closing).values
}

expect landed([]) == [0.0, 1.0, 2.0, 3.0, 4.0]
expect landed([1]) == [0.0, 1.0, 1.0, 3.0, 4.0]
expect landed([0, 1, 2]) == [3.0, 3.0, 3.0, 3.0, 4.0]
expect landed([0, 3, 2]) == [0.0, 0.0, 4.0, 3.0, 4.0]
