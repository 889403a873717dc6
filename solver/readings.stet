// Keeps a median within the range of its readings.

// Returns the nearest number to x in the range of coordinate k of the points that have a weight.
pub fn brought_in(x: F64, points: [List<F64>], weights: List<F64>?, k: Size) -> F64 {
  claim is_within_range(result, points, weights, k)
  claim if is_within_range(x, points, weights, k) { identical(result, x) }

  var values = List<F64>()
  for i, point in points {
    invariant every done in 0..i {
      if has_weight(weights, done) {
        any value in values { identical(points[done].get(k), some(value)) }
      }
    }

    if weights is some(given) and not given[i] > 0.0 { continue }
    values.push(point[k])
  }

  if values.all(value => x < value) { return values.min() else panic("some point has a weight") }
  if values.all(value => x > value) { return values.max() else panic("some point has a weight") }
  x
}

// Among the points that have a weight, coordinate k is neither always above x nor always below it.
pub spec fn is_within_range(x: F64, points: [List<F64>], weights: List<F64>?, k: Int) -> Bool {
  (any i, point in points {
    has_weight(weights, i) and point.get(k) is some(low) and not x < low
  })
    and any i, point in points {
      has_weight(weights, i) and point.get(k) is some(high) and not x > high
    }
}

spec fn has_weight(weights: List<F64>?, point: Int) -> Bool {
  if weights is some(given) { given.get(point) is some(weight) and weight > 0.0 }
}
