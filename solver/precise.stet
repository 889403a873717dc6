// Sums and distances with about twice the digits of an F64. Near the best layout a step saves less
// than plain arithmetic would lose, and the total would seem to go up and down at random.

// The number high + low, where low holds what rounding left out of high.
pub data Wide { high: F64 = 0.0, low: F64 = 0.0 }

// Returns a + b exactly (Knuth's two-sum).
pub fn sum(a: F64, b: F64) -> Wide {
  high = a + b
  from_b = high - a
  Wide { high, low: (a - (high - from_b)) + (b - from_b) }
}

pub fn Wide.add(edit self, x: F64) {
  next = sum(@high, x)
  @high = next.high
  @low += next.low
}

pub fn Wide.add_wide(edit self, other: Wide) {
  @add(other.high)
  @low += other.low
}

pub fn Wide.add_product(edit self, a: F64, b: Wide) {
  product = a * b.high
  @add(product)
  @low += a.mul_add(b.high, -product) + a * b.low
}

// The same as a value, which a proof can use.
pub fn Wide.plus_product(take self, a: F64, b: Wide) -> Wide {
  @add_product(a, b)
  self
}

pub fn Wide.value(self) -> F64 { @high + @low }

// Returns the straight-line distance, which isn't finite if it's too large for an F64.
pub fn distance(from: [F64], to: [F64]) -> Wide {
  require from.size == to.size
  claim never panics

  var largest = 0.0
  for k, x in to { largest = max(largest, (x - from[k]).abs()) }
  if largest == 0.0 { return Wide {} }

  scale = scale_for_squaring(largest)
  var squares = Wide {}
  for k, x in to {
    step = sum(x, -from[k])
    high = step.high * scale
    squares.add_product(high, Wide { high, low: 2.0 * (step.low * scale) })
  }

  // One step of Newton's method finds the digits that sqrt rounded away.
  root = squares.high.sqrt()
  rest = ((-root).mul_add(root, squares.high) + squares.low) / (2.0 * root)
  Wide { high: root / scale, low: rest / scale }
}

const large = (1.0).ldexp(300)

// Returns a power of two that brings a number to where its square can't overflow or underflow.
pub fn scale_for_squaring(magnitude: F64) -> F64 {
  if magnitude > large {
    1.0 / (large * large)
  } else if magnitude < 1.0 / large {
    large * large
  } else {
    1.0
  }
}
