// Sums and distances with about twice the digits of an F64. Near the best layout a step saves less
// than plain arithmetic would lose, and the total would seem to go up and down at random.

import big { Integer }
import ./scaling { magnifier, scale_for_squaring, shrinker, tiny_cost, tiny_distance }

// The number high + low, where low holds what rounding left out of high.
pub data Wide { high: F64 = 0.0, low: F64 = 0.0 }

// Returns a + b exactly (Knuth's two-sum).
pub fn sum(a: F64, b: F64) -> Wide {
  high = a + b
  from_b = high - a
  Wide { high, low: (a - (high - from_b)) + (b - from_b) }
}

pub fn Wide.add(edit self, x: F64) {
  next = sum(@high, x)
  @high = next.high
  @low += next.low
}

pub fn Wide.add_wide(edit self, other: Wide) {
  @add(other.high)
  @low += other.low
}

pub fn Wide.add_product(edit self, a: F64, b: Wide) {
  product = a * b.high
  @add(product)
  @low += a.mul_add(b.high, -product) + a * b.low
}

pub fn Wide.value(self) -> F64 { @high + @low }

// A sum of weights times lengths. A tiny length or product would lose digits to underflow, so such
// terms are kept apart, times `magnifier`, and only their sum is rounded.
pub type Cost { plain: Wide, magnified: Wide }

// The least saving that counts, as a share of the total. Each cost and each total is rounded, so a
// smaller one may not be real, and a search that took it might never end.
pub const least_saving = 4e-15

fn is_tiny(weight: F64, length: F64) -> Bool { length < tiny_cost or weight * length < tiny_cost }

pub fn Cost.new() -> Cost { Cost { plain: Wide {}, magnified: Wide {} } }

// Returns the sum with one more link in it.
pub fn Cost.plus_link(take self, weight: F64, from: [F64], to: [F64]) -> Cost {
  require from.size == to.size
  claim never panics

  length = distance(from, to)
  if is_tiny(weight, length.high) {
    @magnified.add_product(weight, distance(from, to, magnifier))
  } else {
    @plain.add_product(weight, length)
  }

  self
}

// Adds the weight times a share, from -1 to 1, of a change in length.
pub fn Cost.add_change(edit self, weight: F64, change: F64, share: F64) {
  if is_tiny(weight, change.abs()) {
    @magnified.add(weight * (change * magnifier * share))
  } else {
    @plain.add(weight * (change * share))
  }
}

pub fn Cost.value(self) -> F64 {
  small = sum(@magnified.high, @magnified.low)
  var all = Wide { high: small.high / magnifier, low: small.low / magnifier }
  all.add_wide(@plain)
  all.value()
}

// Returns the straight-line distance times `factor`, a power of two. It isn't finite if it's too
// large for an F64.
pub fn distance(from: [F64], to: [F64], factor: F64 = 1.0) -> Wide {
  require from.size == to.size
  claim never panics

  var largest = 0.0
  for k, x in to { largest = max(largest, (x - from[k]).abs()) }
  if largest == 0.0 { return Wide {} }

  scale = scale_for_squaring(largest)
  var squares = Wide {}
  for k, x in to {
    step = sum(x, -from[k])
    high = step.high * scale
    squares.add_product(high, Wide { high, low: 2.0 * (step.low * scale) })
  }

  // One step of Newton's method finds the digits that sqrt rounded away.
  root = squares.high.sqrt()
  rest = ((-root).mul_add(root, squares.high) + squares.low) / (2.0 * root)
  Wide { high: root * (factor / scale), low: rest * (factor / scale) }
}

// Returns the distance as a power of two and a length in that unit, so that it has all its digits
// however small or large it is. The power is 0 for an ordinary distance, and the pairs compare as
// the distances do.
pub fn scaled_distance(from: [F64], to: [F64]) -> (Int, F64) {
  length = distance(from, to).value()
  if length < tiny_distance {
    return (-scaling.magnifier_power, distance(from, to, magnifier).value())
  }

  if length.is_finite() { return (0, length) }
  shrunk = distance(from.map(x => x * shrinker), to.map(x => x * shrinker))
  (scaling.shrinker_power, shrunk.value())
}

// Returns the square of the distance with no rounding at all, as a whole number of a tiny unit.
pub fn exact_square(from: [F64], to: [F64]) -> Integer {
  require from.size == to.size

  var squares = Integer.from_int(0)
  for k, x in to { squares = squares.add(whole(x).sub(whole(from[k])).pow(2)) }
  squares
}

// Returns x times 2^1127.
fn whole(x: F64) -> Integer {
  (fraction, power) = x.frexp()
  digits = Integer.from_float(fraction.ldexp(53)) else panic("coordinates are finite")
  digits.shl(power + 1074)
}
