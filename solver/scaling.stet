// Changes of unit for numbers that are too small for an F64 to keep all their digits, or too large
// for it. Each is by a power of two, which rounds nothing.

// A tiny number is worked out in a unit that's this much smaller. That lifts the smallest F64,
// 2^-1074, far above the two thresholds below.
pub const magnifier_power = 600
pub const magnifier = (1.0).ldexp(magnifier_power)

// The thresholds don't have to agree, since nothing that's judged by one is compared with anything
// that's judged by the other. Each has to be above 2^-969, about 2e-292, where the extra digits of
// a precise.Wide begin to underflow.

// This is for a distance by itself.
pub const tiny_distance = 1e-280

// This is for a cost, and for the length in one. A saving may be just a few last digits of a cost,
// so it needs more room. It has to be under 2^-650 too, for `magnified_weight`.
pub const tiny_cost = (1.0).ldexp(-800)

// This is for a layout whose total is under `tiny_cost`. A weight that overflows here would cost
// 2^-650 or more at any length, so its link has none. Even the largest F64 then makes any length
// cost more than the whole total.
pub fn magnified_weight(weight: F64) -> F64 { min(weight * magnifier, F64.max_value()) }

// A distance that overflows is worked out in a unit that's this much larger, which leaves room for
// any number of coordinates.
pub const shrinker_power = 64
pub const shrinker = (1.0).ldexp(-shrinker_power)

// Says whether a plain sum of squares has neither overflowed nor lost digits to underflow.
pub fn is_safe_sum_of_squares(squares: F64) -> Bool { 1e-280 < squares < 1e280 }

const large = (1.0).ldexp(300)

// Returns a power of two that brings a number to where its square can't overflow or underflow.
pub fn scale_for_squaring(magnitude: F64) -> F64 {
  if magnitude > large {
    1.0 / (large * large)
  } else if magnitude < 1.0 / large {
    large * large
  } else {
    1.0
  }
}
