// Arithmetic for error bounds. It rounds up, so that a bound is never smaller than it should be.
// No argument is negative or NaN, and a bound that's too large for a float becomes infinite.
import ./exact { Exponent, min_float_exponent }

pub inline fn sum(a: F64, b: F64) -> F64 {
  if a == 0.0 or b == 0.0 { a + b } else { next_float(a + b) }
}

// Zero times an infinite bound is zero, since the error that it stands for is finite.
pub inline fn product(a: F64, b: F64) -> F64 {
  if a == 0.0 or b == 0.0 { 0.0 } else { next_float(a * b) }
}

// How far a product can move if factors of these magnitudes move by these errors. It's multiplied
// out, since `b + b_error` may be too large for a float when the answer isn't.
pub inline fn product_error(a: F64, a_error: F64, b: F64, b_error: F64) -> F64 {
  sum(sum(product(a, b_error), product(b, a_error)), product(a_error, b_error))
}

// Returns at least count * 2^exponent.
pub fn scaled(count: Int, exponent: Int) -> F64 {
  nearest = F64(count).ldexp(exponent)
  is_exact = count == 0 or (count <= 1 << 53 and exponent >= min_float_exponent)
  if is_exact { nearest } else { next_float(nearest) }
}

// The same for a count that may be too wide for an Int.
pub inline fn scaled_wide(count: i128, exponent: Exponent) -> F64 {
  require 0 <= count < 1 << 106

  sum(scaled(Int(count >> 53), exponent + 53), scaled(Int(count % (1 << 53)), exponent))
}

inline fn next_float(x: F64) -> F64 {
  bits = x.bits()
  if bits < F64.infinity().bits() { F64.from_bits(bits + 1) } else { x }
}
