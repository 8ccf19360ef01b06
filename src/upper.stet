// Arithmetic for error bounds. It rounds up, so that a bound is never smaller than it should be.
// No argument is negative or NaN, and a bound that's too large for a float becomes infinite.
import ./units { min_float_exponent }

pub inline fn sum(a: F64, b: F64) -> F64 {
  if a == 0.0 or b == 0.0 { a + b } else { next_float(a + b) }
}

// Zero times an infinite bound is zero, since the error that it stands for is finite.
pub inline fn product(a: F64, b: F64) -> F64 {
  if a == 0.0 or b == 0.0 { 0.0 } else { next_float(a * b) }
}

// How far a product can move if factors of these magnitudes move by these errors. For a sum of
// `count` products, pass the sums of the magnitudes.
pub inline fn product_error(a: F64, a_error: F64, b: F64, b_error: F64, count: Size = 1) -> F64 {
  true_b = sum(b, product(F64(count), b_error))
  sum(product(a, b_error), product(true_b, a_error))
}

// Returns at least count * 2^exponent.
pub fn scaled(count: Int, exponent: Int) -> F64 {
  nearest = F64(count).ldexp(exponent)
  is_exact = count == 0 or (count <= 1 << 53 and exponent >= min_float_exponent)
  if is_exact { nearest } else { next_float(nearest) }
}

inline fn next_float(x: F64) -> F64 {
  if x.is_finite() { F64.from_bits(x.bits() + 1) } else { x }
}
