// Works out a dot product in integers, a run at a time.
import ./exact { two_to }
import ./reader { Reader, Run, max_run, read_pair }
import ./total { Total }
import ./upper

// Up to this width, a whole run's products add up in an i32.
const max_narrow_bits = (32 - max_run.bit_width()) / 2
const max_narrow_level = (1 << max_narrow_bits) - 1

pub data Dot {
  // The dot product of the stored values, rounded once to the nearest float.
  value: F64,

  // How far that may be from the dot product of the true values.
  error_bound: F64,

  // 1 if the value was too large for a float, and so is the largest one of its sign. Otherwise 0.
  clipped: Size,
}

// Returns the dot product of the stored values, and how far it may be from that of the true values.
pub simd fn add_up(edit left: Reader, edit right: Reader, size: Size) -> (Total, F64) {
  spec xs = (old left).remaining()
  spec ys = (old right).remaining()
  spec products = exact.products(xs, ys)

  require left.unread() == size, right.unread() == size
  claim result.0.number() == products.sum()

  var total = Total(), error_bound = 0.0, remaining = size
  is_narrow = max(left.bits(), right.bits()) <= max_narrow_bits
  while remaining > 0 {
    spec done = size - remaining

    invariant 0 <= done <= size and total.number() == products[..done].sum()
    invariant left.remaining() == xs[done..] and right.remaining() == ys[done..]

    remaining -= read_pair(edit left, edit right, remaining, (a, b) => {
      sums = if is_narrow { narrow_level_sums(a, b) } else { level_sums(a, b) }
      multiplier = Int(a.block.multiplier) * b.block.multiplier
      proof run_products_add_up(a, b)
      prove exact.products(a.numbers(), b.numbers()) == products[done..done + a.codes.size]
      total.add(i128(sums.products) * multiplier, Int(a.block.exponent) + b.block.exponent)
      error_bound = upper.sum(error_bound, run_error(a, b, sums))
    })
  }

  (total, error_bound)
}

// The sum of the products of two runs' levels, and the sums of their magnitudes.
data LevelSums { products: Int, a_magnitudes: Int, b_magnitudes: Int }

// These are the sums for the first `count` entries.
spec fn are_sums(
  products: Int,
  a_magnitudes: Int,
  b_magnitudes: Int,
  a: Run,
  b: Run,
  count: Int,
) -> Bool {
  require 0 <= count <= min(a.codes.size, b.codes.size)

  products == range_list(0, count).sum(i => a.level(i) * b.level(i))
    and a_magnitudes == range_list(0, count).sum(i => a.level(i).abs())
    and b_magnitudes == range_list(0, count).sum(i => b.level(i).abs())
}

proof fn run_products_add_up(a: Run, b: Run) {
  spec factor =
    Int(a.block.multiplier) * b.block.multiplier * two_to(a.block.exponent + b.block.exponent)
  spec indexes = range_list(0, a.codes.size)
  spec products = exact.products(a.numbers(), b.numbers())

  require a.codes.size == b.codes.size

  claim products.sum() == factor * indexes.sum(i => a.level(i) * b.level(i))

  prove every i in 0..a.codes.size { products[i] == factor * (a.level(i) * b.level(i)) } by {
    exact.product_adds_exponents(
      a.level(i) * a.block.multiplier,
      a.block.exponent,
      b.level(i) * b.block.multiplier,
      b.block.exponent,
    )
  }

  sum_scaled(indexes, factor, i => a.level(i) * b.level(i), i => products[i])
}

inline fn level_sums(a: Run, b: Run) -> LevelSums {
  require a.codes.size == b.codes.size, a.codes.size <= max_run
  claim are_sums(result.products, result.a_magnitudes, result.b_magnitudes, a, b, a.codes.size)
  claim result.products.abs() <= max_run << 32

  var products = 0, a_magnitudes: u32 = 0, b_magnitudes: u32 = 0
  for i, code in a.codes {
    invariant are_sums(products, a_magnitudes, b_magnitudes, a, b, i)
    invariant products.abs() <= i << 32 and max(a_magnitudes, b_magnitudes) <= i << 16

    a_level = a.block.level(code)
    b_level = b.block.level(b.codes[i])
    products += Int(a_level) * b_level
    a_magnitudes += a_level.abs()
    b_magnitudes += b_level.abs()
  }

  LevelSums { products, a_magnitudes, b_magnitudes }
}

// The same in 16-bit vector lanes. The claim shows that nothing wraps.
inline fn narrow_level_sums(a: Run, b: Run) -> LevelSums {
  require a.codes.size == b.codes.size, a.codes.size <= max_run
  proved require a.fits(max_narrow_bits) and b.fits(max_narrow_bits)
  claim are_sums(result.products, result.a_magnitudes, result.b_magnitudes, a, b, a.codes.size)
  claim result.products.abs() <= max_run << 32

  var products: i32 = 0, a_magnitudes: u32 = 0, b_magnitudes: u32 = 0
  for i, code in a.codes {
    invariant are_sums(products, a_magnitudes, b_magnitudes, a, b, i)
    invariant products.abs() <= i * max_narrow_level * max_narrow_level
    invariant max(a_magnitudes, b_magnitudes) <= i * max_narrow_level

    a_level = i16.wrap(code -% a.block.zero_point)
    b_level = i16.wrap(b.codes[i] -% b.block.zero_point)
    prove a_level == a.level(i) and b_level == b.level(i)
    prove a_level.abs() <= max_narrow_level and b_level.abs() <= max_narrow_level
    proof product_grows(a_level.abs(), b_level.abs(), max_narrow_level, max_narrow_level)
    prove (Int(a_level) * b_level).abs() <= max_narrow_level * max_narrow_level
    prove products +% i32(a_level) * b_level == products + a_level * b_level
    products +%= i32(a_level) * b_level
    a_magnitudes +%= u32(a_level.abs())
    b_magnitudes +%= u32(b_level.abs())
  }

  LevelSums { products, a_magnitudes, b_magnitudes }
}

// Adds up `upper.product_error` over a run. It multiplies by the counts last, since the sum of the
// entries' magnitudes may be too large for a float when the error isn't.
inline fn run_error(a: Run, b: Run, sums: LevelSums) -> F64 {
  (a_error, b_error) = (a.block.error_bound, b.block.error_bound)
  from_a = upper.product(F64(sums.b_magnitudes), upper.product(b.block.scale(), a_error))
  from_b = upper.product(F64(sums.a_magnitudes), upper.product(a.block.scale(), b_error))
  from_both = upper.product(F64(a.codes.size), upper.product(a_error, b_error))
  upper.sum(upper.sum(from_a, from_b), from_both)
}

pub fn rounded(total: Total, earlier_error: F64) -> Dot {
  if total.is_zero() {
    return Dot { value: 0.0, error_bound: earlier_error, clipped: 0 }
  }

  value = total.to_float()
  if not value.is_finite() {
    return Dot { value: F64.max_value().copysign(value), error_bound: F64.infinity(), clipped: 1 }
  }

  rounding = upper.product(max(value.abs(), F64.smallest_normal()), F64.epsilon() / 2.0)
  Dot { value, error_bound: upper.sum(earlier_error, rounding), clipped: 0 }
}
