// Formats and vectors that several tests use, and random inputs that lean toward what's hard: ties,
// zeros, outliers and the ends of F64's range.
import quantized { Format, Range, Scaling, Vector, quantize }
import random { Rng }

pub const eight_bits = Format { bits: 8, block_size: 4 }

// These hold the whole numbers in their ranges exactly.
pub const gauge = Format { ..eight_bits, scaling: :fixed(Range { low: 0.0, high: 255.0 }) }
pub const signed_gauge = Format { ..gauge, scaling: :fixed(Range { low: -128.0, high: 127.0 }) }

// It has two blocks with different bounds, and two entries that were clipped.
pub fn gauge_readings() -> Vector { quantize([10.25, 0.0, 300.0, -3.0, 20.5], gauge) }

// Its range leaves the highest code unused, and its codes end partway through a byte.
pub fn two_bit_signs() -> Vector {
  range = Range { low: -1.0, high: 1.0 }
  quantize([1.0, -1.0, 5.0], Format { bits: 2, block_size: 2, scaling: :fixed(range) })
}

pub fn empty_vector() -> Vector { quantize([], Format { bits: 2, block_size: 1 }) }

pub fn codes_of(vector: Vector) -> List<u16> { List.filled_by(vector.size(), i => vector.code(i)) }

// It may be a sum or a product. A product has larger and smaller numbers than any floats, and may
// have an infinite bound.
pub fn any_vector(edit rng: Rng, size: Size) -> Vector {
  vector = any_quantized(edit rng, size)
  other = any_quantized(edit rng, size)
  match rng.below(4) {
    0 => vector.add(other)
    1 => vector.multiply(other)
    else => vector
  }
}

// It comes straight from floats, so it has inherited no error.
pub fn any_quantized(edit rng: Rng, size: Size) -> Vector {
  quantize(any_floats(edit rng, size), any_format(edit rng))
}

pub fn any_format(edit rng: Rng) -> Format {
  bits = if rng.chance(0.5) { 2 << rng.below(4) } else { 2 + rng.below(15) }
  block_size = 1 + rng.below(if rng.chance(0.5) { 5 } else { 50 })
  Format { bits, block_size, scaling: any_scaling(edit rng) }
}

fn any_scaling(edit rng: Rng) -> Scaling {
  if rng.chance(0.3) { return :clip_outliers }
  ends = any_floats(edit rng, 2)
  if ends[0] < ends[1] { :fixed(Range { low: ends[0], high: ends[1] }) } else { :fit }
}

pub fn any_floats(edit rng: Rng, size: Size) -> List<F64> {
  exponent = any_exponent(edit rng)
  shape = rng.below(6)
  List.filled_by(size, _ => {
    if rng.chance(0.15) { return 0.0 }
    match shape {
      0 => (F64(rng.below(31) - 15) / 2.0).ldexp(exponent)
      1 => rng.float().ldexp(exponent)
      2 => (-1.0 - rng.float()).ldexp(exponent)
      3 => (rng.float() * 2.0 - 1.0).powi(9).ldexp(exponent)
      4 => (rng.float() * 15.8 - 7.9).ldexp(any_exponent(edit rng))
      else => (rng.float() - rng.float()).ldexp(exponent)
    }
  })
}

pub fn any_gain(edit rng: Rng) -> F64 { any_floats(edit rng, 1)[0] }

// A float under 8 stays finite when it's scaled by any of these.
fn any_exponent(edit rng: Rng) -> Int {
  match rng.below(10) {
    0 => 1021 - rng.below(4)
    1 => rng.below(60) - 1074
    2 => rng.below(2000) - 1000
    3..=5 => rng.below(80) - 40
    else => rng.below(5) - 2
  }
}
