// A float that a whole vector is multiplied by.
import ./block { Block }
import ./exact { Exponent, min_float_exponent, two_to }
import ./grid { Value }
import ./units
import ./upper

// A stored mantissa times a number of this many bits fits in a Value.
const max_exact_bits = 31

// It's exactly mantissa * 2^exponent.
pub type Gain { mantissa: Int, exponent: Int, magnitude: F64 }
  where -(1 << 53) < mantissa < 1 << 53 and min_float_exponent <= exponent <= 1024

pub fn Gain.new(float: F64) -> Gain {
  (mantissa, exponent) = units.split(float)
  Gain { mantissa, exponent, magnitude: float.abs() }
}

// The gain, as an exact number.
pub spec fn Gain.number(self) -> Int { @mantissa * two_to(@exponent) }

// What an error of at most `bound` can become.
pub inline fn Gain.times_bound(self, bound: F64) -> F64 {
  if @magnitude == 1.0 { bound } else { upper.product(bound, @magnitude) }
}

// A code's value times the gain, in units of 2^product_exponent. It's rounded as working units are,
// and keeps more bits than those do, so it still gets the right code.
pub inline fn Gain.product(self, block: Block, code: u16) -> Value {
  whole = i128(block.mantissa(code)) * @mantissa
  kept = whole >> @dropped_bits()
  is_exact = kept * (1 << @dropped_bits()) == whole
  Int(if is_exact or kept % 2 != 0 { kept } else { kept + 1 })
}

pub inline fn Gain.product_exponent(self, block: Block) -> Exponent {
  @exponent + block.exponent + @dropped_bits()
}

inline fn Gain.dropped_bits(self) -> Int { max(@mantissa.abs().bit_width() - max_exact_bits, 0) }
