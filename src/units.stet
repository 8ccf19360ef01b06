// Converts numbers to a block's working units. A unit is a power of two, and is named by its
// exponent.
//
// A number that isn't a whole count of units becomes the odd count beside it. That keeps it on the
// right side of each of a grid's ties, so it gets the same code as it would with no rounding here.
import ./exact { min_float_exponent }
import ./grid { Value, max_value, min_step_bits, range_bits }

const fraction_bits = 52

// A grid may end some way past its span, so spans stop short of the largest float.
pub const max_peak_exponent = 1022

// Between these units, each point of a grid is exactly a finite float.
const min_unit = -1060 - min_step_bits
const max_unit = max_peak_exponent - range_bits

pub type Unit = Int where min_unit <= it <= max_unit

// Returns the unit for a range whose ends are smaller than 2^peak_exponent.
pub fn for_peak(peak_exponent: Int) -> Unit {
  (peak_exponent - range_bits).clamp(min_unit, max_unit)
}

// Returns value * 2^shift. It saturates at max_value, which is far past the end of any grid.
pub inline fn shifted(value: Value, shift: Int) -> Value {
  claim result.sign() == value.sign()

  magnitude = u64(value.abs())
  moved = if shift >= 0 {
    left = min(shift, 63)
    if magnitude > u64(max_value) >> left { u64(max_value) } else { magnitude << left }
  } else {
    right = -max(shift, -63)
    kept = magnitude >> right
    kept | u64(kept << right != magnitude)
  }

  if value < 0 { -Int(moved) } else { Int(moved) }
}

// Returns the mantissa and exponent of a finite float, which is exactly mantissa * 2^exponent.
inline fn split(float: F64) -> (Value, Int) {
  bits = float.bits()
  biased_exponent = Int((bits >> fraction_bits) & 0x7ff)
  fraction = Int(bits & ((1 << fraction_bits) - 1))
  magnitude = if biased_exponent == 0 { fraction } else { fraction + (1 << fraction_bits) }
  (
    if float < 0.0 { -magnitude } else { magnitude },
    max(biased_exponent - 1, 0) + min_float_exponent,
  )
}

pub inline fn from_float(float: F64, unit: Unit) -> Value {
  (mantissa, exponent) = split(float)
  shifted(mantissa, exponent - unit)
}

pub simd fn from_floats(floats: [F64], unit: Unit, edit values: [Value]) {
  require values.size == floats.size

  for i, float in floats { values[i] = from_float(float, unit) }
}

// Returns the least n for which these finite floats are all smaller than 2^n, or 0 if all are zero.
pub simd fn peak_exponent(floats: [F64]) -> Int {
  var peak = 0.0
  for float in floats { peak = max(peak, float.abs()) }
  peak.frexp().1
}
