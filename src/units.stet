// Converts numbers to a block's working units. A unit is a power of two, and is named by its
// exponent.
//
// A number that isn't a whole count of units becomes the odd count beside it. That keeps it on the
// right side of each of a grid's ties, so it gets the same code as it would with no rounding here.
part proofs/units

import ./exact { Exponent, min_exponent, min_float_exponent, two_to }
import ./grid { Value, beyond_any_grid, max_value, min_step_bits, range_bits }

const fraction_bits = 52

// A grid may end some way past its span, so spans stop short of the largest float.
const max_peak_exponent = 1022

// Between these units, each point of a grid is exactly a finite float.
pub const min_unit = -1060 - min_step_bits
pub const max_unit = max_peak_exponent - range_bits

pub type Unit = Int where min_unit <= it <= max_unit

// Returns the unit for a range whose ends are smaller than 2^peak_exponent.
pub fn for_peak(peak_exponent: Int) -> Unit {
  peak_exponent.clamp(min_unit + range_bits, max_peak_exponent) - range_bits
}

// An even value is exactly the number, in units of `unit_size`. An odd one is less than a unit off.
pub spec fn is_rounded(value: Int, unit_size: Int, number: Int) -> Bool {
  if value % 2 == 0 {
    number == value * unit_size
  } else {
    (value - 1) * unit_size < number < (value + 1) * unit_size
  }
}

// An exact number in working units.
pub spec fn in_units(number: Int, unit: Int) -> Int {
  opaque

  claim is_rounded(result, two_to(unit), number)

  whole = number.abs() / two_to(unit)
  magnitude = if whole % 2 == 0 and whole * two_to(unit) != number.abs() {
    whole + 1
  } else {
    whole
  }

  if number < 0 { -magnitude } else { magnitude }
}

// A grid can go by `value` in place of the exact number. Either it's rounded, or both are past the
// same end of every grid.
pub spec fn stands_for(value: Int, unit: Int, number: Int) -> Bool {
  opaque
  limit = beyond_any_grid * two_to(unit)
  is_rounded(value, two_to(unit), number)
    or (value >= beyond_any_grid and number >= limit)
    or (value <= -beyond_any_grid and number <= -limit)
}

pub spec fn stand_for(values: [Int], unit: Int, numbers: [Int]) -> Bool {
  values.size == numbers.size and every i, value in values { stands_for(value, unit, numbers[i]) }
}

// The exact number is value * 2^exponent, or was rounded to more bits than any range has.
pub spec fn is_precise(value: Int, exponent: Int, number: Int) -> Bool {
  opaque
  (number == value * two_to(exponent)
    or (value.abs() >= 1 << range_bits and is_rounded(value, two_to(exponent), number)))
}

// Returns value * 2^shift. It saturates at max_value, which is far past the end of any grid.
pub inline fn shifted(value: Value, shift: Int) -> Value {
  claim result.sign() == value.sign()
  claim if shift >= 0 {
    result == min(max(value * (1 << shift), -max_value), max_value)
  }

  claim if shift < 0 { is_rounded(result, 1 << -shift, value) }

  magnitude = u64(value.abs())
  moved = if shift >= 0 {
    left = min(shift, 63)
    proof left_shift_saturates(magnitude, shift)
    if magnitude > u64(max_value) >> left { u64(max_value) } else { magnitude << left }
  } else {
    right = -max(shift, -63)
    kept = magnitude >> right
    proof right_shift_rounds(magnitude, -shift)
    kept | u64(kept << right != magnitude)
  }

  if value < 0 { -Int(moved) } else { Int(moved) }
}

// Returns the mantissa and exponent of a finite float, which is exactly mantissa * 2^exponent.
pub inline fn split(float: F64) -> (Value, Int) {
  claim exact.of_float(float) == result.0 * two_to(result.1)
  claim min_float_exponent <= result.1 <= 1024

  bits = float.bits()
  biased_exponent = Int((bits >> fraction_bits) & 0x7ff)
  fraction = Int(bits & ((1 << fraction_bits) - 1))
  magnitude = if biased_exponent == 0 { fraction } else { fraction + (1 << fraction_bits) }
  (
    if float < 0.0 { -magnitude } else { magnitude },
    max(biased_exponent - 1, 0) + min_float_exponent,
  )
}

pub inline fn from_float(float: F64, unit: Unit) -> Value {
  claim stands_for(result, unit, exact.of_float(float))

  (mantissa, exponent) = split(float)
  proof shifted_stands_for(mantissa, exponent, unit, exact.of_float(float))
  shifted(mantissa, exponent - unit)
}

pub simd fn from_floats(floats: [F64], unit: Unit, edit values: [Value]) {
  require values.size == floats.size
  claim stand_for(values, unit, exact.of_floats(floats))

  for i, float in floats { values[i] = from_float(float, unit) }
}

// Returns the least n for which these finite floats are all smaller than 2^n, or 0 if all are zero.
pub simd fn peak_exponent(floats: [F64]) -> Int {
  proved require every float in floats { float.is_finite() }
  claim result == exact.peak_exponent(exact.of_floats(floats))

  var peak = 0.0
  for float in floats { peak = max(peak, float.abs()) }

  (mantissa, exponent) = split(peak)
  proof {
    width_follows(mantissa, exponent, exact.of_float(peak))
    peak_is_widest(floats, peak)
  }

  if mantissa == 0 { 0 } else { mantissa.abs().bit_width() + exponent }
}
