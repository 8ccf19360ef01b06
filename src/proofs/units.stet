// Why a shifted value stands for the same number.
part of units

import big

proof fn long_shift_is_huge(count: Int) {
  require count >= 63
  claim 1 << count >= 1 << 63
}

proof fn left_shift_saturates(magnitude: u64, count: Int) {
  spec left = min(count, 63)

  require count >= 0

  claim if magnitude > u64(max_value) >> left {
    magnitude * (1 << count) > max_value
  } else {
    magnitude << left == magnitude * (1 << count) and magnitude << left <= max_value
  }
}

proof fn right_shift_rounds(magnitude: u64, count: Int) {
  spec right = min(count, 63)
  spec kept = magnitude >> right

  require count > 0, magnitude <= max_value

  claim is_rounded(kept | u64(kept << right != magnitude), 1 << count, magnitude)

  prove kept | 1 == if kept % 2 == 0 { kept + 1 } else { kept }
  if count >= 63 { long_shift_is_huge(count) } else { cases count }
}

pub proof fn shifted_stands_for(value: Value, exponent: Exponent, unit: Unit, number: Int) {
  require is_precise(value, exponent, number)
  claim stands_for(shifted(value, exponent - unit), unit, number)

  if exponent < unit {
    exact.exponent_rises(exponent, unit - exponent)
  } else if exponent > unit {
    exact.exponent_rises(unit, exponent - unit)
    scaled_up_stands_for(value, 1 << (exponent - unit), unit, number)
  }
}

proof fn scaled_up_stands_for(value: Int, ratio: Int, unit: Int, number: Int) {
  spec size = ratio * two_to(unit)

  require ratio >= 2
  require number == value * size
    or (value.abs() >= 1 << range_bits and is_rounded(value, size, number))

  claim stands_for(min(max(value * ratio, -max_value), max_value), unit, number)
}

// A value compares with an even mark just as its number does.
pub proof fn is_on_same_side(value: Int, unit: Int, number: Int, mark: Int) {
  require stands_for(value, unit, number), mark % 2 == 0, mark.abs() < beyond_any_grid
  claim (number < mark * two_to(unit)) == (value < mark)
  claim (number > mark * two_to(unit)) == (value > mark)
}

// Rounding doesn't change how many bits a number has.
pub proof fn width_follows(value: Value, exponent: Exponent, number: Int) {
  spec bits = value.abs().bit_width()

  require is_precise(value, exponent, number)

  claim exact.width(number) == if value == 0 { 0 } else { bits + exponent - min_exponent }

  if value == 0 { return }

  exact.exponent_rises(exponent, bits)
  exact.is_big_power(exponent + bits)
  big.bit_size_from_bounds(number.abs(), bits + exponent - min_exponent)
}

// Any value that stands for a number gives a span the same end as `in_units` does.
pub proof fn is_same_end(value: Int, unit: Int, number: Int) {
  require stands_for(value, unit, number)
  claim min(max(value, -beyond_any_grid), beyond_any_grid)
    == min(max(in_units(number, unit), -beyond_any_grid), beyond_any_grid)
}

proof fn larger_float_is_wider(small: F64, large: F64) {
  require small.abs() <= large.abs()
  claim exact.width(exact.of_float(small)) <= exact.width(exact.of_float(large))

  width_follows(split(small).0, split(small).1, exact.of_float(small))
  width_follows(split(large).0, split(large).1, exact.of_float(large))
  prove small.bits() & 0x7fff_ffff_ffff_ffff <= large.bits() & 0x7fff_ffff_ffff_ffff
}

proof fn peak_is_widest(floats: [F64], peak: F64) {
  spec widest = exact.width(exact.of_float(peak))

  require peak >= 0.0, every float in floats { float.abs() <= peak }
  require peak == 0.0 or any float in floats { float.abs() == peak }

  claim exact.highest(exact.of_floats(floats).map(number => exact.width(number))) == widest

  prove every float in floats { exact.width(exact.of_float(float)) <= widest } by {
    larger_float_is_wider(float, peak)
  }

  if floats.find_where(float => float.abs() == peak) is some(i) {
    larger_float_is_wider(peak, floats[i])
  }
}
