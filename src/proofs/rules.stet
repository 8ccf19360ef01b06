// Why a grid in working units keeps the rules for exact numbers.
part of rules

pub proof fn code_is_allowed(grid: Grid, unit: units.Unit, value: grid.Value, number: Int) {
  spec points = grid.points(unit)

  require units.stands_for(value, unit, number)

  claim points.allow(grid.code(value), number)
  claim points.clip(number) == grid.clips(value)

  code = grid.code(value)
  half_step = grid.step() / 2
  grid.marks_are_even(code)
  prove points.step == 2 * half_step * two_to(unit)
  prove points.at(code) == grid.point(code) * two_to(unit)
  prove points.at(0) == grid.low() * two_to(unit)
  prove points.clip(number) == grid.clips(value) by {
    units.is_on_same_side(value, unit, number, grid.low() - half_step)
    units.is_on_same_side(value, unit, number, grid.high() + half_step)
  }

  prove (2 * (number - points.at(code)).abs() > points.step) == grid.clips(value) by {
    units.is_on_same_side(value, unit, number, grid.point(code) - half_step)
    units.is_on_same_side(value, unit, number, grid.point(code) + half_step)
  }

  units.is_on_same_side(value, unit, number, grid.low())
  units.is_on_same_side(value, unit, number, grid.high())
  close_point_is_nearest(points, code, number)
}

// The number is within half a step of the code's point, or is past the end that the code is at.
proof fn close_point_is_nearest(points: Points, code: Int, number: Int) {
  spec excess = number - points.at(code)

  require points.step > 0, 0 <= code <= points.top_code
  require 2 * excess <= points.step or code == points.top_code
  require -2 * excess <= points.step or code == 0

  claim excess.abs() == points.error(number)

  errors = range_list(0, points.top_code + 1).map(other => (number - points.at(other)).abs())
  prove errors[code] == excess.abs()
}

// Fitted points reach all of a block's numbers, unless one is too large for any range.
pub proof fn fitted_points_reach(numbers: [Int], bits: Bits, index: Int) {
  require 0 <= index < numbers.size
  require every number in numbers { number.abs() < two_to(units.max_unit + range_bits) }
  claim not fitted(numbers, bits).clip(numbers[index])

  unit = fitted_unit(numbers)
  values = numbers.map(number => units.in_units(number, unit))
  is_under_the_peak(numbers, index)
  peak = min(exact.peak_exponent(numbers), units.max_unit + range_bits)
  exact.exponent_rises(peak, unit + range_bits - peak)
  exact.exponent_rises(unit, range_bits)
  prove numbers[index].abs() < max_end * two_to(unit)
  prove values[index].abs() < max_end
  code_is_allowed(Grid.covering(fitted_span(values), bits), unit, values[index], numbers[index])
}

proof fn is_under_the_peak(numbers: [Int], index: Int) {
  spec peak = exact.peak_exponent(numbers)

  require 0 <= index < numbers.size

  claim peak >= exact.min_exponent and numbers[index].abs() < two_to(peak)

  own_peak = exact.width(numbers[index]) + exact.min_exponent
  big.bit_size_upper_bound(numbers[index].abs())
  exact.is_big_power(own_peak)
  exact.exponent_rises(own_peak, peak - own_peak)
}
