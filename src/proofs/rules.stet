// Why a grid in working units keeps the rules for exact numbers.
part of rules

pub proof fn code_is_allowed(grid: Grid, unit: units.Unit, value: grid.Value, number: Int) {
  spec points = grid.points(unit)

  require units.stands_for(value, unit, number)

  claim points.allow(grid.code(value), number)
  claim points.clip(number) == grid.clips(value)

  code = grid.code(value)
  half_step = grid.step() / 2
  grid.marks_are_even(code)
  prove points.step == 2 * half_step * two_to(unit)
  prove points.at(code) == grid.point(code) * two_to(unit)
  prove points.at(0) == grid.low() * two_to(unit)
  prove points.clip(number) == grid.clips(value) by {
    units.is_on_same_side(value, unit, number, grid.low() - half_step)
    units.is_on_same_side(value, unit, number, grid.high() + half_step)
  }

  prove (2 * (number - points.at(code)).abs() > points.step) == grid.clips(value) by {
    units.is_on_same_side(value, unit, number, grid.point(code) - half_step)
    units.is_on_same_side(value, unit, number, grid.point(code) + half_step)
  }

  units.is_on_same_side(value, unit, number, grid.low())
  units.is_on_same_side(value, unit, number, grid.high())
  close_point_is_nearest(points, code, number)
}

// The number is within half a step of the code's point, or is past the end that the code is at.
proof fn close_point_is_nearest(points: Points, code: Int, number: Int) {
  spec excess = number - points.at(code)

  require points.step > 0, 0 <= code <= points.top_code
  require 2 * excess <= points.step or code == points.top_code
  require -2 * excess <= points.step or code == 0

  claim excess.abs() == points.error(number)

  errors = range_list(0, points.top_code + 1).map(other => (number - points.at(other)).abs())
  prove errors[code] == excess.abs()
}

pub proof fn close_point_is_allowed(points: Points, code: Int, number: Int) {
  require points.step > 0, 0 <= code <= points.top_code
  require 2 * (number - points.at(code)).abs() <= points.step
  claim points.allow(code, number) and not points.clip(number)

  close_point_is_nearest(points, code, number)
}

// The points of `:fit` reach all of a block's numbers, unless one is too large for any range.
pub proof fn points_of_fit_reach(
  numbers: [Int],
  block_index: Int,
  format: Format,
  operands: [Vector],
  index: Int,
) {
  require 0 <= index < numbers.size, can_be_fitted(numbers)
  claim not chosen_by_fit(numbers, block_index, format, operands).clip(numbers[index])

  if operands.size == 0 {
    fresh_points_reach(numbers, format.bits, index)
  } else {
    keeping.kept_points_reach(operands[0], numbers, block_index, format, index)
    points_of_fit_reach(numbers, block_index, format, operands[1..], index)
  }
}

pub proof fn fresh_points_reach(numbers: [Int], bits: Bits, index: Int) {
  require 0 <= index < numbers.size
  require every number in numbers { number.abs() < two_to(units.max_unit + range_bits) }
  claim not fitted_afresh(numbers, bits).clip(numbers[index])

  unit = working_unit(numbers)
  values = numbers.map(number => units.in_units(number, unit))
  is_inside_longest_span(numbers, numbers[index])
  prove values[index].abs() < max_end
  code_is_allowed(Grid.covering(span_around(values), bits), unit, values[index], numbers[index])
}

// A fixed range's points stop within half a step of its ends, and clip nothing between those.
pub proof fn fixed_points_keep_to(ends: [Int], bits: Bits, number: Int) {
  spec points = fixed(ends, bits)
  spec (low, high) = (exact.lowest(ends), exact.highest(ends))

  claim points.step > 0
  claim 2 * low - points.step <= 2 * points.at(0)
  claim 2 * points.at(points.top_code) <= 2 * high + points.step
  claim if low <= number <= high and number.abs() < two_to(units.max_unit + range_bits) {
    not points.clip(number)
  }

  unit = working_unit(ends)
  grid = Grid.within(span_around(ends.map(end => units.in_units(end, unit))), bits)
  half_step = grid.step() / 2
  grid.marks_are_even(0)
  prove points == grid.points(unit)
  prove points.step == 2 * half_step * two_to(unit)
  prove points.at(points.top_code) == grid.high() * two_to(unit)
  ends_are_on_same_side(ends, unit, grid.low() + half_step)
  ends_are_on_same_side(ends, unit, grid.high() - half_step)
  if low <= number <= high and number.abs() < two_to(units.max_unit + range_bits) {
    is_inside_longest_span(ends, number)
    is_inside_span(ends, unit, number, grid.low() - half_step, grid.high() + half_step)
  }
}

// The lowest and highest numbers compare with an even mark just as they do in working units.
proof fn ends_are_on_same_side(numbers: [Int], unit: Int, mark: Int) {
  spec values = numbers.map(number => units.in_units(number, unit))
  spec exact_mark = mark * two_to(unit)

  require mark % 2 == 0, mark.abs() < grid.beyond_any_grid

  claim (exact.highest(numbers) - exact_mark).sign() == (exact.highest(values) - mark).sign()
  claim (exact.lowest(numbers) - exact_mark).sign() == (exact.lowest(values) - mark).sign()

  prove exact_mark.sign() == mark.sign()
  prove every i, number in numbers { (number - exact_mark).sign() == (values[i] - mark).sign() }
}

// Even marks around the numbers' span are around any number between them that a span can reach.
proof fn is_inside_span(numbers: [Int], unit: Int, number: Int, below: Int, above: Int) {
  spec span = span_around(numbers.map(other => units.in_units(other, unit)))

  require exact.lowest(numbers) <= number <= exact.highest(numbers)
  require number.abs() < max_end * two_to(unit)
  require below % 2 == 0, -grid.beyond_any_grid < below <= span.low
  require above % 2 == 0, span.high <= above < grid.beyond_any_grid

  claim below * two_to(unit) <= number <= above * two_to(unit)

  ends_are_on_same_side(numbers, unit, below)
  ends_are_on_same_side(numbers, unit, above)

  // A span that was cut short at max_end still reaches past the number.
  prove if above >= max_end { above * two_to(unit) >= max_end * two_to(unit) }
}

// A number that's between these, and isn't too large for any range, is inside their longest span.
pub proof fn is_inside_longest_span(numbers: [Int], number: Int) {
  require exact.lowest(numbers) <= number <= exact.highest(numbers)
  require number.abs() < two_to(units.max_unit + range_bits)
  claim number.abs() < max_end * two_to(working_unit(numbers))

  unit = working_unit(numbers)
  peak = min(exact.peak_exponent(numbers), units.max_unit + range_bits)
  prove every i in 0..numbers.size { numbers[i].abs() < two_to(exact.peak_exponent(numbers)) } by {
    is_under_the_peak(numbers, i)
  }

  exact.exponent_rises(peak, unit + range_bits - peak)
  exact.exponent_rises(unit, range_bits)
}

proof fn is_under_the_peak(numbers: [Int], index: Int) {
  spec peak = exact.peak_exponent(numbers)

  require 0 <= index < numbers.size

  claim peak >= exact.min_exponent and numbers[index].abs() < two_to(peak)

  own_peak = exact.width(numbers[index]) + exact.min_exponent
  big.bit_size_upper_bound(numbers[index].abs())
  exact.is_big_power(own_peak)
  exact.exponent_rises(own_peak, peak - own_peak)
}
