// Why a range that's chosen in working units is the right one for the exact numbers.
part of scaler

// An error in working units is exact for an even value, and within a unit for an odd one.
proof fn error_is_between(grid: Grid, unit: Unit, value: Value, number: Int) {
  spec error = grid.points(unit).error(number)
  spec least = max(grid.error(value) - (value & 1), 0)
  spec most = grid.error(value) + (value & 1)

  require units.stands_for(value, unit, number), value.abs() <= max_end

  claim squared(least) * squared(two_to(unit)) <= squared(error)
  claim squared(error) <= squared(most) * squared(two_to(unit))

  rules.code_is_allowed(grid, unit, value, number)
  prove error == (number - grid.point(grid.code(value)) * two_to(unit)).abs()
  prove (number - value * two_to(unit)).abs() <= (value & 1) * two_to(unit)
  exact.squares_keep_order(least * two_to(unit), error)
  exact.squares_keep_order(error, most * two_to(unit))
}

proof fn squared_error_is_between(grid: Grid, unit: Unit, values: [Value], numbers: [Int]) {
  spec error = grid.points(unit).squared_error(numbers)

  require units.stand_for(values, unit, numbers)

  claim if every value in values { value.abs() <= max_end } {
    clipping.least_squared_error(values, grid) * squared(two_to(unit)) <= error
      and error <= clipping.most_squared_error(values, grid) * squared(two_to(unit))
  }

  last = values.size - 1
  if last >= 0 and values[last].abs() <= max_end {
    squared_error_is_between(grid, unit, values[..last], numbers[..last])
    error_is_between(grid, unit, values[last], numbers[last])
  }
}

proof fn is_really_better(better: Grid, fit: Plan, unit: Unit, values: [Value], numbers: [Int]) {
  spec most = clipping.most_squared_error(values, better)
  spec least = clipping.least_squared_error(values, fit.grid)

  require units.stand_for(values, unit, numbers), fit.serves(unit, numbers)
  require most < least, every value in values { value.abs() <= max_end }

  claim better.points(unit).squared_error(numbers) < fit.points().squared_error(numbers)

  squared_error_is_between(better, unit, values, numbers)
  squared_error_is_between(fit.grid, unit, values, numbers)
  scaling_keeps_order(most, least, squared(two_to(unit)))
  prove every i, number in numbers {
    fit.points().error(number) == fit.grid.points(unit).error(number)
  } by {
    fit.rounds_alike(unit, values[i], number)
  }
}

proof fn spans_agree(values: [Int], unit: Int, numbers: [Int]) {
  spec rounded = numbers.map(number => units.in_units(number, unit))

  require units.stand_for(values, unit, numbers)

  claim rules.span_around(values) == rules.span_around(rounded)

  prove every i, value in values {
    min(max(value, -max_end), max_end) == min(max(rounded[i], -max_end), max_end)
  } by {
    units.is_same_end(value, unit, numbers[i])
  }
}

proof fn fresh_grid_clips_none(values: [Int], unit: Int, numbers: [Int], bits: Bits) {
  spec points = Grid.covering(rules.span_around(values), bits).points(unit)

  require units.stand_for(values, unit, numbers), unit == rules.working_unit(numbers)

  claim if rules.can_be_fitted(numbers) { points.clip_none(numbers) }

  if not rules.can_be_fitted(numbers) { return }
  spans_agree(values, unit, numbers)
  prove points == rules.fitted_afresh(numbers, bits)
  prove every i, number in numbers { not points.clip(number) } by {
    rules.fresh_points_reach(numbers, bits, i)
  }
}
