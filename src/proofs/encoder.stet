// Why what's true of one block in working units is true of the whole vector in exact numbers.
part of encoder

// An error in working units is exact for an even value, and within a unit for an odd one.
proof fn error_is_between(grid: Grid, unit: Unit, value: Value, number: Int) {
  spec error = grid.points(unit).error(number)
  spec least = max(grid.error(value) - (value & 1), 0)
  spec most = grid.error(value) + (value & 1)

  require units.stands_for(value, unit, number), value.abs() <= max_end

  claim squared(least) * squared(two_to(unit)) <= squared(error)
  claim squared(error) <= squared(most) * squared(two_to(unit))

  rules.code_is_allowed(grid, unit, value, number)
  prove error == (number - grid.point(grid.code(value)) * two_to(unit)).abs()
  prove (number - value * two_to(unit)).abs() <= (value & 1) * two_to(unit)
  exact.squares_keep_order(least * two_to(unit), error)
  exact.squares_keep_order(error, most * two_to(unit))
}

proof fn squared_error_is_between(grid: Grid, unit: Unit, values: [Value], numbers: [Int]) {
  spec error = grid.points(unit).squared_error(numbers)

  require units.stand_for(values, unit, numbers)

  claim if every value in values { value.abs() <= max_end } {
    clipping.least_squared_error(values, grid) * squared(two_to(unit)) <= error
      and error <= clipping.most_squared_error(values, grid) * squared(two_to(unit))
  }

  last = values.size - 1
  if last >= 0 and values[last].abs() <= max_end {
    squared_error_is_between(grid, unit, values[..last], numbers[..last])
    error_is_between(grid, unit, values[last], numbers[last])
  }
}

proof fn is_really_better(better: Grid, fit: Plan, unit: Unit, values: [Value], numbers: [Int]) {
  spec most = clipping.most_squared_error(values, better)
  spec least = clipping.least_squared_error(values, fit.grid)

  require units.stand_for(values, unit, numbers), fit.serves(unit, numbers)
  require most < least, every value in values { value.abs() <= max_end }

  claim better.points(unit).squared_error(numbers) < fit.points().squared_error(numbers)

  squared_error_is_between(better, unit, values, numbers)
  squared_error_is_between(fit.grid, unit, values, numbers)
  scaling_keeps_order(most, least, squared(two_to(unit)))
  prove every i, number in numbers {
    fit.points().error(number) == fit.grid.points(unit).error(number)
  } by {
    fit.rounds_alike(unit, values[i], number)
  }
}

proof fn block_is_stored(plan: Plan, unit: Unit, values: [Value], numbers: [Int]) {
  spec (points, grid) = (plan.points(), plan.grid)

  require units.stand_for(values, unit, numbers), plan.serves(unit, numbers)

  claim every i, number in numbers { points.allow(plan.first_code + grid.code(values[i]), number) }
  claim values.count(value => grid.clips(value)) == numbers.count(number => points.clip(number))

  prove every i, number in numbers {
    points.allow(plan.first_code + grid.code(values[i]), number)
      and points.clip(number) == grid.clips(values[i])
  } by {
    plan.rounds_alike(unit, values[i], number)
  }
}

proof fn one_more_block_is_stored(
  numbers: [Int],
  codes: [Int],
  blocks: [Block],
  format: Format,
  clipped: Int,
  more: [Int],
  more_codes: [Int],
  block: Block,
) {
  spec points = Points.of_block(block)

  require rules.are_stored(numbers, codes, blocks, format, clipped)
  require numbers.size == blocks.size * format.block_size,
    more.size == more_codes.size,
    more.size <= format.block_size
  require every i, number in more { points.allow(more_codes[i], number) }

  claim rules.are_stored(
    numbers + more,
    codes + more_codes,
    blocks + [block],
    format,
    clipped + more.count(number => points.clip(number)),
  )

  all = numbers + more
  grown = blocks + [block]
  prove every i in 0..numbers.size {
    points_for(i, grown, format) == points_for(i, blocks, format)
  }

  prove every i in numbers.size..all.size { points_for(i, grown, format) == points }
  prove range_list(numbers.size, all.size).count(i => points_for(i, grown, format).clip(all[i]))
    == more.count(number => points.clip(number))
}

proof fn spans_agree(values: [Int], unit: Int, numbers: [Int]) {
  spec rounded = numbers.map(number => units.in_units(number, unit))

  require units.stand_for(values, unit, numbers)

  claim rules.span_around(values) == rules.span_around(rounded)

  prove every i, value in values {
    min(max(value, -max_end), max_end) == min(max(rounded[i], -max_end), max_end)
  } by {
    units.is_same_end(value, unit, numbers[i])
  }
}

proof fn one_more_block_is_scaled(
  numbers: [Int],
  blocks: [Block],
  format: Format,
  operands: [Operand],
  more: [Int],
  block: Block,
) {
  require rules.are_scaled(numbers, blocks, format, operands)
  require numbers.size == blocks.size * format.block_size, 1 <= more.size <= format.block_size
  require Points.of_block(block).suit(more, blocks.size, format, operands)
  claim rules.are_scaled(numbers + more, blocks + [block], format, operands)
}

pub proof fn Encoder.is_sound(self) { claim rules.are_sound(@codes, @blocks, @format) }
