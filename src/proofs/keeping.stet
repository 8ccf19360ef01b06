// Why comparing a block's ends in working units is comparing them exactly.
part of keeping

// How many steps each of a block's entries is from zero.
spec fn levels_of(operand: Vector, block_index: Int) -> [Int] {
  opaque

  spec start = block_index * operand.format.block_size

  require 0 <= block_index < operand.blocks.size, start < operand.codes.size

  claim result.size == min(operand.format.block_size, operand.codes.size - start)
  claim every i, level in result {
    level == operand.codes.code(start + i) - operand.blocks[block_index].zero_point
  }

  first = block_index * operand.format.block_size
  indexes = range_list(first, min(first + operand.format.block_size, operand.codes.size))
  indexes.map(i => operand.codes.code(i) - operand.blocks[block_index].zero_point)
}

proof fn extremes_give_levels(operand: Vector, block_index: Size, low: Int, high: Int) {
  spec start = block_index * operand.format.block_size
  spec end = min(start + operand.format.block_size, operand.codes.size)
  spec zero_point = operand.blocks[block_index].zero_point
  spec levels = levels_of(operand, block_index)

  require block_index < operand.blocks.size, start < operand.codes.size
  require operand.codes.has_extremes(start, end, zero_point, low, high)

  claim exact.lowest(levels) == low - zero_point and exact.highest(levels) == high - zero_point
}

proof fn levels_give_ends(operand: Vector, block_index: Size) {
  spec start = block_index * operand.format.block_size
  spec held = operand.numbers()[start..min(start + operand.format.block_size, operand.codes.size)]
  spec block = operand.blocks[block_index]
  spec levels = levels_of(operand, block_index)

  require block_index < operand.blocks.size, start < operand.codes.size

  claim exact.lowest(held) == exact.lowest(levels) * block.step()
  claim exact.highest(held) == exact.highest(levels) * block.step()
  claim -exact.lowest(levels) <= block.zero_point
  claim exact.highest(levels) <= block.top_code - block.zero_point

  prove every i in 0..levels.size { (start + i) / operand.format.block_size == block_index }

  prove every i, level in levels { level + block.zero_point == operand.codes.list()[start + i] }
  prove Points.of_block(block).are_sound(operand.format)
  exact.ends_scale(levels, block.step(), held)
}

pub proof fn kept_points_reach(
  operand: Vector,
  numbers: [Int],
  block_index: Int,
  format: Format,
  index: Int,
) {
  spec kept = rules.kept_from(numbers, block_index, format, operand)

  require 0 <= index < numbers.size

  claim if kept is some(points) { not points.clip(numbers[index]) }

  if kept is none { return }
  (block, levels) = (operand.blocks[block_index], levels_of(operand, block_index))
  levels_give_ends(operand, block_index)
  mul_monotonic(-block.zero_point, exact.lowest(levels), block.step())
  mul_monotonic(exact.highest(levels), block.top_code - block.zero_point, block.step())
}

proof fn span_decides(
  numbers: [Int],
  span: Span,
  unit: Unit,
  block: Block,
  below: Code,
  above: Code,
) {
  spec shift = block.exponent - unit
  spec are_same = exact.lowest(numbers) == -below * block.step()
    and exact.highest(numbers) == above * block.step()

  require rules.have_span(numbers, span, unit)

  claim span.is_at_limit() == not rules.can_be_fitted(numbers)
  claim span.is_at_limit() or span.has_steps(block.multiplier, shift, below, above) == are_same

  span_has_ends(numbers, span, unit)
  if span.is_at_limit() or below + above == 0 { return }
  if are_same { shift_is_in_range(numbers, block, max(below, above)) }
  if 2 <= shift <= 29 {
    end_is_exact(-span.low, unit, -exact.lowest(numbers), block, below)
    end_is_exact(span.high, unit, exact.highest(numbers), block, above)
  }
}

// A block's points are even, and only an exact number is rounded to an even value.
proof fn end_is_exact(value: Int, unit: Unit, number: Int, block: Block, level: Code) {
  spec shift = block.exponent - unit
  spec point = level * (Int(block.multiplier) << shift)

  require 2 <= shift <= 29, units.is_rounded(value, two_to(unit), number)

  claim (value == point) == (number == level * block.step())

  exact.exponent_rises(unit, shift)
  prove level * block.step() == point * two_to(unit)
  prove point == 2 * (level * (Int(block.multiplier) << (shift - 1)))
}

proof fn span_has_ends(numbers: [Int], span: Span, unit: Unit) {
  require rules.have_span(numbers, span, unit)
  claim span.is_at_limit() == not rules.can_be_fitted(numbers)
  claim span.is_at_limit() or units.is_rounded(span.low, two_to(unit), exact.lowest(numbers))
  claim span.is_at_limit() or units.is_rounded(span.high, two_to(unit), exact.highest(numbers))

  values = numbers.map(number => units.in_units(number, unit))
  highest_is_rounded(values, two_to(unit), numbers)
  highest_is_rounded(values.map(value => -value), two_to(unit), numbers.map(number => -number))
  exact.lowest_is_least(numbers)
  limit_is_exact(numbers, exact.highest(values), exact.highest(numbers))
  limit_is_exact(numbers, exact.lowest(values), exact.lowest(numbers))
}

proof fn highest_is_rounded(values: [Int], unit_size: Int, numbers: [Int]) {
  require values.size == numbers.size, unit_size > 0
  require every i, value in values { units.is_rounded(value, unit_size, numbers[i]) }
  claim units.is_rounded(exact.highest(values), unit_size, exact.highest(numbers))

  last = values.size - 1
  if last < 0 { return }
  highest_is_rounded(values[..last], unit_size, numbers[..last])
  max_is_rounded(
    exact.highest(values[..last]),
    values[last],
    unit_size,
    exact.highest(numbers[..last]),
    numbers[last],
  )
}

proof fn max_is_rounded(a: Int, b: Int, unit_size: Int, exact_a: Int, exact_b: Int) {
  require unit_size > 0,
    units.is_rounded(a, unit_size, exact_a),
    units.is_rounded(b, unit_size, exact_b)
  claim units.is_rounded(max(a, b), unit_size, max(exact_a, exact_b))
}

proof fn limit_is_exact(numbers: [Int], value: Int, number: Int) {
  spec unit = rules.working_unit(numbers)

  require exact.lowest(numbers) <= number <= exact.highest(numbers)
  require units.is_rounded(value, two_to(unit), number)

  claim (value.abs() < max_end) == (number.abs() < two_to(1022))

  prove (value.abs() < max_end) == (number.abs() < max_end * two_to(unit))
  if number.abs() < two_to(1022) {
    rules.is_inside_longest_span(numbers, number)
  } else {
    exact.exponent_rises(unit, grid.range_bits)
    exact.exponent_rises(unit + grid.range_bits, units.max_unit - unit)
  }
}

// A stored mantissa has 15 to 31 bits, and working units give the peak 44 unless it's tiny.
proof fn shift_is_in_range(numbers: [Int], block: Block, level: Code) {
  spec unit = rules.working_unit(numbers)
  spec peak = level * block.step()

  require rules.can_be_fitted(numbers), level > 0
  require max(-exact.lowest(numbers), exact.highest(numbers)) == peak

  claim 2 <= block.exponent - unit <= 29

  peak_has_bounds(block, level)
  rules.is_inside_longest_span(numbers, exact.lowest(numbers))
  rules.is_inside_longest_span(numbers, exact.highest(numbers))
  if block.exponent - unit > 29 {
    exact.exponent_rises(unit, grid.range_bits)
    exact.exponent_rises(unit + grid.range_bits, block.exponent - unit - 30)
  }

  peak_exponent_is_at_most(numbers, block.exponent + 31)
}

proof fn peak_has_bounds(block: Block, level: Code) {
  require level > 0
  claim two_to(block.exponent + 14) < level * block.step() < two_to(block.exponent + 31)

  exact.exponent_rises(block.exponent, 14)
  exact.exponent_rises(block.exponent, 31)
}

proof fn peak_exponent_is_at_most(numbers: [Int], limit: Int) {
  require limit >= exact.min_exponent, any number in numbers { number != 0 }
  require every number in numbers { number.abs() < two_to(limit) }
  claim exact.peak_exponent(numbers) <= limit

  exact.is_big_power(limit)
  prove every number in numbers { exact.width(number) <= limit - exact.min_exponent } by {
    big.bit_size_at_most(number.abs(), limit - exact.min_exponent)
  }
}
