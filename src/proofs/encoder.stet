// Why what's true of one block in working units is true of the whole vector in exact numbers.
part of encoder

proof fn block_is_stored(plan: Plan, unit: Unit, values: [Value], numbers: [Int]) {
  spec (points, grid) = (plan.points(), plan.grid)

  require units.stand_for(values, unit, numbers), plan.serves(unit, numbers)

  claim every i, number in numbers { points.allow(plan.first_code + grid.code(values[i]), number) }
  claim values.count(value => grid.clips(value)) == numbers.count(number => points.clip(number))

  prove every i, number in numbers {
    points.allow(plan.first_code + grid.code(values[i]), number)
      and points.clip(number) == grid.clips(values[i])
  } by {
    plan.rounds_alike(unit, values[i], number)
  }
}

proof fn one_more_block_is_stored(
  numbers: [Int],
  codes: [Int],
  blocks: [Block],
  format: Format,
  clipped: Int,
  more: [Int],
  more_codes: [Int],
  block: Block,
) {
  spec points = Points.of_block(block)

  require rules.are_stored(numbers, codes, blocks, format, clipped)
  require numbers.size == blocks.size * format.block_size,
    more.size == more_codes.size,
    more.size <= format.block_size
  require every i, number in more { points.allow(more_codes[i], number) }

  claim rules.are_stored(
    numbers + more,
    codes + more_codes,
    blocks + [block],
    format,
    clipped + more.count(number => points.clip(number)),
  )

  all = numbers + more
  grown = blocks + [block]
  prove every i in 0..numbers.size {
    points_for(i, grown, format) == points_for(i, blocks, format)
  }

  prove every i in numbers.size..all.size { points_for(i, grown, format) == points }
  prove range_list(numbers.size, all.size).count(i => points_for(i, grown, format).clip(all[i]))
    == more.count(number => points.clip(number))
}

proof fn one_more_block_is_scaled(
  numbers: [Int],
  blocks: [Block],
  format: Format,
  operands: [Operand],
  more: [Int],
  block: Block,
) {
  require rules.are_scaled(numbers, blocks, format, operands)
  require numbers.size == blocks.size * format.block_size, 1 <= more.size <= format.block_size
  require Points.of_block(block).suit(more, blocks.size, format, operands)
  claim rules.are_scaled(numbers + more, blocks + [block], format, operands)
}

pub proof fn Encoder.is_sound(self) { claim rules.are_sound(@codes, @blocks, @format) }
