// Why what's true of each block is true of the whole vector.
part of encoder

// The encoder's claims still hold with one more block, if its codes are right for its numbers.
proof fn one_more_block_fits(before: Encoder, codes: [Int], block: Block, more: [Int]) {
  spec (points, start) = (Points.of_block(block), before.codes.size)
  spec clipped = before.clipped + more.count(number => points.clip(number))

  require before.accepts(more.size), points.are_sound(before.format)
  require codes.size == start + more.size, codes[..start] == before.codes
  require every i, number in more { points.allow(codes[start + i], number) }

  claim every code in codes { code < 1 << before.format.bits }
  claim rules.are_stored(
    before.numbers.list + more,
    codes,
    before.blocks + [block],
    before.format,
    clipped,
  )

  one_more_block_is_stored(
    before.numbers.list,
    before.codes,
    before.blocks,
    before.format,
    before.clipped,
    more,
    codes[start..],
    block,
  )
}

proof fn one_more_block_is_stored(
  numbers: [Int],
  codes: [Int],
  blocks: [Block],
  format: Format,
  clipped: Int,
  more: [Int],
  more_codes: [Int],
  block: Block,
) {
  spec points = Points.of_block(block)

  require rules.are_stored(numbers, codes, blocks, format, clipped)
  require numbers.size == blocks.size * format.block_size,
    more.size == more_codes.size,
    more.size <= format.block_size
  require every i, number in more { points.allow(more_codes[i], number) }

  claim rules.are_stored(
    numbers + more,
    codes + more_codes,
    blocks + [block],
    format,
    clipped + more.count(number => points.clip(number)),
  )

  all = numbers + more
  grown = blocks + [block]
  prove every i in 0..numbers.size {
    points_for(i, grown, format) == points_for(i, blocks, format)
  }

  prove every i in numbers.size..all.size { points_for(i, grown, format) == points }
  prove range_list(numbers.size, all.size).count(i => points_for(i, grown, format).clip(all[i]))
    == more.count(number => points.clip(number))
}

pub proof fn Encoder.stays_scaled(self, before: Encoder, more: [Int], operands: [Vector]) {
  spec points = Points.of_block(@blocks[before.blocks.size])

  require identical(@format, before.format), before.blocks.size < @blocks.size
  require before.accepts(more.size), before.is_scaled(operands), @extends(before, more, points)
  require points.suit(more, before.blocks.size, @format, operands)

  claim @is_scaled(operands)

  one_more_block_is_scaled(
    before.numbers.list,
    before.blocks,
    @format,
    operands,
    more,
    @blocks[before.blocks.size],
  )
}

proof fn one_more_block_is_scaled(
  numbers: [Int],
  blocks: [Block],
  format: Format,
  operands: [Vector],
  more: [Int],
  block: Block,
) {
  require rules.are_scaled(numbers, blocks, format, operands)
  require numbers.size == blocks.size * format.block_size, 1 <= more.size <= format.block_size
  require Points.of_block(block).suit(more, blocks.size, format, operands)
  claim rules.are_scaled(numbers + more, blocks + [block], format, operands)
}

pub proof fn Encoder.is_sound(self) { claim rules.are_sound(@codes, @blocks, @format) }

// A fixed range allows only one scale, so any sound block has it.
pub proof fn Encoder.fixed_range_is_scaled(self) {
  claim if @format.scaling is :fixed(_) { @is_scaled([]) }
}
