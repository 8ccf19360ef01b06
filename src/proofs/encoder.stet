// Why what's true of each block is true of the whole vector.
part of encoder

// The encoder's claims still hold with one more block, if its codes are right for its numbers.
proof fn one_more_block_fits(before: Encoder, codes: [Int], block: Block, more: [Int]) {
  spec (points, start) = (Points.of_block(block), before.codes.size)
  spec clipped = before.clipped + more.count(number => points.clip(number))

  require before.accepts(more.size), points.are_sound(before.format)
  require codes.size == start + more.size, codes[..start] == before.codes
  require every i, number in more { points.allow(codes[start + i], number) }

  claim every code in codes { code < 1 << before.format.bits }
  claim rules.are_stored(
    before.numbers.list + more,
    codes,
    before.blocks + [block],
    before.format,
    clipped,
  )

  prove codes == before.codes + codes[start..]
  one_more_block_is_stored(
    before.numbers.list,
    before.codes,
    before.blocks,
    before.format,
    before.clipped,
    more,
    codes[start..],
    block,
  )
}

proof fn one_more_block_is_stored(
  numbers: [Int],
  codes: [Int],
  blocks: [Block],
  format: Format,
  clipped: Int,
  more: [Int],
  more_codes: [Int],
  block: Block,
) {
  spec points = Points.of_block(block)

  require rules.are_stored(numbers, codes, blocks, format, clipped)
  require numbers.size == blocks.size * format.block_size,
    more.size == more_codes.size,
    more.size <= format.block_size
  require every i, number in more { points.allow(more_codes[i], number) }

  claim rules.are_stored(
    numbers + more,
    codes + more_codes,
    blocks + [block],
    format,
    clipped + more.count(number => points.clip(number)),
  )

  all = numbers + more
  grown = blocks + [block]
  prove every i in 0..numbers.size {
    points_for(i, grown, format) == points_for(i, blocks, format)
  }

  prove every i in numbers.size..all.size { points_for(i, grown, format) == points }
  prove range_list(numbers.size, all.size).count(i => points_for(i, grown, format).clip(all[i]))
    == more.count(number => points.clip(number))
}

pub proof fn Encoder.is_sound(self) { claim rules.are_sound(@codes, @blocks, @format) }
