// Why what's true of each block is true of the whole vector.
part of quantized

proof fn Vector.has_run(self, block_index: Size, run: Run) {
  spec start = block_index * @format.block_size

  require block_index < @blocks.size, identical(run.block, @blocks[block_index])
  require run.codes.size <= min(@format.block_size, @size() - start)
  require every i, code in run.codes { code == @codes.code(start + i) }

  claim run.is_in_range() and run.numbers() == @numbers()[start..start + run.codes.size]

  prove every i, code in run.codes { code == @codes.list()[start + i] }
}

proof fn Vector.suits_format(self, numbers: [Int], format: Format) {
  require @rounds(numbers, @format), rules.allow_same_blocks(@format, format)
  claim rules.are_sound(@codes.list(), @blocks, format)
  claim rules.are_stored(numbers, @codes.list(), @blocks, format, @clipped)
}
