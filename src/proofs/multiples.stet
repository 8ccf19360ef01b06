// Why what's true of each block's multiples is true of the whole vector's.
part of multiples

proof fn run_is_block(vector: Vector, block_index: Size, run: Run, gain: Gain) {
  spec start = block_index * vector.format.block_size
  spec end = start + run.codes.size

  require start < vector.size(),
    identical(run.block, vector.blocks[start / vector.format.block_size])
  require run.codes.size <= min(vector.format.block_size, vector.size() - start)
  require every i, code in run.codes { code == vector.codes.code(start + i) }

  claim block_index < vector.blocks.size and identical(run.block, vector.blocks[block_index])
  claim run.is_in_range() and Points.of_block(run.block).are_sound(vector.format)
  claim exact.multiples(run.numbers(), gain.number())
    == exact.multiples(vector.numbers(), gain.number())[start..end]

  prove every i, code in run.codes { code == vector.codes.list()[start + i] }
}
