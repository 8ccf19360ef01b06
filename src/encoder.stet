// Builds a vector a block at a time. Its callers choose each block's range.
part proofs/encoder

import ../quantized { Vector }
import ./block { Block }
import ./draft { Draft }
import ./exact { Numbers }
import ./format { Format }
import ./plan { Plan }
import ./rules { Points, points_for }

pub type Encoder {
  pub readonly format: Format,
  pub readonly codes: List<u16> = [],
  pub readonly blocks: List<Block> = [],
  pub readonly clipped: Size = 0,

  // The exact numbers that it has been given.
  pub readonly numbers: ProofOnly<Numbers> = proof_only(Numbers([])),
} where clipped <= codes.size <= blocks.size * format.block_size
  claim (@blocks.size - 1) * @format.block_size < @codes.size
  claim every code in @codes { code < 1 << @format.bits }
  claim every block in @blocks { Points.of_block(block).are_sound(@format) }
  claim rules.are_stored(@numbers.list, @codes, @blocks, @format, @clipped)

// Only the last block may be short.
pub spec fn Encoder.accepts(self, size: Int) -> Bool {
  1 <= size <= @format.block_size and @codes.size == @blocks.size * @format.block_size
}

// It's `before` with one more block, which stores these numbers on these points.
pub spec fn Encoder.extends(self, before: Encoder, numbers: [Int], points: Points) -> Bool {
  @numbers.list == before.numbers.list + numbers
    and @blocks.size == before.blocks.size + 1
    and before.blocks.is_prefix_of(@blocks)
    and Points.of_block(@blocks[before.blocks.size]) == points
    and @clipped == before.clipped + numbers.count(number => points.clip(number))
}

// Each block has the range that the format's scaling gives it, in a result of these operands.
pub spec fn Encoder.is_scaled(self, operands: [Vector]) -> Bool {
  rules.are_scaled(@numbers.list, @blocks, @format, operands)
}

// Makes room for just `size` entries, since the vector keeps any that `blocks` has to spare.
pub inline fn Encoder.new(format: Format, size: Size) -> Encoder {
  var encoder = Encoder { format }
  encoder.codes.reserve_exact(size)
  encoder.blocks.reserve_exact(size.ceil_div(format.block_size))
  encoder
}

// Adds a block by rounding the draft's values, as the plan says.
pub inline fn Encoder.push_rounded(edit self, draft: Draft, plan: Plan) {
  spec numbers = draft.numbers.list

  require draft.values.size <= @format.block_size
  proved require @accepts(draft.values.size), draft.holds(numbers)
  proved require plan.serves(draft.unit, numbers), plan.points().are_sound(@format)
  claim @extends(old self, numbers, plan.points())

  start = @codes.size
  @codes.grow_by(draft.values.size, 0)
  loss = plan.grid.encode(draft.values, plan.first_code, edit @codes[start..])
  block = Block { ..plan.block, error_bound: draft.error_bound(loss.largest_error) }
  @blocks.push(block)
  @clipped += loss.clipped

  @numbers = proof_only(Numbers(@numbers.list + numbers))
  proof plan.rounds_all_alike(draft.unit, draft.values, numbers)
  proof one_more_block_fits(old self, @codes, block, numbers)
}

// Adds a block whose codes are already right for its numbers, as they are or mirrored.
pub inline fn Encoder.push_unrounded(
  edit self,
  block: Block,
  codes: [u16],
  are_mirrored: Bool,
  numbers: ProofOnly<Numbers>,
) {
  spec points = Points.of_block(block)
  spec more = numbers.list

  require codes.size <= @format.block_size
  proved require @accepts(codes.size), points.are_sound(@format), points.clip_none(more)
  proved require codes.size == more.size, every code in codes { code <= block.top_code }
  proved require every i, code in codes {
    points.allow(block.mirror_if(are_mirrored, code), more[i])
  }

  claim @extends(old self, more, points)

  @blocks.push(block)
  for code in codes { @codes.push(block.mirror_if(are_mirrored, code)) }

  @numbers = proof_only(Numbers(@numbers.list + more))
  proof one_more_block_fits(old self, @codes, block, more)
}
