// Builds a vector a block at a time.
part proofs/encoder

import ./block { Block }
import ./draft { Draft }
import ./exact { Numbers }
import ./format { Format }
import ./gain { Gain }
import ./grid { Value }
import ./operand { Operand }
import ./plan { Plan }
import ./reader { Run }
import ./rules { Points, points_for }
import ./scaler { Scaler }
import ./units { Unit }
import ./wide { WideBlock }

pub type Encoder {
  pub readonly format: Format,
  pub readonly codes: List<u16> = [],
  pub readonly blocks: List<Block> = [],
  pub readonly clipped: Size = 0,

  // The vectors whose scales a block may keep. The first that qualifies is chosen.
  pub readonly operands: [Operand],
  scaler: Scaler,
  draft: Draft,

  // The exact numbers that it has been given.
  pub readonly numbers: ProofOnly<Numbers> = proof_only(Numbers([])),

  // Whether a block got its scale from a gain, and not from the format's scaling.
  pub readonly has_kept_codes: ProofOnly<Bool> = proof_only(false),
} where clipped <= codes.size <= blocks.size * format.block_size
  claim identical(@scaler.format, @format) and @draft.fixed_unit == @scaler.fixed_unit()
  claim (@blocks.size - 1) * @format.block_size < @codes.size
  claim every code in @codes { code < 1 << @format.bits }
  claim every block in @blocks { block.zero_point < 1 << @format.bits }
  claim every block in @blocks { Points.of_block(block).are_sound(@format) }
  claim @has_kept_codes or rules.are_scaled(@numbers.list, @blocks, @format, @operands)
  claim if @has_kept_codes { @format.scaling is not :fixed(_) }
  claim rules.are_stored(@numbers.list, @codes, @blocks, @format, @clipped)
  claim if @format.scaling is :fit and rules.can_be_fitted(@numbers.list) { @clipped == 0 }

// Only the last block may be short.
spec fn Encoder.accepts(self, size: Int) -> Bool {
  1 <= size <= @format.block_size and @codes.size == @blocks.size * @format.block_size
}

// Makes room for just `size` entries, since the vector keeps any that `blocks` has to spare.
pub fn Encoder.new(format: Format, size: Size, operands: [Operand] = []) -> Encoder {
  claim result.format.block_size == format.block_size

  scaler = Scaler(format)
  var encoder = Encoder { format, operands, scaler, draft: Draft(scaler.fixed_unit()) }
  encoder.codes.reserve_exact(size)
  encoder.blocks.reserve_exact(size.ceil_div(format.block_size))
  encoder
}

// Adds a block of finite floats.
pub fn Encoder.push_floats(edit self, floats: [F64]) {
  require floats.size <= @format.block_size
  proved require @accepts(floats.size), every float in floats { float.is_finite() }
  claim @numbers.list == old @numbers.list + exact.of_floats(floats)

  @draft.set_floats(floats)
  @push_draft()
}

pub fn Encoder.push_wide(edit self, wide: WideBlock) {
  require wide.size() <= @format.block_size
  proved require wide.is_complete(), @accepts(wide.size())
  claim @numbers.list == old @numbers.list + wide.numbers.list
  claim @blocks.size == old @blocks.size + 1

  @draft.set_wide(wide)
  @push_draft()
}

// Adds a block times a gain. `wide` is only passed in so that its memory is reused.
pub fn Encoder.push_multiples(edit self, run: Run, gain: Gain, edit wide: WideBlock) {
  require run.codes.size <= @format.block_size
  proved require @accepts(run.codes.size), run.is_in_range()
  proved require Points.of_block(run.block).are_sound(@format)
  claim @numbers.list == old @numbers.list + exact.multiples(run.numbers(), gain.number())
  claim @blocks.size == old @blocks.size + 1 and (old @blocks).is_prefix_of(@blocks)
  claim if gain.is_one() {
    Points.of_block(@blocks[old @blocks.size]) == Points.of_block(run.block)
  }

  if @push_scaled(run, gain) { return }
  wide.clear()
  wide.push_multiples(run, gain)
  @push_wide(wide)
}

// Adds a block times a gain, with the gain in its scale. Returns false, and adds nothing, if its
// entries have to be rounded again.
simd fn Encoder.push_scaled(edit self, run: Run, gain: Gain) -> Bool {
  spec more = exact.multiples(run.numbers(), gain.number())

  require run.codes.size <= @format.block_size
  proved require @accepts(run.codes.size), run.is_in_range()
  proved require Points.of_block(run.block).are_sound(@format)
  claim if result { @numbers.list == old @numbers.list + more } else { identical(self, old self) }
  claim if result {
    @blocks.size == old @blocks.size + 1 and (old @blocks).is_prefix_of(@blocks)
  }

  claim if gain.is_one() and @format.scaling is not :fixed(_) {
    result and Points.of_block(@blocks[old @blocks.size]) == Points.of_block(run.block)
  }

  if @format.scaling is :fixed(_) { return false }
  block = gain.scaled_block(run) else return false
  @blocks.push(block)
  for code in run.codes { @codes.push(gain.code(run.block, code)) }

  @numbers = proof_only(Numbers(@numbers.list + more))
  @has_kept_codes = proof_only(true)
  proof {
    points = Points.of_block(block)
    codes = @codes[old @codes.size..]
    prove every i, number in more {
      points.allow(codes[i], number) and not points.clip(number)
    } by {
      prove gain.is_close(run.block, block, run.codes[i])
      prove codes[i] == gain.code(run.block, run.codes[i])
      prove number == exact.product(run.block.number(run.codes[i]), gain.number())
      rules.close_point_is_allowed(points, codes[i], number)
    }

    prove more.count(number => points.clip(number)) == 0
    prove @codes == old @codes + codes
    prove points.are_sound(@format)

    one_more_block_is_stored(
      old @numbers.list,
      old @codes,
      old @blocks,
      @format,
      @clipped,
      more,
      codes,
      block,
    )
  }

  true
}

fn Encoder.push_draft(edit self) {
  spec more = (old @draft).numbers.list

  require @draft.values.size <= @format.block_size
  proved require @accepts(@draft.values.size), @scaler.accepts(@draft)
  claim @numbers.list == old @numbers.list + more and @blocks.size == old @blocks.size + 1

  plan = @scaler.choose_plan(@draft, @blocks.size, @operands)
  start = @codes.size
  @codes.grow_by(@draft.values.size, 0)
  loss = plan.grid.encode(@draft.values, plan.first_code, edit @codes[start..])
  @clipped += loss.clipped
  @blocks.push(Block { ..plan.block, error_bound: @draft.error_bound(loss.largest_error) })

  @numbers = proof_only(Numbers(@numbers.list + more))
  proof {
    block = @blocks[@blocks.size - 1]
    prove Points.of_block(block) == plan.points()
    prove @codes == old @codes + @codes[start..]
    prove plan.block.zero_point <= plan.block.top_code < 1 << @format.bits
    prove plan.reaches(@draft.unit, more[0])
    prove plan.first_code + plan.grid.top_code <= plan.block.top_code
    prove every code in @codes[start..] { code <= plan.block.top_code }
    if not @has_kept_codes {
      one_more_block_is_scaled(old @numbers.list, old @blocks, @format, @operands, more, block)
    }

    block_is_stored(plan, @draft.unit, @draft.values, more)
    if @format.scaling is :fit and rules.can_be_fitted(more) {
      prove every i, number in more { not plan.points().clip(number) } by {
        rules.points_of_fit_reach(more, old @blocks.size, @format, @operands, i)
      }

      prove loss.clipped == 0
    }

    one_more_block_is_stored(
      old @numbers.list,
      old @codes,
      old @blocks,
      @format,
      old @clipped,
      more,
      @codes[start..],
      block,
    )
  }
}
