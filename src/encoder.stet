// Builds a vector a block at a time. It's the only code that chooses ranges or rounds entries.
part proofs/encoder

import ./block { Block }
import ./clipping
import ./exact { Numbers, squared, two_to }
import ./format { Format, Range }
import ./gain { Gain }
import ./grid { Code, Grid, Span, Value, beyond_any_grid, max_end, max_value, range_bits }
import ./operand { Operand }
import ./packed { Bits }
import ./plan { Plan }
import ./reader { Run }
import ./rules { Points, points_for }
import ./units { Unit }
import ./upper
import ./wide { WideBlock }

pub type Encoder {
  pub readonly format: Format,
  pub readonly codes: List<u16> = [],
  pub readonly blocks: List<Block> = [],
  pub readonly clipped: Size = 0,

  // The vectors whose scales a block may keep. The first that qualifies is chosen.
  pub readonly operands: [Operand],

  // The current block, in working units. It's kept here so that its memory is reused.
  values: List<Value> = [],

  // The exact numbers that it has been given.
  pub readonly numbers: ProofOnly<Numbers> = proof_only(Numbers([])),

  // Whether a block got its scale from a gain, and not from the format's scaling.
  pub readonly has_kept_codes: ProofOnly<Bool> = proof_only(false),
} where clipped <= codes.size <= blocks.size * format.block_size
  claim (@blocks.size - 1) * @format.block_size < @codes.size
  claim every code in @codes { code < 1 << @format.bits }
  claim every block in @blocks { block.zero_point < 1 << @format.bits }
  claim every block in @blocks { Points.of_block(block).are_sound(@format) }
  claim @has_kept_codes or rules.are_scaled(@numbers.list, @blocks, @format, @operands)
  claim if @has_kept_codes { @format.scaling is not :fixed(_) }
  claim rules.are_stored(@numbers.list, @codes, @blocks, @format, @clipped)
  claim if @format.scaling is :fit and rules.can_be_fitted(@numbers.list) { @clipped == 0 }

// Only the last block may be short.
spec fn Encoder.accepts(self, size: Int) -> Bool {
  1 <= size <= @format.block_size and @codes.size == @blocks.size * @format.block_size
}

// Makes room for just `size` entries, since the vector keeps any that `blocks` has to spare.
pub fn Encoder.new(format: Format, size: Size, operands: [Operand] = []) -> Encoder {
  claim result.format.block_size == format.block_size

  var encoder = Encoder { format, operands }
  encoder.codes.reserve_exact(size)
  encoder.blocks.reserve_exact(size.ceil_div(format.block_size))
  encoder
}

// Adds a block of finite floats.
pub fn Encoder.push_floats(edit self, floats: [F64]) {
  require floats.size <= @format.block_size
  proved require @accepts(floats.size), every float in floats { float.is_finite() }
  claim @numbers.list == old @numbers.list + exact.of_floats(floats)

  peak_exponent = units.peak_exponent(floats)
  unit = @unit_for(peak_exponent)
  @resize_values(floats.size)
  units.from_floats(floats, unit, edit @values)
  @push_values(proof_only(Numbers(exact.of_floats(floats))), unit, peak_exponent, 0.0)
}

pub fn Encoder.push_wide(edit self, wide: WideBlock) {
  require wide.size() <= @format.block_size
  proved require wide.is_complete(), @accepts(wide.size())
  claim @numbers.list == old @numbers.list + wide.numbers.list
  claim @blocks.size == old @blocks.size + 1

  peak_exponent = wide.peak_exponent()
  unit = @unit_for(peak_exponent)
  @resize_values(wide.size())
  wide.to_units(unit, edit @values)
  @push_values(wide.numbers, unit, peak_exponent, wide.error_bound)
}

// Adds a block times a gain. `wide` is only passed in so that its memory is reused.
pub fn Encoder.push_multiples(edit self, run: Run, gain: Gain, edit wide: WideBlock) {
  require run.codes.size <= @format.block_size
  proved require @accepts(run.codes.size), run.is_in_range()
  proved require Points.of_block(run.block).are_sound(@format)
  claim @numbers.list == old @numbers.list + exact.multiples(run.numbers(), gain.number())
  claim @blocks.size == old @blocks.size + 1 and (old @blocks).is_prefix_of(@blocks)
  claim if gain.is_one() {
    Points.of_block(@blocks[old @blocks.size]) == Points.of_block(run.block)
  }

  if @push_scaled(run, gain) { return }
  wide.clear()
  wide.push_multiples(run, gain)
  @push_wide(wide)
}

// Adds a block times a gain, with the gain in its scale. Returns false, and adds nothing, if its
// entries have to be rounded again.
simd fn Encoder.push_scaled(edit self, run: Run, gain: Gain) -> Bool {
  spec more = exact.multiples(run.numbers(), gain.number())

  require run.codes.size <= @format.block_size
  proved require @accepts(run.codes.size), run.is_in_range()
  proved require Points.of_block(run.block).are_sound(@format)
  claim if result { @numbers.list == old @numbers.list + more } else { identical(self, old self) }
  claim if result {
    @blocks.size == old @blocks.size + 1 and (old @blocks).is_prefix_of(@blocks)
  }

  claim if gain.is_one() and @format.scaling is not :fixed(_) {
    result and Points.of_block(@blocks[old @blocks.size]) == Points.of_block(run.block)
  }

  if @format.scaling is :fixed(_) { return false }
  block = gain.scaled_block(run) else return false
  @blocks.push(block)
  for code in run.codes { @codes.push(gain.code(run.block, code)) }

  @numbers = proof_only(Numbers(@numbers.list + more))
  @has_kept_codes = proof_only(true)
  proof {
    points = Points.of_block(block)
    codes = @codes[old @codes.size..]
    prove every i, number in more {
      points.allow(codes[i], number) and not points.clip(number)
    } by {
      prove gain.is_close(run.block, block, run.codes[i])
      prove codes[i] == gain.code(run.block, run.codes[i])
      prove number == exact.product(run.block.number(run.codes[i]), gain.number())
      rules.close_point_is_allowed(points, codes[i], number)
    }

    prove more.count(number => points.clip(number)) == 0
    prove @codes == old @codes + codes
    prove points.are_sound(@format)

    one_more_block_is_stored(
      old @numbers.list,
      old @codes,
      old @blocks,
      @format,
      @clipped,
      more,
      codes,
      block,
    )
  }

  true
}

// The working unit and the current values are the right ones for a block of these numbers.
spec fn Encoder.is_ready(self, numbers: [Int], unit: Int) -> Bool {
  ends = if @format.scaling is :fixed(range) {
    exact.of_floats([range.low, range.high])
  } else {
    numbers
  }

  unit == rules.working_unit(ends) and units.stand_for(@values, unit, numbers)
}

// A fixed range ignores the block's peak, or one huge entry would cost the others their precision.
fn Encoder.unit_for(self, peak_exponent: Int) -> Unit {
  units.for_peak(match @format.scaling {
    :fit | :clip_outliers => peak_exponent
    :fixed(range) => units.peak_exponent([range.low, range.high])
  })
}

fn Encoder.choose_plan(self, numbers: ProofOnly<Numbers>, unit: Unit) -> Plan {
  proved require @is_ready(numbers.list, unit)
  claim result.points().suit(numbers.list, @blocks.size, @format, @operands)
  claim result.serves(unit, numbers.list) and result.points().are_sound(@format)

  if @format.scaling is :fixed(range) {
    return Plan(Grid.within(span_of_range(range, unit), @format.bits), unit)
  }

  proof spans_agree(@values, unit, numbers.list)
  span = span_of(@values)
  fit = @plan_for_fit(numbers, span, unit)
  if @format.scaling is :fit { return fit }

  better = clipping.better_grid(@values, span, @format.bits, fit.grid) else return fit
  proof is_really_better(better, fit, unit, @values, numbers.list)
  Plan(better, unit)
}

inline fn Encoder.plan_for_fit(self, numbers: ProofOnly<Numbers>, span: Span, unit: Unit) -> Plan {
  spec fit = rules.chosen_by_fit(numbers.list, @blocks.size, @format, @operands)

  proved require rules.have_span(numbers.list, span, unit), @format.scaling is not :fixed(_)
  claim result.points() == fit
  claim result.serves(unit, numbers.list) and result.points().are_sound(@format)

  for i, operand in @operands {
    invariant fit == rules.chosen_by_fit(numbers.list, @blocks.size, @format, @operands[i..])

    if operand.kept_plan(numbers, @blocks.size, @format, span, unit) is some(kept) { return kept }
  }

  Plan(Grid.covering(span, @format.bits), unit)
}

fn Encoder.resize_values(edit self, size: Size) {
  claim @values.size == size

  @values.truncate(size)
  @values.grow_to(size, 0)
}

// Stores the current block, whose exact numbers are `more`. They're all under 2^peak_exponent.
fn Encoder.push_values(
  edit self,
  more: ProofOnly<Numbers>,
  unit: Unit,
  peak_exponent: Int,
  earlier_error: F64,
) {
  require @values.size <= @format.block_size
  proved require @accepts(@values.size), @is_ready(more.list, unit)
  claim @numbers.list == old @numbers.list + more.list and @blocks.size == old @blocks.size + 1

  plan = @choose_plan(more, unit)
  start = @codes.size
  @codes.grow_by(@values.size, 0)
  loss = plan.grid.encode(@values, plan.first_code, edit @codes[start..])
  @clipped += loss.clipped
  @blocks.push(Block {
    ..plan.block,
    error_bound: upper.sum(earlier_error, error_bound(loss.largest_error, unit, peak_exponent)),
  })

  @numbers = proof_only(Numbers(@numbers.list + more.list))
  proof {
    block = @blocks[@blocks.size - 1]
    prove Points.of_block(block) == plan.points()
    prove @codes == old @codes + @codes[start..]
    prove plan.block.zero_point <= plan.block.top_code < 1 << @format.bits
    prove plan.reaches(unit, more.list[0])
    prove plan.first_code + plan.grid.top_code <= plan.block.top_code
    prove every code in @codes[start..] { code <= plan.block.top_code }
    if not @has_kept_codes {
      one_more_block_is_scaled(old @numbers.list, old @blocks, @format, @operands, more.list, block)
    }

    block_is_stored(plan, unit, @values, more.list)
    if @format.scaling is :fit and rules.can_be_fitted(more.list) {
      prove every i, number in more.list { not plan.points().clip(number) } by {
        rules.points_of_fit_reach(more.list, old @blocks.size, @format, @operands, i)
      }

      prove loss.clipped == 0
    }

    one_more_block_is_stored(
      old @numbers.list,
      old @codes,
      old @blocks,
      @format,
      old @clipped,
      more.list,
      @codes[start..],
      block,
    )
  }
}

// Allows for what the numbers lost on their way to working units.
fn error_bound(largest_error: Int, unit: Unit, peak_exponent: Int) -> F64 {
  // Such a value may have saturated. But clipping moves a number toward zero, so its peak will do.
  if largest_error > max_value / 2 { return upper.scaled(1, peak_exponent) }

  // An odd error comes from a value that may have been rounded, by less than a unit.
  upper.scaled(largest_error.round_up(2), unit)
}

// The grid that every block with this fixed range gets, and its working unit.
pub fn fixed_grid(range: Range, bits: Bits) -> (Grid, Unit) {
  claim result.0.points(result.1) == rules.fixed(exact.of_floats([range.low, range.high]), bits)
  claim result.0.top_code < 1 << bits

  unit = units.for_peak(units.peak_exponent([range.low, range.high]))
  (Grid.within(span_of_range(range, unit), bits), unit)
}

fn span_of_range(range: Range, unit: Unit) -> Span {
  spec numbers = exact.of_floats([range.low, range.high])

  claim result == rules.span_around(numbers.map(number => units.in_units(number, unit)))

  ends: [Value; 2] = [units.from_float(range.low, unit), units.from_float(range.high, unit)]
  proof spans_agree(ends, unit, numbers)
  span_of(ends)
}

// Only a number of over 2^1022 is past max_end. It's left outside the span, so it saturates.
simd fn span_of(values: [Value]) -> Span {
  claim result == rules.span_around(values)
  claim result.is_at_limit() or result.includes(values)

  var low = 0, high = 0
  for value in values {
    low = min(low, value)
    high = max(high, value)
  }

  Span { low: max(low, -max_end), high: min(high, max_end) }
}
