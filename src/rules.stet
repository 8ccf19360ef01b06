// The rules of SPEC.md, as the package's claims state them. All the numbers here are exact.
part proofs/rules

import big
import ../quantized { Vector }
import ./block { Block }
import ./exact { two_to }
import ./format { BlockSize, Format }
import ./grid { Grid, Span, max_end, range_bits }
import ./keeping
import ./packed { Bits, Packed }
import ./units

// The exact numbers that the codes stand for.
pub spec fn stored_numbers(codes: Packed, blocks: [Block], block_size: BlockSize) -> [Int] {
  opaque

  require codes.size <= blocks.size * block_size
  claim result.size == codes.size
  claim every i, number in result { number == blocks[i / block_size].number(codes.code(i)) }

  range_list(0, codes.size).map(i => blocks[i / block_size].number(codes.code(i)))
}

// The numbers that a block's codes stand for.
pub spec data Points { step: Int, zero_point: Int, top_code: Int }

pub spec fn Points.of_block(block: Block) -> Points {
  Points { step: block.step(), zero_point: block.zero_point, top_code: block.top_code }
}

pub spec fn have_same_points(a: [Block], b: [Block]) -> Bool {
  a.size == b.size and every i, block in a { Points.of_block(block) == Points.of_block(b[i]) }
}

pub spec fn Points.at(self, code: Int) -> Int { (code - @zero_point) * @step }

// The number is more than half a step past an end.
pub spec fn Points.clip(self, number: Int) -> Bool {
  opaque
  2 * (@at(0) - number) > @step or 2 * (number - @at(@top_code)) > @step
}

pub spec fn Points.clip_none(self, numbers: [Int]) -> Bool {
  every number in numbers { not @clip(number) }
}

// How far a number is from the nearest point.
pub spec fn Points.error(self, number: Int) -> Int {
  opaque
  exact.least(range_list(0, @top_code + 1).map(code => (number - @at(code)).abs()))
}

pub spec fn Points.squared_error(self, numbers: [Int]) -> Int {
  numbers.sum(number => exact.squared(@error(number)))
}

// It's right to store this code for this number.
pub spec fn Points.allow(self, code: Int, number: Int) -> Bool {
  opaque
  stored = @at(code)
  is_nearest = (number - stored).abs() == @error(number)
  is_zero_exact = number != 0 or stored == 0
  saturates = (number > @at(0) or code == 0) and (number < @at(@top_code) or code == @top_code)
  keeps_its_sign = if number > 0 { stored >= 0 } else { stored <= 0 }
  is_far_only_if_clipped = (2 * (number - stored).abs() > @step) == @clip(number)
  0 <= code <= @top_code
    and is_nearest
    and is_zero_exact
    and saturates
    and keeps_its_sign
    and is_far_only_if_clipped
}

// None is too large for a range that a scaling chooses.
pub spec fn can_be_fitted(numbers: [Int]) -> Bool {
  every number in numbers { number.abs() < two_to(1022) }
}

// The points that `:fit` chooses for a block of these numbers. They're those of the first operand
// that qualifies, if any does.
pub spec fn chosen_by_fit(
  numbers: [Int],
  block_index: Int,
  format: Format,
  operands: [Vector],
) -> Points {
  opaque
  if operands.size == 0 { return fitted_afresh(numbers, format.bits) }
  kept_from(numbers, block_index, format, operands[0])
    else chosen_by_fit(numbers, block_index, format, operands[1..])
}

// The points of the operand's block, if a result's block of these numbers may keep them.
pub spec fn kept_from(
  numbers: [Int],
  block_index: Int,
  format: Format,
  operand: Vector,
) -> Points? {
  opaque
  if operand.format.bits != format.bits or operand.format.block_size != format.block_size {
    return none
  }

  if operand.format.scaling is :fixed(_) or not can_be_fitted(numbers) { return none }

  start = block_index * format.block_size
  end = min(start + format.block_size, operand.numbers().size)
  if block_index < 0 or start >= end { return none }

  held = operand.numbers()[start..end]
  if exact.lowest(numbers) != exact.lowest(held) or exact.highest(numbers) != exact.highest(held) {
    return none
  }

  Points.of_block(operand.blocks[block_index])
}

// The points that are fitted afresh to a block of these numbers.
pub spec fn fitted_afresh(numbers: [Int], bits: Bits) -> Points {
  opaque
  unit = working_unit(numbers)
  Grid.covering(span_around(numbers.map(number => units.in_units(number, unit))), bits).points(unit)
}

// The points that `:fixed` chooses for a range with these ends.
pub spec fn fixed(ends: [Int], bits: Bits) -> Points {
  opaque
  unit = working_unit(ends)
  Grid.within(span_around(ends.map(end => units.in_units(end, unit))), bits).points(unit)
}

// A block of these numbers, or a fixed range with these ends, is rounded in units of 2^this.
pub spec fn working_unit(numbers: [Int]) -> Int {
  min(max(exact.peak_exponent(numbers) - range_bits, units.min_unit), units.max_unit)
}

// The shortest span that has these values, as far as any span goes.
pub spec fn span_around(values: [Int]) -> Span {
  Span { low: max(exact.lowest(values), -max_end), high: min(exact.highest(values), max_end) }
}

// Fitting these numbers works in this unit, and gives them this span.
pub spec fn have_span(numbers: [Int], span: Span, unit: Int) -> Bool {
  opaque
  unit == working_unit(numbers)
    and span == span_around(numbers.map(number => units.in_units(number, unit)))
}

// The format allows these points for a block of these numbers.
pub spec fn Points.suit(
  self,
  numbers: [Int],
  block_index: Int,
  format: Format,
  operands: [Vector],
) -> Bool {
  opaque
  fit = chosen_by_fit(numbers, block_index, format, operands)
  match format.scaling {
    :fit => self == fit
    :clip_outliers => @top_code == fit.top_code
      and (self == fit or @squared_error(numbers) < fit.squared_error(numbers))
    :fixed(range) => self == fixed(exact.of_floats([range.low, range.high]), format.bits)
  }
}

// There are just enough blocks, and each has points that suit its share of the numbers.
pub spec fn are_scaled(
  numbers: [Int],
  blocks: [Block],
  format: Format,
  operands: [Vector],
) -> Bool {
  opaque
  every i, block in blocks {
    start = i * format.block_size
    end = min(start + format.block_size, numbers.size)
    start < end and Points.of_block(block).suit(numbers[start..end], i, format, operands)
  }
}

// The points of the block that an entry belongs to.
pub spec fn points_for(index: Int, blocks: [Block], format: Format) -> Points {
  opaque

  require 0 <= index < blocks.size * format.block_size

  Points.of_block(blocks[index / format.block_size])
}

// Each number has a code that's right for it, and `clipped` counts all those that were clipped.
pub spec fn are_stored(
  numbers: [Int],
  codes: [Int],
  blocks: [Block],
  format: Format,
  clipped: Int,
) -> Bool {
  opaque
  codes.size == numbers.size
    and numbers.size <= blocks.size * format.block_size
    and (every i, number in numbers { points_for(i, blocks, format).allow(codes[i], number) })
    and clipped
      == range_list(0, numbers.size).count(i => points_for(i, blocks, format).clip(numbers[i]))
}

// The points include zero, and stop short of 2^1023, so none is too large for a float.
pub spec fn Points.are_in_reach(self) -> Bool {
  0 <= @zero_point <= @top_code and -two_to(1023) < @at(0) and @at(@top_code) < two_to(1023)
}

// A block of this format may have these points, whatever its numbers were.
pub spec fn Points.are_sound(self, format: Format) -> Bool {
  opaque
  @are_in_reach() and @top_code < 1 << format.bits and match format.scaling {
    :fit | :clip_outliers => @top_code == (1 << format.bits) - 1
    :fixed(range) => self == fixed(exact.of_floats([range.low, range.high]), format.bits)
  }
}

// There are just enough blocks, each is sound, and no code is over its block's top code.
pub spec fn are_sound(codes: [Int], blocks: [Block], format: Format) -> Bool {
  (blocks.size - 1) * format.block_size < codes.size <= blocks.size * format.block_size
    and (every block in blocks { Points.of_block(block).are_sound(format) })
    and every i, code in codes { code <= blocks[i / format.block_size].top_code }
}
