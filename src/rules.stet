// The rules of SPEC.md, as the package's claims state them. All the numbers here are exact.
import ./block { Block }
import ./format { Format }
import ./packed { Bits }

// The numbers that a block's codes stand for.
pub spec data Points { step: Int, zero_point: Int, top_code: Int }

pub spec fn Points.of_block(block: Block, bits: Bits) -> Points {
  Points { step: block.step(), zero_point: block.zero_point, top_code: (1 << bits) - 1 }
}

pub spec fn Points.at(self, code: Int) -> Int { (code - @zero_point) * @step }

// The number is more than half a step past an end.
pub spec fn Points.clip(self, number: Int) -> Bool {
  opaque
  2 * (@at(0) - number) > @step or 2 * (number - @at(@top_code)) > @step
}

// It's right to store this code for this number.
pub spec fn Points.allow(self, code: Int, number: Int) -> Bool {
  opaque
  stored = @at(code)
  is_zero_exact = number != 0 or stored == 0
  saturates = (number > @at(0) or code == 0) and (number < @at(@top_code) or code == @top_code)
  keeps_its_sign = if number > 0 { stored >= 0 } else { stored <= 0 }
  is_far_only_if_clipped = (2 * (number - stored).abs() > @step) == @clip(number)
  0 <= code <= @top_code
    and is_zero_exact
    and saturates
    and keeps_its_sign
    and is_far_only_if_clipped
}

// The points of the block that an entry belongs to.
pub spec fn points_for(index: Int, blocks: [Block], format: Format) -> Points {
  opaque

  require 0 <= index < blocks.size * format.block_size

  Points.of_block(blocks[index / format.block_size], format.bits)
}

// Each number has a code that's right for it, and `clipped` counts all those that were clipped.
pub spec fn are_stored(
  numbers: [Int],
  codes: [Int],
  blocks: [Block],
  format: Format,
  clipped: Int,
) -> Bool {
  opaque
  codes.size == numbers.size
    and numbers.size <= blocks.size * format.block_size
    and (every i, number in numbers { points_for(i, blocks, format).allow(codes[i], number) })
    and clipped
      == range_list(0, numbers.size).count(i => points_for(i, blocks, format).clip(numbers[i]))
}
