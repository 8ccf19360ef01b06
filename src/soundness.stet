// What a vector's blocks and codes have to be, whichever floats they were made from.
part proofs/soundness

import ./block { Block }
import ./exact { two_to }
import ./format { Format, Range }
import ./grid { range_bits }
import ./packed { Bits, Packed }
import ./rules { Points }
import ./scaler { FixedGrid }
import ./units

// A range may end some way past 2^1022, but never reaches 2^1023. So each code is a finite float.
pub const out_of_reach_exponent = units.max_unit + range_bits + 1

pub fn check(format: Format, blocks: [Block], codes: Packed) -> Bool {
  proved require codes.bits == format.bits
  proved require blocks.size == codes.size.ceil_div(format.block_size)
  claim result == rules.are_sound(codes.list(), blocks, format)

  if not blocks.all(block => is_in_reach(block)) { return false }
  full_top_code = (1 << format.bits) - 1
  if format.scaling is not :fixed(range) {
    return blocks.all(block => block.top_code == full_top_code)
  }

  fixed = FixedGrid(range, format.bits)
  prove every block in blocks {
    has_grid(block, fixed) == (Points.of_block(block) == fixed.points())
  } by {
    same_points_have_same_scale(block, fixed)
  }

  if not blocks.all(block => has_grid(block, fixed)) { return false }
  codes.are_at_most(fixed.grid.top_code)
}

// The block's range includes zero, and doesn't reach too far from it.
pub fn is_in_reach(block: Block) -> Bool {
  claim result == Points.of_block(block).are_in_reach()

  if block.zero_point > block.top_code { return false }
  reach = Int(max(-block.mantissa(0), block.mantissa(block.top_code)))
  proof width_decides_reach(reach, block.exponent)
  reach == 0 or reach.bit_width() + block.exponent <= out_of_reach_exponent
}

fn has_grid(block: Block, fixed: FixedGrid) -> Bool {
  block.multiplier == fixed.grid.multiplier
    and block.exponent == fixed.unit + fixed.grid.shift
    and block.zero_point == fixed.grid.zero_point
    and block.top_code == fixed.grid.top_code
}
