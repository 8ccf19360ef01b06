// What a vector's blocks and codes have to be, whichever floats they were made from.
import ./block { Block }
import ./encoder { fixed_grid }
import ./format { Format }
import ./grid { range_bits }
import ./packed { Packed }
import ./units

// A range may end some way past 2^1022, but never reaches 2^1023. So each code is a finite float.
const max_reach_exponent = units.max_unit + range_bits + 1

pub fn check(format: Format, blocks: [Block], codes: Packed) -> Bool {
  full_top_code = (1 << format.bits) - 1
  if format.scaling is not :fixed(range) {
    return blocks.all(block => block.top_code == full_top_code and is_in_reach(block))
  }

  (fixed, unit) = fixed_grid(range, format.bits)
  are_scaled = blocks.all(block => {
    block.multiplier == fixed.multiplier
      and block.exponent == unit + fixed.shift
      and block.zero_point == fixed.zero_point
      and block.top_code == fixed.top_code
  })

  are_scaled
    and (fixed.top_code == full_top_code
      or every i in 0..codes.size { codes.at(i) <= fixed.top_code })
}

// The block's range includes zero, and doesn't reach too far from it.
fn is_in_reach(block: Block) -> Bool {
  reach = max(-block.mantissa(0), block.mantissa(block.top_code))
  block.zero_point <= block.top_code
    and Int(reach).bit_width() + block.exponent <= max_reach_exponent
}
