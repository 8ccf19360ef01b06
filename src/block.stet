// What a vector stores for each block, beside the codes.
import ./exact { min_float_exponent, two_to }
import ./layout

// In memory, and when it's saved.
pub const bytes_per_block = 16

// Code c stands for exactly (c - zero_point) * multiplier * 2^exponent.
pub data Block {
  multiplier: u16,
  exponent: i16,
  zero_point: u16,

  // The code at the top of the range. A fixed range may end before the highest code of its width.
  top_code: u16,

  // No entry of the block is further than this from its true value.
  error_bound: F64,
} where 1 << 14 < multiplier <= 1 << 15 and exponent >= min_float_exponent

// The distance between the values of two neighboring codes.
pub inline fn Block.scale(self) -> F64 { F64(@multiplier).ldexp(@exponent) }

// How many steps a code is from zero.
pub inline fn Block.level(self, code: u16) -> i32 { i32(code) - i32(@zero_point) }

// A code's value in units of 2^exponent.
pub inline fn Block.mantissa(self, code: u16) -> i32 { @level(code) * i32(@multiplier) }

pub inline fn Block.value(self, code: u16) -> F64 { F64(@level(code)) * @scale() }

// A mirrored code is as far below the top code as it was above 0.
pub inline fn Block.mirror_if(self, is_mirrored: Bool, code: u16) -> u16 {
  proved require code <= @top_code

  // Callers prove that this never wraps.
  if is_mirrored { @top_code -% code } else { code }
}

// `scale` and `value`, as exact numbers.
pub spec fn Block.step(self) -> Int { @multiplier * two_to(@exponent) }

pub spec fn Block.number(self, code: Int) -> Int { (code - @zero_point) * @step() }

// The bound isn't NaN or negative, or even -0.0.
pub spec fn Block.has_valid_bound(self) -> Bool {
  @error_bound > 0.0 or identical(@error_bound, 0.0)
}

pub spec fn have_valid_bounds(blocks: [Block]) -> Bool {
  every block in blocks { block.has_valid_bound() }
}

pub fn Block.write(self, edit bytes: List<u8>) {
  claim bytes == old bytes + layout.of_block(self)

  bytes.put_le16(@multiplier)
  bytes.put_le16(u16.wrap(@exponent))
  bytes.put_le16(@zero_point)
  bytes.put_le16(@top_code)
  bytes.put_le64(@error_bound.bits())
}

// Undoes `write` for each of some blocks.
pub fn read_blocks(bytes: [u8]) -> List<Block>? {
  proved require bytes.size % bytes_per_block == 0

  // A caller's release needs the size in a claim of its own.
  claim if result is some(blocks) { blocks.size == bytes.size / bytes_per_block }
  claim if result is some(blocks) {
    layout.of_blocks(blocks) == bytes and have_valid_bounds(blocks)
  }

  claim every blocks: List<Block> {
    if layout.of_blocks(blocks) == bytes and have_valid_bounds(blocks) {
      identical(result, some(blocks))
    }
  }

  count = bytes.size / bytes_per_block
  var blocks = List<Block>()
  blocks.reserve_exact(count)
  for i in 0..count {
    invariant blocks.size == i and have_valid_bounds(blocks)
    invariant layout.of_blocks(blocks) == bytes[..i * bytes_per_block]
    invariant every saved: List<Block> {
      if layout.of_blocks(saved) == bytes and have_valid_bounds(saved) {
        identical(blocks, saved[..i])
      }
    }

    blocks.push(try Block.read(bytes[i * bytes_per_block..][..bytes_per_block]))
  }

  blocks
}

// Returns none unless the bytes have a multiplier, an exponent and a bound that a block may have.
fn Block.read(bytes: [u8]) -> Block? {
  require bytes.size == bytes_per_block
  claim if result is some(block) { layout.of_block(block) == bytes and block.has_valid_bound() }
  claim every block: Block {
    if layout.of_block(block) == bytes and block.has_valid_bound() {
      identical(result, some(block))
    }
  }

  (multiplier, exponent) = (bytes.load_le16(0), i16.wrap(bytes.load_le16(2)))
  if not (1 << 14 < multiplier <= 1 << 15 and exponent >= min_float_exponent) { return none }

  // The bits of a NaN or a negative float, even -0.0, are higher than infinity's.
  if bytes.load_le64(8) > F64.infinity().bits() { return none }

  Block {
    multiplier,
    exponent,
    zero_point: bytes.load_le16(4),
    top_code: bytes.load_le16(6),
    error_bound: F64.from_bits(bytes.load_le64(8)),
  }
}
