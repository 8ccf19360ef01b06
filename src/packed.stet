// Stores small unsigned integers end to end, with no bits between them.

// One bit isn't enough for a block that has zero and both signs.
pub type Bits = Int where 2 <= it <= 16

// With these spare bytes, the last codes can be loaded and stored four bytes at a time too.
const padding = 4

// Code i starts at bit i * bits, counting from the lowest bit of the first byte.
pub type Packed { pub readonly bits: Bits, pub readonly size: Size, bytes: List<u8> }

// Each code has to fit in `bits` bits.
pub fn Packed.new(codes: [u16], bits: Bits) -> Packed {
  claim result.size == codes.size and result.bits == bits

  var bytes = List.filled((codes.size * bits).ceil_div(8) + padding, u8(0))
  if bits == 8 { pack_bytes(codes, edit bytes) } else { pack_any_width(codes, bits, edit bytes) }
  Packed { bits, size: codes.size, bytes }
}

simd fn pack_bytes(codes: [u16], edit bytes: [u8]) {
  require codes.size <= bytes.size

  for i, code in codes { bytes[i] = u8(code) }
}

fn pack_any_width(codes: [u16], bits: Bits, edit bytes: [u8]) {
  var pending: u64 = 0, pending_bits = 0, at = 0
  for code in codes {
    invariant 0 <= pending_bits < 32

    pending |= u64(code) << pending_bits
    pending_bits += bits
    if pending_bits >= 32 {
      bytes.store_le32(at, u32.wrap(pending))
      pending >>= 32
      pending_bits -= 32
      at += 4
    }
  }

  bytes.store_le32(at, u32(pending))
}

pub fn Packed.byte_size(self) -> Size { @bytes.size }

pub inline fn Packed.at(self, index: Size) -> u16 {
  require index < @size

  bit = index * @bits
  u16((@bytes.load_le32(bit >> 3) >> (bit & 7)) & ((u32(1) << @bits) - 1))
}

// Fills `codes` with the codes from `start` on.
pub simd fn Packed.unpack(self, start: Size, edit codes: [u16]) {
  require start + codes.size <= @size

  match @bits {
    4 if start % 2 == 0 and codes.size % 2 == 0 => {
      for i, byte in @bytes[start / 2..][..codes.size / 2] {
        codes[2 * i] = byte & 15
        codes[2 * i + 1] = byte >> 4
      }
    }
    8 => for i, byte in @bytes[start..][..codes.size] { codes[i] = byte }
    16 => {
      bytes = @bytes[2 * start..][..2 * codes.size]
      for i in 0..codes.size { codes[i] = bytes.load_le16(2 * i) }
    }
    else => for i in 0..codes.size { codes[i] = @at(start + i) }
  }
}
