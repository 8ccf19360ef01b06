// Stores small unsigned integers end to end, with no bits between them.

// One bit isn't enough for a block that has zero and both signs.
pub type Bits = Int where 2 <= it <= 16

// With these spare bytes, the last codes can be loaded and stored a word at a time too.
const padding = 8

// Code i starts at bit i * bits, counting from the lowest bit of the first byte.
pub type Packed { pub readonly bits: Bits, pub readonly size: Size, bytes: List<u8> }

// Each code has to fit in `bits` bits.
pub fn Packed.new(codes: [u16], bits: Bits) -> Packed {
  claim result.size == codes.size and result.bits == bits

  var bytes = List.filled((codes.size * bits).ceil_div(8) + padding, u8(0))
  if bits == 8 { pack_bytes(codes, edit bytes) } else { pack_any_width(codes, bits, edit bytes) }
  Packed { bits, size: codes.size, bytes }
}

simd fn pack_bytes(codes: [u16], edit bytes: [u8]) {
  require codes.size <= bytes.size

  for i, code in codes { bytes[i] = u8(code) }
}

fn pack_any_width(codes: [u16], bits: Bits, edit bytes: [u8]) {
  var pending: u64 = 0, pending_bits = 0, at = 0
  for code in codes {
    // This leaves room in `pending` for one more code.
    invariant 0 <= pending_bits < 32

    pending |= u64(code) << pending_bits
    pending_bits += bits
    if pending_bits >= 32 {
      bytes.store_le32(at, u32.wrap(pending))
      pending >>= 32
      pending_bits -= 32
      at += 4
    }
  }

  bytes.store_le32(at, u32(pending))
}

pub fn Packed.byte_size(self) -> Size { @bytes.size }

pub inline fn Packed.at(self, index: Size) -> u16 {
  require index < @size

  bit = index * @bits
  u16((@bytes.load_le32(bit >> 3) >> (bit & 7)) & ((u32(1) << @bits) - 1))
}

// Fills `codes` with the codes from `start` on.
pub simd fn Packed.unpack(self, start: Size, edit codes: [u16]) {
  require start + codes.size <= @size

  // The fast loops take four codes at a time, from the start of a byte.
  in_groups = if start % 8 == 0 { codes.size - codes.size % 4 } else { 0 }
  bytes = @bytes[start / 8 * @bits..]
  match @bits {
    2 => unpack_from_bytes<4>(bytes, edit codes[..in_groups])
    4 => unpack_from_bytes<2>(bytes, edit codes[..in_groups])
    8 => unpack_from_bytes<1>(bytes, edit codes[..in_groups])
    16 => for i in 0..in_groups { codes[i] = bytes.load_le16(2 * i) }
    else => unpack_from_words(bytes, @bits, edit codes[..in_groups])
  }

  for i in in_groups..codes.size { codes[i] = @at(start + i) }
}

inline fn unpack_from_bytes<per_byte>(bytes: [u8], edit codes: [u16]) {
  bits = 8 / per_byte
  for i, byte in bytes[..codes.size / per_byte] {
    for k in 0..per_byte {
      codes[per_byte * i + k] = (u16(byte) >> (k * bits)) & ((u16(1) << bits) - 1)
    }
  }
}

// Four codes start at most half a byte in, so they're always within one 64-bit word.
inline fn unpack_from_words(bytes: [u8], bits: Bits, edit codes: [u16]) {
  mask = u16((1 << bits) - 1)
  for i in 0..codes.size / 4 {
    bit = 4 * i * bits
    word = bytes.load_le64(bit >> 3) >> (bit & 7)
    for k in 0..4 { codes[4 * i + k] = u16.wrap(word >> (k * bits)) & mask }
  }
}
