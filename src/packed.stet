// Stores small unsigned integers end to end, with no bits between them.
part proofs/packed

import cursor/low_bits { number_at }

// One bit isn't enough for a block that has zero and both signs.
pub type Bits = Int where 2 <= it <= 16

// With these spare bytes, the last codes can be loaded and stored a word at a time too.
const padding = 8

// Code i starts at bit i * bits, counting from the lowest bit of the first byte.
pub type Packed { pub readonly bits: Bits, pub readonly size: Size, bytes: List<u8> }
  where size * bits <= 8 * (bytes.size - padding)
  claim @bytes.size == (@size * @bits).ceil_div(8) + padding
    and are_zero_from(@bytes, @size * @bits)

// Every bit from this one on is zero, so the same codes are always the same bytes.
spec fn are_zero_from(bytes: [u8], bit: Int) -> Bool {
  opaque
  every i, byte in bytes {
    i < bit / 8 or byte >> (if i == bit / 8 { bit % 8 } else { 0 }) == 0
  }
}

pub spec fn Packed.code(self, index: Int) -> Int { code_at(@bytes, @bits, index) }

pub spec fn Packed.list(self) -> [Int] { range_list(0, @size).map(index => @code(index)) }

spec fn code_at(bytes: [u8], bits: Bits, index: Int) -> Int {
  opaque

  claim 0 <= result < 1 << bits

  pow2_is_shift(bits)
  number_at(bytes, index * bits, bits)
}

pub fn Packed.new(codes: [u16], bits: Bits) -> Packed {
  proved require every code in codes { code < 1 << bits }
  claim result.size == codes.size and result.bits == bits
  claim every i, code in codes { result.code(i) == code }

  var bytes = List.filled((codes.size * bits).ceil_div(8) + padding, u8(0))
  if bits == 8 { pack_bytes(codes, edit bytes) } else { pack_any_width(codes, bits, edit bytes) }
  Packed { bits, size: codes.size, bytes }
}

// Undoes `used_bytes`. Returns none unless the bits after the last code are zeros.
pub fn Packed.read(used: [u8], bits: Bits, size: Size) -> Packed? {
  require used.size == (size * bits).ceil_div(8)
  claim if result is some(codes) {
    codes.bits == bits and codes.size == size and codes.used_bytes() == used
  }

  claim every codes: Packed {
    if codes.bits == bits and codes.size == size and codes.used_bytes() == used {
      identical(result, some(codes))
    }
  }

  last_bits = size * bits % 8
  if last_bits != 0 and used[used.size - 1] >> last_bits != 0 { return none }

  var bytes = List.filled(used.size + padding, u8(0))
  bytes[..used.size].copy_from(used)
  Packed { bits, size, bytes }
}

simd fn pack_bytes(codes: [u16], edit bytes: [u8]) {
  proved require every code in codes { code < 1 << 8 }
  require codes.size <= bytes.size
  proved require every byte in bytes { byte == 0 }
  claim every i, code in codes { code_at(bytes, 8, i) == code }
  claim are_zero_from(bytes, 8 * codes.size)

  // No code is over 255, so this never wraps.
  for i, code in codes { bytes[i] = u8.wrap(code) }
}

fn pack_any_width(codes: [u16], bits: Bits, edit bytes: [u8]) {
  proved require every code in codes { code < 1 << bits }
  require codes.size * bits <= 8 * (bytes.size - padding)
  proved require every byte in bytes { byte == 0 }
  claim every i, code in codes { code_at(bytes, bits, i) == code }
  claim are_zero_from(bytes, codes.size * bits)

  var pending: u64 = 0, pending_bits = 0, at = 0
  for done, code in codes {
    // This leaves room in `pending` for one more code.
    invariant 0 <= pending_bits < 32
    invariant 8 * at + pending_bits == done * bits and at >= 0
    invariant low_bits.is_clean_word(pending, pending_bits)
    invariant is_written(codes[..done], bits, bytes, at, pending)
    invariant every i in at..bytes.size { bytes[i] == 0 }

    proof appending_writes(codes[..done + 1], bits, bytes, at, pending, pending_bits)
    pending |= u64(code) << pending_bits
    pending_bits += bits
    if pending_bits >= 32 {
      spec before = bytes
      bytes.store_le32(at, u32.wrap(pending))
      proof flushing_keeps(codes[..done + 1], bits, before, bytes, at, pending, pending_bits)
      pending >>= 32
      pending_bits -= 32
      at += 4
    }
  }

  spec before = bytes
  bytes.store_le32(at, u32.wrap(pending))
  proof flushing_keeps(codes, bits, before, bytes, at, pending, pending_bits)
  proof flushed_codes_read_back(codes, bits, bytes, at + 4, pending >> 32)
  proof last_word_ends_in_zeros(bytes, at, pending, pending_bits)
}

pub fn Packed.byte_size(self) -> Size { @bytes.size }

// The codes, and then zeros to the end of a byte.
pub fn Packed.used_bytes(self) -> [u8] { @bytes[..@bytes.size - padding] }

pub inline fn Packed.at(self, index: Size) -> u16 {
  require index < @size
  claim result == @code(index)

  bit = index * @bits
  proof code_is_in_u32(@bytes, @bits, index)
  u16((@bytes.load_le32(bit >> 3) >> (bit & 7)) & ((u32(1) << @bits) - 1))
}

pub fn Packed.are_at_most(self, top_code: Int) -> Bool {
  claim result == every code in @list() { code <= top_code }

  if top_code >= (1 << @bits) - 1 { return true }
  for i in 0..@size {
    prove @list()[i] == @code(i)
    if @at(i) > top_code { return false }
  }

  true
}

pub spec fn Packed.has_extremes(
  self,
  start: Int,
  end: Int,
  first: Int,
  low: Int,
  high: Int,
) -> Bool {
  low <= first <= high
    and (every i in start..end { low <= @code(i) <= high })
    and (low == first or any i in start..end { @code(i) == low })
    and (high == first or any i in start..end { @code(i) == high })
}

// The lowest and highest of `first` and the `count` codes from `start` on.
pub simd fn Packed.extremes(self, start: Size, count: Size, first: u16) -> (u16, u16) {
  require start + count <= @size
  claim @has_extremes(start, start + count, first, result.0, result.1)

  var low = first, high = first, unpacked = [u16(0); 128]

  // Unpacking is fastest from a multiple of 8.
  for from in start - start % 8..start + count by unpacked.size {
    (skipped, size) = (max(start - from, 0), min(unpacked.size, start + count - from))
    @unpack(from, edit unpacked[..size])
    for i, code in unpacked[skipped..size] {
      invariant @has_extremes(start, from + skipped + i, first, low, high)

      (low, high) = (min(low, code), max(high, code))
    }
  }

  (low, high)
}

// Fills `codes` with the codes from `start` on.
pub simd fn Packed.unpack(self, start: Size, edit codes: [u16]) {
  require start + codes.size <= @size
  claim every i, code in codes { code == @code(start + i) }

  // The fast loops take four codes at a time, from the start of a byte.
  in_groups = if start % 8 == 0 { codes.size - codes.size % 4 } else { 0 }
  bytes = @bytes[start / 8 * @bits..]
  match @bits {
    2 => unpack_from_bytes<4>(bytes, edit codes[..in_groups])
    4 => unpack_from_bytes<2>(bytes, edit codes[..in_groups])
    8 => unpack_from_bytes<1>(bytes, edit codes[..in_groups])
    16 => unpack_from_pairs(bytes, edit codes[..in_groups])
    else => unpack_from_words(bytes, @bits, edit codes[..in_groups])
  }

  prove every i in 0..in_groups { codes[i] == @code(start + i) } by {
    tail_has_same_codes(@bytes, @bits, start, i)
  }

  for i in in_groups..codes.size { codes[i] = @at(start + i) }
}

inline fn unpack_from_bytes<per_byte>(bytes: [u8], edit codes: [u16]) {
  proved require codes.size % 4 == 0
  claim every i, code in codes { code == code_at(bytes, 8 / per_byte, i) }

  bits = 8 / per_byte
  for i, byte in bytes[..codes.size / per_byte] {
    for k in 0..per_byte {
      invariant every j in 0..per_byte * i + k { codes[j] == code_at(bytes, bits, j) }

      proof code_is_in_byte(bytes, bits, per_byte * i + k, i, k * bits)
      codes[per_byte * i + k] = (u16(byte) >> (k * bits)) & ((u16(1) << bits) - 1)
    }
  }
}

inline fn unpack_from_pairs(bytes: [u8], edit codes: [u16]) {
  proved require 2 * codes.size <= bytes.size - padding
  claim every i, code in codes { code == code_at(bytes, 16, i) }

  for i in 0..codes.size {
    invariant every j in 0..i { codes[j] == code_at(bytes, 16, j) }

    codes[i] = bytes.load_le16(2 * i)
  }
}

// Four codes start at most half a byte in, so they're always within one 64-bit word.
inline fn unpack_from_words(bytes: [u8], bits: Bits, edit codes: [u16]) {
  proved require codes.size % 4 == 0, codes.size * bits <= 8 * (bytes.size - padding)
  claim every i, code in codes { code == code_at(bytes, bits, i) }

  mask = u16((1 << bits) - 1)
  for i in 0..codes.size / 4 {
    bit = 4 * i * bits
    word = bytes.load_le64(bit >> 3) >> (bit & 7)
    for k in 0..4 {
      proof code_is_in_word(bytes, bits, 4 * i + k, bit, k * bits)
      codes[4 * i + k] = u16.wrap(word >> (k * bits)) & mask
    }
  }
}
