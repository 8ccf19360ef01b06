// Why each way of storing and loading codes agrees with `code_at`.
part of packed

// The codes are in the first `at` bytes, followed by the bits of `pending`.
spec fn is_written(codes: [u16], bits: Bits, bytes: [u8], at: Int, pending: u64) -> Bool {
  opaque
  every i, code in codes {
    low_bits.written_number(bytes, at, pending, i * bits, bits) == code
  }
}

proof fn appending_writes(
  codes: [u16],
  bits: Bits,
  bytes: [u8],
  at: Int,
  pending: u64,
  count: Int,
) {
  spec last = codes.size - 1

  require last >= 0, codes[last] < 1 << bits
  require at >= 0, count < 32, 8 * at + count == last * bits
  require low_bits.is_clean_word(pending, count),
    is_written(codes[..last], bits, bytes, at, pending)

  claim is_written(codes, bits, bytes, at, pending | u64(codes[last]) <<% count)
  claim low_bits.is_clean_word(pending | u64(codes[last]) <<% count, count + bits)

  code = u64(codes[last])
  after = low_bits.word_with_bits(pending, count, code, bits)
  prove code & ((u64(1) <<% bits) -% 1) == code
  pow2_is_shift(bits)
  low_bits.append_keeps_bits(bytes, at, pending, count, code, bits)
  prove every i in 0..last {
    low_bits.written_number(bytes, at, after, i * bits, bits) == codes[i]
  } by {
    low_bits.matching_bits_give_same_number(
      bytes,
      at,
      after,
      bytes,
      at,
      pending,
      last * bits,
      i * bits,
      bits,
    )
  }
}

proof fn flushing_keeps(
  codes: [u16],
  bits: Bits,
  before: [u8],
  bytes: [u8],
  at: Int,
  pending: u64,
  count: Int,
) {
  require 0 <= at, at + 4 <= bytes.size, bytes.size == before.size, bytes[..at] == before[..at]
  require every k in 0..4 { bytes[at + k] == byte_of(pending, k) }
  require low_bits.is_clean_word(pending, count), 8 * at + count == codes.size * bits
  require is_written(codes, bits, before, at, pending)
  claim is_written(codes, bits, bytes, at + 4, pending >> 32)
  claim low_bits.is_clean_word(pending >> 32, max(count - 32, 0))

  rest = pending >> 32
  low_bits.flush_keeps_bits(bytes, before, at, pending, count, 4)
  prove every i, code in codes {
    low_bits.written_number(bytes, at + 4, rest, i * bits, bits) == code
  } by {
    low_bits.matching_bits_give_same_number(
      bytes,
      at + 4,
      rest,
      before,
      at,
      pending,
      8 * at + 64,
      i * bits,
      bits,
    )
  }
}

proof fn flushed_codes_read_back(codes: [u16], bits: Bits, bytes: [u8], at: Int, pending: u64) {
  require codes.size * bits <= 8 * at, is_written(codes, bits, bytes, at, pending)
  claim every i, code in codes { code_at(bytes, bits, i) == code } by {
    low_bits.written_number_reads_back(bytes, bytes, at, pending, i * bits, bits)
  }
}

// The code starts `offset` bits into the word that's loaded from `bit`.
proof fn code_is_in_word(bytes: [u8], bits: Bits, index: Int, bit: Int, offset: Int) {
  require 0 <= bit, bit / 8 + 8 <= bytes.size
  require 0 <= offset, bit % 8 + offset + bits <= 64, index * bits == bit + offset
  claim code_at(bytes, bits, index)
    == u16.wrap(bytes.load_le64(bit >> 3) >> (bit & 7) >> offset) & u16((1 << bits) - 1)

  word = bytes.load_le64(bit / 8) >> (bit % 8)
  low_bits.shifted_load_matches(bytes, bit)
  low_bits.field_is_number(word, bytes, bit, offset, bits)
  mask_narrows(word >> offset, bits)
}

proof fn mask_narrows(word: u64, bits: Bits) {
  claim word & low_bits.low_mask(bits) == u16.wrap(word) & u16((1 << bits) - 1)
}

proof fn code_is_in_u32(bytes: [u8], bits: Bits, index: Int) {
  spec bit = index * bits

  require 0 <= bit, bit / 8 + 8 <= bytes.size

  claim code_at(bytes, bits, index)
    == (bytes.load_le32(bit >> 3) >> (bit & 7)) & ((u32(1) << bits) - 1)

  code_is_in_word(bytes, bits, index, bit, 0)
  field_is_in_u32(bytes.load_le64(bit >> 3), bit & 7, bits)
}

proof fn field_is_in_u32(word: u64, offset: Int, bits: Bits) {
  require 0 <= offset < 8
  claim u16.wrap(word >> offset) & u16((1 << bits) - 1)
    == (u32.wrap(word) >> offset) & ((u32(1) << bits) - 1) by bits
}

// The code starts `offset` bits into byte `at`.
proof fn code_is_in_byte(bytes: [u8], bits: Bits, index: Int, at: Int, offset: Int) {
  require 0 <= at < bytes.size, 0 <= offset, offset + bits <= 8, index * bits == 8 * at + offset
  claim code_at(bytes, bits, index) == (u16(bytes[at]) >> offset) & ((u16(1) << bits) - 1)

  low_bits.byte_is_number(bytes, at)
  low_bits.number_is_in_word(bytes, 8 * at, offset, bits)
  field_is_in_byte(low_bits.word_at(bytes, 8 * at), bytes[at], offset, bits)
}

proof fn field_is_in_byte(word: u64, byte: u8, offset: Int, bits: Bits) {
  require word & 255 == byte, 0 <= offset, offset + bits <= 8
  claim (word >> offset) & low_bits.low_mask(bits)
    == (u16(byte) >> offset) & ((u16(1) << bits) - 1) by bits
}

proof fn tail_has_same_codes(bytes: [u8], bits: Bits, start: Int, index: Int) {
  require 0 <= start, start % 8 == 0, start / 8 * bits <= bytes.size, 0 <= index
  claim code_at(bytes[start / 8 * bits..], bits, index) == code_at(bytes, bits, start + index)

  low_bits.slice_has_same_number(bytes, start / 8 * bits, bytes.size, index * bits, bits)
}

proof fn last_word_ends_in_zeros(bytes: [u8], at: Int, word: u64, count: Int) {
  require 0 <= at, at + 4 <= bytes.size, count < 32, low_bits.is_clean_word(word, count)
  require every k in 0..4 { bytes[at + k] == byte_of(word, k) }
  require every i in at + 4..bytes.size { bytes[i] == 0 }
  claim are_zero_from(bytes, 8 * at + count)
}
