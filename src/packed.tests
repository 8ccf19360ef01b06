test "any part reads back as it was packed" (numbers: List<u16>, bits: Bits, from: u8, count: u8) {
  codes = numbers.map(number => u16(Int(number) % (1 << bits)))
  packed = Packed(codes, bits)
  for i, code in codes { expect packed.at(i) == code }

  start = Int(from) % (codes.size + 1)
  var part = List.filled(Int(count) % (codes.size - start + 1), u16(0))
  packed.unpack(start, edit part)
  expect part == codes[start..start + part.size]
}

test "the highest code doesn't spill into its neighbors" {
  bits = each(2..=16)
  codes = List.filled_by(each(31, 32, 70), i => u16(if i % 3 == 0 { (1 << bits) - 1 } else { 0 }))
  var unpacked = List.filled(codes.size, u16(1))
  Packed(codes, bits).unpack(0, edit unpacked)
  expect unpacked == codes
}

expect Packed(List.filled(800, u16(5)), 3).byte_size() == 300 + padding
