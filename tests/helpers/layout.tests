// A writer that follows README.md, and shares no code with the package's. It writes whatever it's
// given, with checksums that are right.
import quantized { Range, Vector }
import ./samples { codes_of }

pub data BlockFields {
  multiplier: u16,
  exponent: i16,
  zero_point: u16,
  top_code: u16,
  error_bound: F64,
}

pub data Fields {
  version: u8 = 1,
  bits: u8,
  scaling: u8 = 0,
  block_size: u64,
  size: u64,
  clipped: u64,
  low: F64 = 0.0,
  high: F64 = 0.0,
  blocks: List<BlockFields>,
  codes: List<u16>,
}

pub fn Fields.of(vector: Vector) -> Fields {
  fields = Fields {
    bits: u8(vector.format.bits),
    block_size: u64(vector.format.block_size),
    size: u64(vector.size()),
    clipped: u64(vector.clipped),
    blocks: vector.blocks.map(block => BlockFields {
      multiplier: block.multiplier,
      exponent: block.exponent,
      zero_point: block.zero_point,
      top_code: block.top_code,
      error_bound: block.error_bound,
    }),
    codes: codes_of(vector),
  }

  match vector.format.scaling {
    :fit => fields
    :clip_outliers => Fields { ..fields, scaling: 1 }
    :fixed(range) => Fields { ..fields, scaling: 2, low: range.low, high: range.high }
  }
}

pub fn Fields.write(self) -> List<u8> {
  var head = concat(["QUANT", [@version, @bits, @scaling]])
  for word in [@block_size, @size, @clipped, @low.bits(), @high.bits()] { head.put_le64(word) }

  var body = List<u8>()
  for block in @blocks {
    for word in [block.multiplier, u16.wrap(block.exponent), block.zero_point, block.top_code] {
      body.put_le16(word)
    }

    body.put_le64(block.error_bound.bits())
  }

  bits = Int(@bits)
  var codes = List.filled((@codes.size * bits).ceil_div(8), u8(0))
  for bit in 0..@codes.size * bits {
    codes[bit / 8] |= u8((Int(@codes[bit / bits]) >> (bit % bits)) & 1) << (bit % 8)
  }

  with_checksums(head, body + codes)
}

pub fn with_checksums(head: [u8], body: [u8]) -> List<u8> {
  concat([head, crc32(head).le_bytes(), body, crc32(concat([head, body])).le_bytes()])
}

fn crc32(bytes: [u8]) -> u32 {
  var register: u32 = 0xffff_ffff
  for byte in bytes {
    register ^= u32(byte)
    for _ in 0..8 { register = (register >> 1) ^ (0xedb8_8320 * (register & 1)) }
  }

  ~register
}

expect crc32("123456789") == 0xcbf4_3926

// The block that README.md's five steps give for a fixed range.
pub fn fixed_block(range: Range, bits: Int) -> BlockFields {
  (_, p) = max(range.low.abs(), range.high.abs()).frexp()
  unit = p.clamp(-1032, 1022) - 44
  (below, above) = (in_units(-range.low, unit), in_units(range.high, unit))
  t = max((below + above - 1) / ((1 << bits) - 1), 1 << 16)
  shift = t.bit_width() - 15
  multiplier = (t >> shift) + 1
  step = multiplier << shift
  zero_point = (below + step / 2) / step
  BlockFields {
    multiplier: u16(multiplier),
    exponent: i16(unit + shift),
    zero_point: u16(zero_point),
    top_code: u16(min(zero_point + (above + step / 2) / step, (1 << bits) - 1)),
    error_bound: 0.0,
  }
}

fn in_units(distance: F64, unit: Int) -> Int {
  if distance <= 0.0 { return 0 }
  whole = distance.ldexp(-unit).floor()
  count = whole.to_int() else panic("no end is over 2^46 units")
  min(if whole.ldexp(unit) == distance { count } else { count | 1 }, 1 << 44)
}
