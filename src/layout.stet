// The saved layout of README.md, as the package's claims state it. None of this is ever run.
import crc { crc32_of }
import ./block { Block }
import ./header { Header }

pub spec fn le16(n: u16) -> [u8] { [u8.wrap(n), u8.wrap(n >> 8)] }

pub spec fn le32(n: u32) -> [u8] {
  [u8.wrap(n), u8.wrap(n >> 8), u8.wrap(n >> 16), u8.wrap(n >> 24)]
}

pub spec fn le64(n: u64) -> [u8] {
  opaque

  claim result.size == 8 and result.load_le64(0) == n

  le32(u32.wrap(n)) + le32(u32.wrap(n >> 32))
}

pub spec fn signature() -> [u8] { ['Q', 'U', 'A', 'N', 'T', 1] }

// The bytes match the signature, as far as they go.
pub spec fn may_begin(bytes: [u8]) -> Bool {
  every i in 0..min(bytes.size, 6) { bytes[i] == signature()[i] }
}

// The header, up to its checksum.
pub spec fn fields(head: Header) -> [u8] {
  opaque

  claim result.size == 48 and result[..6] == signature()

  (kind, low, high): (u8, F64, F64) = match head.format.scaling {
    :fit => (0, 0.0, 0.0)
    :clip_outliers => (1, 0.0, 0.0)
    :fixed(range) => (2, range.low, range.high)
  }

  signature()
    + [u8(head.format.bits), kind]
    + le64(u64(head.format.block_size))
    + le64(u64(head.size))
    + le64(u64(head.clipped))
    + le64(low.bits())
    + le64(high.bits())
}

pub spec fn of_header(head: Header) -> [u8] { fields(head) + le32(crc32_of(0, fields(head))) }

pub spec fn of_block(block: Block) -> [u8] {
  opaque

  claim result.size == 16

  le16(block.multiplier)
    + le16(u16.wrap(block.exponent))
    + le16(block.zero_point)
    + le16(block.top_code)
    + le64(block.error_bound.bits())
}

pub spec fn of_blocks(blocks: [Block]) -> [u8] {
  claim result.size == 16 * blocks.size
  claim every i, block in blocks { result[16 * i..16 * i + 16] == of_block(block) }

  last = blocks.last() else return []
  of_blocks(blocks[..blocks.size - 1]) + of_block(last)
}

// The body is the blocks, and then the packed codes.
pub spec fn of_vector(head: Header, body: [u8]) -> [u8] {
  of_header(head) + body + le32(crc32_of(0, fields(head) + body))
}

// The bytes are the beginning of a header, or have a whole one that calls for more of them.
pub spec fn ends_too_soon(bytes: [u8]) -> Bool {
  (bytes.size < 52 and may_begin(bytes)) or any head: Header {
    bytes.starts_with(of_header(head)) and bytes.size < head.saved_size()
  }
}
