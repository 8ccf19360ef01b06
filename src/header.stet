// The first bytes of a saved vector. README.md gives the layout, which later releases have to load.
//
// The header has a checksum of its own, so that a damaged size is never taken for missing bytes.
import crc
import ./format { Format, Scaling }

// The word "QUANT", and then the layout's version.
const signature: [u8; 6] = ['Q', 'U', 'A', 'N', 'T', 1]

const fields_size = 48
pub const checksum_size = 4
pub const header_size = fields_size + checksum_size
pub const bytes_per_block = 16

pub data Header { format: Format, size: Size, clipped: Size }

pub fn Header.block_count(self) -> Size { @size.ceil_div(@format.block_size) }

// Where the codes start and end, counting from the start of the header.
pub fn Header.codes_start(self) -> Int { header_size + @block_count() * bytes_per_block }

pub fn Header.codes_end(self) -> Int { @codes_start() + (@size * @format.bits).ceil_div(8) }

pub fn Header.saved_size(self) -> Int { @codes_end() + checksum_size }

// Starts the bytes of a vector, with room for the rest of them.
pub fn Header.write(self) -> List<u8> {
  claim result.size == header_size

  (kind, low, high) = scaling_fields(@format.scaling)
  var bytes = List<u8>()
  bytes.reserve_exact(@saved_size())
  bytes.extend(signature)
  bytes.push(u8(@format.bits))
  bytes.push(kind)
  bytes.put_le64(u64(@format.block_size))
  bytes.put_le64(u64(@size))
  bytes.put_le64(u64(@clipped))
  bytes.put_le64(low)
  bytes.put_le64(high)
  bytes.put_le32(crc.crc32(0, bytes))
  bytes
}

fn scaling_fields(scaling: Scaling) -> (u8, u64, u64) {
  match scaling {
    :fit => (0, 0, 0)
    :clip_outliers => (1, 0, 0)
    :fixed(range) => (2, range.low.bits(), range.high.bits())
  }
}

// The checksum that ends a vector. It goes on from the header's, so a body is only right under its
// own header. A CRC that took in the header's checksum too would be the same for every header.
pub fn last_checksum(bytes: [u8]) -> u32 {
  require bytes.size >= header_size

  crc.crc32(bytes.load_le32(fields_size), bytes[header_size..])
}
