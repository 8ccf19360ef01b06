// The first bytes of a saved vector. README.md gives the layout, which later releases have to load.
//
// The header has a checksum of its own, so that a damaged size is never taken for missing bytes.
import crc
import ./block { bytes_per_block }
import ./format { BlockSize, Format, Range, Scaling }
import ./layout
import ./packed { Bits }

pub type LoadError = cut_short | left_over | unknown_version | damaged

pub LoadError is Shown {
  fn text(self) -> Text {
    match self {
      :cut_short => "the saved vector is cut short"
      :left_over => "more bytes follow the saved vector"
      :unknown_version => "the saved vector's layout has an unknown version"
      :damaged => "the saved vector is damaged"
    }
  }
}

// The word "QUANT", and then the layout's version.
const signature: [u8; 6] = ['Q', 'U', 'A', 'N', 'T', 1]
const version_at = 5

const fields_size = 48
pub const checksum_size = 4
pub const header_size = fields_size + checksum_size

pub data Header { format: Format, size: Size, clipped: Size } where clipped <= size

pub fn Header.block_count(self) -> Size { @size.ceil_div(@format.block_size) }

// Where the codes start and end, counting from the start of the header.
pub fn Header.codes_start(self) -> Int { header_size + @block_count() * bytes_per_block }

pub fn Header.codes_end(self) -> Int { @codes_start() + (@size * @format.bits).ceil_div(8) }

pub fn Header.saved_size(self) -> Int { @codes_end() + checksum_size }

// Starts the bytes of a vector, with room for the rest of them.
pub fn Header.write(self) -> List<u8> {
  // A caller's release needs the size in a claim of its own.
  claim result.size == header_size
  claim result == layout.of_header(self)

  (kind, low, high) = scaling_fields(@format.scaling)
  var bytes = List<u8>()
  bytes.reserve_exact(@saved_size())
  bytes.extend(signature)
  bytes.extend([u8(@format.bits), kind])
  bytes.put_le64(u64(@format.block_size))
  bytes.put_le64(u64(@size))
  bytes.put_le64(u64(@clipped))
  bytes.put_le64(low)
  bytes.put_le64(high)
  prove bytes == layout.fields(self)
  bytes.put_le32(crc.crc32(0, bytes))
  bytes
}

// Reads the header at the start of `bytes`.
pub fn Header.read(bytes: [u8]) -> Header fails LoadError {
  claim if succeeds {
    bytes.size >= header_size and bytes.starts_with(layout.of_header(result))
  }

  claim every head: Header {
    if bytes.starts_with(layout.of_header(head)) { succeeds and identical(result, head) }
  }

  claim (fails :cut_short) == (bytes.size < header_size and layout.may_begin(bytes))
  claim never (fails :left_over)

  // This comes first, since other bytes mustn't be called cut short, however few they are.
  for i, byte in bytes.first_items(signature.size) {
    if byte != signature[i] {
      fail if i == version_at { :unknown_version } else { :damaged }
    }
  }

  if bytes.size < header_size { fail :cut_short }
  if bytes.load_le32(fields_size) != crc.crc32(0, bytes[..fields_size]) { fail :damaged }
  read_fields(bytes[..fields_size]) else fail :damaged
}

fn read_fields(bytes: [u8]) -> Header? {
  require bytes.size == fields_size
  proved require bytes[..6] == layout.signature()
  claim if result is some(head) { layout.fields(head) == bytes }
  claim every head: Header {
    if layout.fields(head) == bytes { identical(result, some(head)) }
  }

  format = Format {
    bits: try Bits.of(Int(bytes[6])),
    block_size: try BlockSize.of(try bytes.le_i64(8)),
    scaling: try scaling_from(bytes[7], bytes.load_le64(32), bytes.load_le64(40)),
  }

  size = try Size.of(try bytes.le_i64(16))
  clipped = try Size.of(try bytes.le_i64(24))
  if clipped <= size { Header { format, size, clipped } } else { none }
}

fn scaling_from(kind: u8, low_bits: u64, high_bits: u64) -> Scaling? {
  (low, high) = (F64.from_bits(low_bits), F64.from_bits(high_bits))
  match (kind, low_bits, high_bits) {
    (0, 0, 0) => :fit
    (1, 0, 0) => :clip_outliers
    (2, _, _) if low.is_finite() and high.is_finite() and low < high => :fixed(Range { low, high })
    else => none
  }
}

fn scaling_fields(scaling: Scaling) -> (u8, u64, u64) {
  match scaling {
    :fit => (0, 0, 0)
    :clip_outliers => (1, 0, 0)
    :fixed(range) => (2, range.low.bits(), range.high.bits())
  }
}

// The checksum that ends a vector. It goes on from the header's, so a body is only right under its
// own header. A CRC that took in the header's checksum too would be the same for every header.
pub fn last_checksum(bytes: [u8]) -> u32 {
  require bytes.size >= header_size
  claim every head: Header {
    if bytes.starts_with(layout.of_header(head)) {
      result == crc.crc32_of(0, layout.fields(head) + bytes[header_size..])
    }
  }

  crc.crc32(bytes.load_le32(fields_size), bytes[header_size..])
}
