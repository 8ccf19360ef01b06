// Why reading a saved vector part by part agrees with the layout.
part of quantized

import crc { crc32_of }

// Each part of the vector is where its header says.
spec fn Vector.is_at(self, bytes: [u8]) -> Bool {
  head = @header()
  bytes.starts_with(layout.of_header(head))
    and head.saved_size() <= bytes.size
    and bytes[header_size..head.codes_start()] == layout.of_blocks(@blocks)
    and bytes[head.codes_start()..head.codes_end()] == @codes.used_bytes()
    and bytes.load_le32(head.codes_end())
      == crc32_of(0, layout.fields(head) + bytes[header_size..head.codes_end()])
}

proof fn parts_are_in_place(vector: Vector, bytes: [u8]) {
  spec head = vector.header()

  claim vector.saved().size == head.saved_size()
  claim bytes.starts_with(vector.saved()) == vector.is_at(bytes)

  blocks = layout.of_blocks(vector.blocks)
  codes = vector.codes.used_bytes()
  prove head.block_count() == vector.blocks.size
  if head.saved_size() <= bytes.size { frame_is_in_place(head, blocks + codes, bytes) }
}

proof fn frame_is_in_place(head: Header, body: [u8], bytes: [u8]) {
  spec end = header_size + body.size

  require end + checksum_size <= bytes.size

  claim bytes.starts_with(layout.of_vector(head, body))
    == (bytes.starts_with(layout.of_header(head))
      and bytes[header_size..end] == body
      and bytes.load_le32(end) == crc32_of(0, layout.fields(head) + body))
}

// With one byte changed, a saved vector neither starts with a vector nor is the beginning of one.
pub proof fn Vector.shows_change(self, bytes: [u8], at: Size, byte: u8) {
  require at < @saved().size, byte != @saved()[at], bytes == @saved().with_item_at(at, byte)
  claim not layout.ends_too_soon(bytes)
  claim every other: Vector { not bytes.starts_with(other.saved()) }

  head = @header()
  parts_are_in_place(self, bytes)
  if at < header_size {
    prove every other: Header { not bytes.starts_with(layout.of_header(other)) } by {
      header_shows_change(head, other, bytes, at, byte)
    }
  } else {
    prove bytes.starts_with(layout.of_header(head))
    prove every other: Header {
      if bytes.starts_with(layout.of_header(other)) { identical(other, head) }
    } by {
      header_is_unique(head, other, bytes)
    }

    body_shows_change(head, layout.of_blocks(@blocks) + @codes.used_bytes(), bytes, at, byte)
  }

  prove every other: Vector { not bytes.starts_with(other.saved()) } by {
    parts_are_in_place(other, bytes)
  }
}

proof fn header_is_unique(a: Header, b: Header, bytes: [u8]) {
  require bytes.starts_with(layout.of_header(a)), bytes.starts_with(layout.of_header(b))
  claim identical(a, b)
}

proof fn header_shows_change(head: Header, other: Header, bytes: [u8], at: Size, byte: u8) {
  require at < header_size, byte != layout.of_header(head)[at]
  require bytes.starts_with(layout.of_header(head).with_item_at(at, byte))
  claim not bytes.starts_with(layout.of_header(other))

  if not bytes.starts_with(layout.of_header(other)) { return }
  if at < 48 {
    // The fields changed, so they no longer have the checksum that follows them.
    crc.crc32_shows_change(0, layout.fields(head), at, byte)
    prove layout.fields(other) == layout.fields(head).with_item_at(at, byte)
  } else {
    prove layout.fields(other) == layout.fields(head)
  }
}

proof fn body_shows_change(head: Header, body: [u8], bytes: [u8], at: Size, byte: u8) {
  spec saved = layout.of_vector(head, body)
  spec end = header_size + body.size

  require header_size <= at < saved.size, byte != saved[at], bytes == saved.with_item_at(at, byte)

  claim bytes.load_le32(end) != crc32_of(0, layout.fields(head) + bytes[header_size..end])

  covered = layout.fields(head) + body
  if at < end {
    crc.crc32_shows_change(0, covered, at - checksum_size, byte)
    prove layout.fields(head) + bytes[header_size..end]
      == covered.with_item_at(at - checksum_size, byte)
  } else {
    prove bytes[header_size..end] == body
  }
}

pub proof fn next_one_follows(bytes: [u8], vectors: [Vector], count: Size) {
  spec start = end_to_end(vectors[..count]).size

  require bytes.starts_with(end_to_end(vectors)), count < vectors.size

  claim start < bytes.size and bytes[start..].starts_with(vectors[count].saved())

  prove end_to_end(vectors)
    == end_to_end(vectors[..count]) + vectors[count].saved() + end_to_end(vectors[count + 1..])
}
