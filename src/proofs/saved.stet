// Why reading a saved vector part by part agrees with the layout.
part of quantized

import crc { crc32_of }

// Each part of the vector is where its header says.
spec fn Vector.is_at(self, bytes: [u8]) -> Bool {
  head = @header()
  bytes.starts_with(layout.of_header(head))
    and head.saved_size() <= bytes.size
    and bytes[header_size..head.codes_start()] == layout.of_blocks(@blocks)
    and bytes[head.codes_start()..head.codes_end()] == @codes.used_bytes()
    and bytes.load_le32(head.codes_end())
      == crc32_of(0, layout.fields(head) + bytes[header_size..head.codes_end()])
}

proof fn parts_are_in_place(vector: Vector, bytes: [u8]) {
  spec head = vector.header()

  claim vector.saved().size == head.saved_size()
  claim bytes.starts_with(vector.saved()) == vector.is_at(bytes)

  blocks = layout.of_blocks(vector.blocks)
  codes = vector.codes.used_bytes()
  prove head.block_count() == vector.blocks.size
  prove head.codes_start() == header_size + blocks.size
  prove head.codes_end() == header_size + blocks.size + codes.size
  if head.saved_size() <= bytes.size {
    prove (bytes[header_size..head.codes_end()] == blocks + codes)
      == (bytes[header_size..head.codes_start()] == blocks
        and bytes[head.codes_start()..head.codes_end()] == codes)
    frame_is_in_place(head, blocks + codes, bytes)
  }
}

proof fn frame_is_in_place(head: Header, body: [u8], bytes: [u8]) {
  spec end = header_size + body.size

  require end + checksum_size <= bytes.size

  claim bytes.starts_with(layout.of_vector(head, body))
    == (bytes.starts_with(layout.of_header(head))
      and bytes[header_size..end] == body
      and bytes.load_le32(end) == crc32_of(0, layout.fields(head) + body))
}
