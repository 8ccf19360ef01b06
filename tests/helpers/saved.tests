// Checks that vectors come back from their bytes as they were.
import quantized { LoadError, Loaded, Vector }

// Compares all that a caller can see. The saved bytes tell -0.0 from 0.0.
pub fn expect_same(loaded: Vector, original: Vector) {
  expect loaded.format == original.format and loaded.blocks == original.blocks
  expect loaded.size() == original.size() and loaded.clipped == original.clipped
  for i in 0..loaded.size() { expect loaded.code(i) == original.code(i) }
  expect loaded.byte_size() == original.byte_size() and loaded.save() == original.save()
}

pub fn end_to_end(vectors: [Vector]) -> List<u8> { vectors.flat_map(vector => vector.save()) }

pub fn expect_loaded(loaded: Loaded, vectors: [Vector], stopped: LoadError?) {
  expect loaded.vectors.size == vectors.size and loaded.stopped == stopped
  for i, vector in vectors { expect_same(loaded.vectors[i], vector) }
  expect loaded.bytes_used == end_to_end(vectors).size
}
