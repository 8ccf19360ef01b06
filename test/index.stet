// Saves a large similarity index, and loads it back.
import quantized { Format, load_all, quantize }
import random

const count = 100_000
const entries = 384
const format = Format { bits: 4, block_size: 32 }

fn main() {
  var rng = random.new(1)
  query = quantize(List.filled_by(entries, _ => rng.normal()), format)
  index =
    List.filled_by(count, _ => quantize(List.filled_by(entries, _ => rng.float() - 0.5), format))
  if index.any(vector => vector.byte_size() != 392) { panic("a vector doesn't report 392 bytes") }

  bytes = index.flat_map(vector => vector.save())
  if bytes.size > 44_800_000 { panic("the index takes {bytes.size} bytes") }

  loaded = load_all(bytes)
  if loaded.vectors.size != count or loaded.bytes_used != bytes.size or loaded.stopped is not none {
    panic("only {loaded.vectors.size} vectors were loaded, from {loaded.bytes_used} bytes")
  }

  for i, vector in loaded.vectors {
    (before, after) = (index[i].dot(query), vector.dot(query))
    if after.value.bits() != before.value.bits()
        or after.error_bound.bits() != before.error_bound.bits() {
      panic("vector {i} has another dot product once it's loaded")
    }
  }
}
