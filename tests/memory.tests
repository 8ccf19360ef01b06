// A test can't see what a vector keeps, so these limit all that's allocated to make one.
import quantized { Format, Vector, load, quantize }
import sim

// Until they're packed, the codes take two bytes each.
const unpacked_code_bytes = 2

// An operation has room to work on one block, and keeps none of it.
const working_bytes_per_entry = 40
const other_working_bytes = 256

fn expect_no_spare_room<E>(make: fn() -> Vector fails E) fails E {
  vector = make()
  working = working_bytes_per_entry * vector.format.block_size + other_working_bytes
  limit = vector.byte_size() + unpacked_code_bytes * vector.size() + working
  expect sim.bytes_allocated(() => { _ = make() }) <= limit
}

test "a vector of 33 blocks doesn't keep room for 64" {
  floats = List.filled(33 * 32, 1.0)
  expect_no_spare_room(() => quantize(floats, Format { bits: 4, block_size: 32 }))
}

type Length = Int where 0 <= it <= 1200
type SmallBlockSize = Int where 1 <= it <= 16

test "every result takes the memory that it reports" (
  size: Length,
  bits: quantized.Bits,
  block_size: SmallBlockSize,
) {
  floats = List.filled_by(size, i => F64(i).sin())
  format = Format { bits, block_size }
  a = quantize(floats, format)
  expect_no_spare_room(() => quantize(floats, format))
  expect_no_spare_room(() => a.rescale(format))
  expect_no_spare_room(() => a.add(a))
  expect_no_spare_room(() => a.multiply(a))
  expect_no_spare_room(() => a.times(-0.3))

  // Loading needs no room to work in. A list never takes less than 16 bytes, or four blocks.
  bytes = a.save()
  expect sim.bytes_allocated(() => { _ = load(bytes) }) <= a.byte_size() + 64
}
