// A test can't see what a vector keeps, so these limit all that's allocated to make one.
import quantized { Format, quantize }
import sim

// Until they're packed, the codes take two bytes each.
const unpacked_code_bytes = 2

// An operation has room to work on one block, and keeps none of it.
const working_bytes_per_entry = 8
const other_working_bytes = 64

test "a vector of 33 blocks doesn't keep room for 64" {
  format = Format { bits: 4, block_size: 32 }
  floats = List.filled(33 * 32, 1.0)
  allocated = sim.bytes_allocated(() => { _ = quantize(floats, format) })
  working = unpacked_code_bytes * floats.size + working_bytes_per_entry * 32 + other_working_bytes
  expect allocated <= quantize(floats, format).byte_size() + working
}
