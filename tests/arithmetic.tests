import quantized { Format, Range, quantize }
import random
import ./rules { exactly, expect_bounded, expect_stored }
import ./samples { any_floats, any_format }

const bytes = Format { bits: 8, block_size: 4 }

// Its values are the integers from -128 to 127.
const signed_bytes = Format { ..bytes, scaling: :fixed(Range { low: -128.0, high: 127.0 }) }

test "rescaling keeps the rules" (seed: u32, size: u8) {
  var rng = random.new(seed)
  floats = any_floats(edit rng, size % 64)
  vector = quantize(floats, any_format(edit rng))
  rescaled = vector.rescale(any_format(edit rng))
  expect_stored(rescaled, exactly(vector.to_floats()))
  expect_bounded(rescaled, exactly(floats))
}

test "an earlier clip stays in the error bound, but isn't counted again" {
  first = quantize([200.0, 5.0], signed_bytes)
  second = first.rescale(signed_bytes)
  expect first.clipped == 1 and second.clipped == 0
  expect second.to_floats() == [127.0, 5.0] and second.error_bound() == 73.0
}
