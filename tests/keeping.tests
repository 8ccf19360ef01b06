// A sum, a product or a rescaling keeps an operand's scale in a block whose ends haven't moved.
import quantized { Format, Vector, quantize }
import ./samples { codes_of, gauge }

const bytes = Format { bits: 8, block_size: 4 }
const peak = 0.9961237907409668

// Its top code is unused, so a range that was fitted to its stored values would be narrower.
fn signal(format: Format = bytes) -> Vector { quantize([-1.0, 1.0, 0.5], format) }

fn expect_signal(vector: Vector) {
  expect vector.to_floats() == [-peak, peak, 0.501983642578125]
  expect codes_of(vector) == [0, 254, 191] and vector.clipped == 0
  expect vector.blocks[0].scale() == 0.007843494415283203 and vector.blocks[0].zero_point == 127
}

type NoChange = add_zeros | add_to_zeros | multiply_by_ones | multiply_ones | rescale

fn NoChange.apply(self, vector: Vector, zeros_format: Format) -> Vector {
  zeros = quantize(List.filled(vector.size(), 0.0), zeros_format)
  ones = quantize(List.filled(vector.size(), 1.0), gauge)
  match self {
    :add_zeros => vector.add(zeros)
    :add_to_zeros => zeros.add(vector, vector.format)
    :multiply_by_ones => vector.multiply(ones)
    :multiply_ones => ones.multiply(vector, vector.format)
    :rescale => vector.rescale(vector.format)
  }
}

test "adding zeros, multiplying by ones or rescaling doesn't shrink a signal" {
  format = Format { ..bytes, scaling: each(:fit, :clip_outliers) }
  step = each(NoChange.all)
  var vector = signal(format)
  for _ in 0..100 { vector = step.apply(vector, format) }
  expect_signal(vector)
  expect 0.003876209259033203 <= vector.error_bound() < 0.003877
}

test "adding to one entry leaves the others alone" {
  (up, down) = (quantize([0.0, 0.0, 0.25], bytes), quantize([0.0, 0.0, -0.25], bytes))
  expect signal().add(up).to_floats() == [-peak, peak, 0.7529754638671875]
  expect codes_of(signal().add(up)) == [0, 254, 223]

  var vector = signal()
  for _ in 0..50 { vector = vector.add(up).add(down) }
  expect_signal(vector)
}

test "rescaling keeps a block of 2 bits, with either scaling" {
  vector = quantize([-1.0, 0.0, 1.0], Format { bits: 2, block_size: 4 })
  expect vector.to_floats() == [-0.66668701171875, 0.0, 0.66668701171875]

  rescaled = vector.rescale(Format { ..vector.format, scaling: each(:fit, :clip_outliers) })
  expect rescaled.to_floats() == vector.to_floats() and rescaled.clipped == 0
}

test "a block with new ends or another width is fitted again" {
  expect signal().add(signal()).to_floats()
    == [-1.9844961166381836, 1.9844961166381836, 1.00006103515625]
  expect signal().rescale(Format { ..bytes, bits: 4 }).to_floats()
    == [-0.9297409057617188, 0.9297409057617188, 0.531280517578125]
}
