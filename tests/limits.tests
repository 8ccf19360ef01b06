// The limits that README.md warns of, and what it says to do about each.
import quantized { Format, Range, Vector, load, quantize }
import ./helpers/layout { BlockFields, Fields }
import ./helpers/samples { codes_of, eight_bits, gauge, signed_gauge }

fn running_total(bits: Int) -> Vector {
  var total = quantize([1000.0, 0.0], Format { bits, block_size: 64 })
  addend = quantize([0.0, 1.0], Format { bits: 8, block_size: 64 })
  for _ in 0..1000 { total = total.add(addend) }
  total
}

test "a running total in few bits loses every small addition" {
  total = running_total(8)
  expect total.to_floats() == [1000.015869140625, 0.0] and total.clipped == 0
  expect 1000.0 < total.error_bound() < 1000.2
}

test "a running total in 16 bits keeps them" {
  total = running_total(16)
  for i, wanted in [1000.01, 1007.05] { expect (total.to_floats()[i] - wanted).abs() <= 0.01 }
  expect 7.04 < total.error_bound() < 7.1
}

const two_bit_integers: quantized.Scaling = :fixed(Range { low: -2.0, high: 1.0 })

fn alternating_signs(scaling: quantized.Scaling) -> Vector {
  floats = List.filled_by(256, i => if i % 2 == 0 { 1.0 } else { -1.0 })
  quantize(floats, Format { bits: 2, block_size: 64, scaling })
}

test "fitted symmetric data comes back shrunk" {
  signs = alternating_signs(:fit)
  dot = signs.dot(signs)
  expect (dot.value - 113.785).abs() <= 0.001 and 142.2 < dot.error_bound < 142.3
}

test "a fixed range with a code for each whole number holds those exactly" {
  small = quantize([-1.0, 0.0, 1.0], Format { bits: 2, block_size: 4, scaling: two_bit_integers })
  expect small.to_floats() == [-1.0, 0.0, 1.0] and small.error_bound() == 0.0
  expect codes_of(small) == [1, 2, 3]

  signs = alternating_signs(two_bit_integers)
  expect signs.dot(signs).value == 256.0

  integers = List.filled_by(256, i => F64(i - 128))
  wide = quantize(integers, signed_gauge)
  expect wide.to_floats() == integers and wide.error_bound() == 0.0
}

test "a gain that's very near 1 does nothing, however often it's applied" {
  var vector = quantize([0.0, 100.0, 255.0], eight_bits)
  for _ in 0..1000 { vector = vector.times(1.00001) }
  expect vector.to_floats() == [0.0, 100.0, 255.0] and vector.blocks[0].scale() == 1.0
  expect vector.clipped == 0 and 2.56 < vector.error_bound() < 2.57
}

test "such gains take effect when their product is applied once" {
  gain = 1.00001.powi(1000)
  vector = quantize([0.0, 100.0, 255.0], eight_bits).times(gain)
  expect (vector.to_floats()[2] - 255.0 * gain).abs() < 0.01 and vector.error_bound() < 0.01
}

test "the opposite of a fixed range is clipped, and adding it changes only the bound" {
  opposite = quantize([20.0, 100.0, 50.0], gauge).times(-1.0)
  expect opposite.to_floats() == [0.0, 0.0, 0.0]
  expect opposite.clipped == 3 and opposite.error_bound() == 100.0

  sum = quantize([10.0, 200.0, 50.0], gauge).add(opposite)
  expect sum.to_floats() == [10.0, 200.0, 50.0]
  expect sum.clipped == 0 and sum.error_bound() == 100.0
}

// Loads a fitted block whose scale is 2^scale_exponent, and whose zero point and bound are 0.
fn loaded_block(scale_exponent: i16, codes: List<u16>) -> Vector {
  block = BlockFields {
    multiplier: 1 << 15,
    exponent: scale_exponent - 15,
    zero_point: 0,
    top_code: 255,
    error_bound: 0.0,
  }

  fields = Fields {
    bits: 8,
    block_size: 4,
    size: u64(codes.size),
    clipped: 0,
    blocks: [block],
    codes,
  }

  load(fields.write())
}

test "exact ones change nothing on the right, but may impose their scale from the left" {
  (ones, a) = (loaded_block(0, [1, 1, 1]), loaded_block(-7, [0, 96, 128]))
  expect a.to_floats() == [0.0, 0.75, 1.0]
  expect a.multiply(ones).to_floats() == a.to_floats() and a.multiply(ones).error_bound() == 0.0

  product = ones.multiply(a)
  expect product.to_floats() == [0.0, 1.0, 1.0] and product.blocks[0].scale() == 1.0
  expect product.clipped == 0 and product.error_bound() == 0.25
}
