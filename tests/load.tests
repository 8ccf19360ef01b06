import quantized { Format, LoadError, Range, Vector, load, quantize }
import random
import ./helpers/layout { Fields }
import ./helpers/samples { any_vector, empty_vector, gauge, gauge_readings, two_bit_signs }
import ./helpers/saved { expect_same }

test "a vector loads as it was saved" (seed: u32, size: u8) {
  var rng = random.new(seed)
  vector = any_vector(edit rng, size % 64)
  expect_same(load(vector.save()), vector)
}

test "any format loads as it was saved" (floats: List<F64>, format: Format) {
  vector = quantize(floats.filter(float => float.is_finite()), format)
  expect_same(load(vector.save()), vector)
}

test "the widest and narrowest ranges load as they were saved" {
  peak = each(F64.max_value(), 1.0.ldexp(1022), 1.0, 1.0.ldexp(-1060), F64.from_bits(1))
  (low, high) = each((-peak, peak), (-0.0, peak), (-peak, -0.0))
  scaling: quantized.Scaling = each(:fit, :clip_outliers, :fixed(Range { low, high }))
  vector = quantize([low, 0.0, high], Format { bits: each(2..=16), block_size: 3, scaling })
  expect_same(load(vector.save()), vector)
}

test "a loaded vector keeps its bounds and its count, and works as the original does" {
  loaded = load(gauge_readings().save())
  expect loaded.to_floats() == [10.0, 0.0, 255.0, 0.0, 20.0] and loaded.clipped == 2
  expect loaded.blocks.map(block => block.error_bound) == [45.0, 0.5]

  other = quantize([1.0, 2.0, 3.0, 4.0, 5.0], gauge)
  expect loaded.add(other).to_floats() == [11.0, 2.0, 255.0, 4.0, 25.0]
    and loaded.add(other).clipped == 1
  expect loaded.dot(other).value == 875.0
}

test "an empty vector, unused codes and an infinite bound load as they were saved" {
  expect_same(load(empty_vector().save()), empty_vector())

  signs = load(two_bit_signs().save())
  expect_same(signs, two_bit_signs())
  expect [signs.code(0), signs.code(1), signs.code(2)] == [2, 0, 2] and signs.clipped == 1
  expect signs.blocks.all(block => block.zero_point == 1 and block.top_code == 2)

  huge = quantize([1e308, -1e308, 0.0], Format { bits: 16, block_size: Int.max_value() })
  square = load(huge.multiply(huge).save())
  expect_same(square, huge.multiply(huge))
  expect square.clipped == 2 and square.error_bound() == F64.infinity()
}

test "every shorter beginning is cut short, and anything more is left over" {
  bytes = each(gauge_readings(), two_bit_signs(), empty_vector()).save()
  for size in 0..bytes.size { expect load(bytes[..size]) fails :cut_short }
  expect load(bytes + [0]) fails :left_over
  expect load(bytes + bytes) fails :left_over
}

test "a changed byte is damage, unless it's the version" {
  var bytes = each(gauge_readings(), two_bit_signs(), empty_vector()).save()
  for at in 0..bytes.size {
    reason: LoadError = if at == 5 { :unknown_version } else { :damaged }
    for change in 1..=255 {
      bytes[at] ^= u8(change)
      expect load(bytes) fails reason
      bytes[at] ^= u8(change)
    }
  }
}

test "another version is unknown, however short it is" {
  bytes = Fields { ..Fields.of(gauge_readings()), version: each(0, 2) }.write()
  for size in 6..=bytes.size { expect load(bytes[..size]) fails :unknown_version }
}

expect load("hello, world") fails :damaged
expect load("QUAX") fails :damaged

expect LoadError.all.map(reason => "{reason}") == [
  "the saved vector is cut short",
  "more bytes follow the saved vector",
  "the saved vector's layout has an unknown version",
  "the saved vector is damaged",
]
