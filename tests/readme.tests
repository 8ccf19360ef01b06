// Runs the code that README.md tells its readers to copy.
import quantized { Format, Vector, load_all, quantize }
import random
import ./helpers/exact { exactly, multiples, sums }
import ./helpers/rules { expect_bounded, max_range_end }
import ./helpers/samples {
  any_vector, eight_bits, empty_vector, gauge, gauge_readings, two_bit_signs,
}
import ./helpers/saved { end_to_end, expect_loaded }

const readme: [u8] = embed "../README.md"
const this_file: [u8] = embed "readme.tests"

test "the code that's tested here is the README's" {
  (_, section) = readme.cut_bytes(each("## Saving and loading", "## Gains and subtraction"))
  (_, from_code) = (section else panic("the README has that heading")).cut_bytes("```stet\n")
  (code, _) = (from_code else panic("the section has code")).cut_bytes("\n```")
  expect this_file.contains(code.replace("\n", "\n  "))
}

// Returns the pieces that it set aside.
fn reopen(edit bytes: List<u8>) -> List<List<u8>> {
  var set_aside = List<List<u8>>()
  log = load_all(bytes)
  match log.stopped {
    none => {}
    some(:cut_short) => set_aside.push(bytes.split_off(log.bytes_used))  // It may hide vectors.
    some(reason) => fail reason  // Sound vectors may follow, so nothing is thrown away.
  }

  set_aside
}

test "the README's way to reopen a log" {
  var bytes = gauge_readings().save() + two_bit_signs().save()[..60]
  _ = reopen(edit bytes)
  bytes.extend(empty_vector().save())
  expect_loaded(load_all(bytes), [gauge_readings(), empty_vector()], none)
}

test "the vectors that a torn write hides are set aside" {
  small = quantize([1.0, 2.0, 3.0], eight_bits)
  large = quantize(List.filled_by(1000, i => F64(i)), Format { bits: 8, block_size: 64 })
  expect small.save().size == 75 and large.save().size == 1312

  var bytes = small.save() + large.save()[..100] + end_to_end([small, small, small])
  expect_loaded(load_all(bytes), [small], :cut_short)

  set_aside = reopen(edit bytes)
  expect bytes == small.save() and set_aside.map(piece => piece.size) == [325]
  expect_loaded(load_all(set_aside[0].last_items(225)), [small, small, small], none)
}

test "reopening a log loses no byte, whichever writes were torn" (seed: u32, torn: [Bool; 5]) {
  var rng = random.new(seed)
  var written = List<u8>()
  for is_torn in torn {
    saved = any_vector(edit rng, rng.below(if is_torn { 300 } else { 5 })).save()
    written.extend(saved.first_items(if is_torn { rng.below(150) } else { saved.size }))
  }

  var bytes = copy written
  set_aside = reopen(edit bytes) catch reason {
    expect reason is :damaged | :unknown_version and bytes == written
    return
  }

  expect bytes + set_aside.flat_map(piece => piece) == written
  expect load_all(bytes).stopped is none
}

fn subtract(a: Vector, b: Vector) -> Vector {
  fitted = b.rescale(Format { ..b.format, bits: 16, scaling: :fit })
  difference = a.add(fitted.times(-1.0), fitted.format)
  difference
}

test "the README's way to subtract a vector that has a fixed range" {
  a = quantize([255.0, 20.0, 0.0], eight_bits)
  difference = subtract(a, quantize([55.0, 75.0, 0.0], gauge))
  expect_bounded(difference, exactly([200.0, -55.0, 0.0]))
  expect difference.error_bound() < 0.02
}

test "a difference may be negative when neither vector's range is" {
  difference = subtract(quantize([10.0, 200.0, 50.0], gauge), quantize([20.0, 100.0, 50.0], gauge))
  for i, wanted in [-10.0, 100.0, 0.0] { expect (difference.to_floats()[i] - wanted).abs() <= 0.01 }
  expect difference.clipped == 0
}

test "a difference is right whatever scaling either vector has" (seed: u32, size: u8) {
  var rng = random.new(seed)
  a = any_vector(edit rng, size % 64)
  b = any_vector(edit rng, a.size())
  wanted = sums(exactly(a.to_floats()), multiples(exactly(b.to_floats()), -1.0))
  difference = subtract(a, b)
  expect_bounded(difference, wanted)

  // A bound covers clipping too. So unless a difference may be too large for any range, it also has
  // to be within a few steps of 16 bits.
  peak = (a.to_floats() + b.to_floats()).map(float => float.abs()).max() else 0.0
  if peak > max_range_end / 4.0 { return }
  expect difference.clipped == 0
  for i, float in difference.to_floats() {
    expect wanted[i].is_within(peak.ldexp(-14) + 1.0.ldexp(-1059), float)
  }
}
