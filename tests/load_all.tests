import quantized { load_all }
import random
import ./helpers/samples { any_vector, empty_vector, gauge_readings, two_bit_signs }
import ./helpers/saved { end_to_end, expect_loaded }

test "no bytes give no vectors and no reason" { expect_loaded(load_all([]), [], none) }

test "a log loads up to its first vector that's cut short or changed" {
  vectors = [gauge_readings(), empty_vector(), two_bit_signs()]
  var bytes = end_to_end(vectors)
  expect_loaded(load_all(bytes), vectors, none)
  expect_loaded(load_all(bytes[..bytes.size - 1]), vectors[..2], :cut_short)
  expect_loaded(load_all(bytes + [0]), vectors, :damaged)

  at = each(0..empty_vector().save().size)
  bytes[gauge_readings().save().size + at] ^= each(1, 0x80)
  expect_loaded(load_all(bytes), vectors[..1], if at == 5 { :unknown_version } else { :damaged })
}

test "a log that's cut at any byte gives the vectors that are whole" (seed: u32) {
  var rng = random.new(seed)
  vectors = List.filled_by(3, _ => any_vector(edit rng, rng.below(6)))
  bytes = end_to_end(vectors)
  var start = 0
  for whole, vector in vectors {
    end = start + vector.save().size
    expect_loaded(load_all(bytes[..start]), vectors[..whole], none)
    for cut in start + 1..end {
      loaded = load_all(bytes[..cut])
      expect loaded.vectors.size == whole and loaded.bytes_used == start
      expect loaded.stopped == :cut_short
    }

    expect_loaded(load_all(bytes[..end - 1]), vectors[..whole], :cut_short)
    start = end
  }

  expect_loaded(load_all(bytes), vectors, none)
}
