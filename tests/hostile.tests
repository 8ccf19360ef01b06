// Bytes from a faulty or hostile writer, whose checksums are right.
import quantized { load }
import random { Rng }
import sim
import ./helpers/layout { BlockFields, Fields, with_checksums }
import ./helpers/rules { expect_usable }
import ./helpers/samples { any_vector, empty_vector, gauge_readings, two_bit_signs }

fn expect_damaged(fields: Fields) {
  expect load(fields.write()) fails :damaged

  // Only a sound vector can have bytes left over.
  expect load(fields.write() + [0]) fails :damaged
}

fn Fields.with_second(self, block: BlockFields) -> Fields {
  Fields { ..self, blocks: [@blocks[0], block] }
}

test "a vector with one thing wrong is damaged" {
  signs = Fields.of(two_bit_signs())
  block = signs.blocks[1]
  expect load(signs.with_second(block).write()).to_floats() == two_bit_signs().to_floats()
  expect_damaged(
    each(
      Fields { ..signs, codes: [2, 0, 3] },
      signs.with_second(BlockFields { ..block, zero_point: each(0, 3) }),
      signs.with_second(BlockFields { ..block, top_code: each(1, 3) }),
      signs.with_second(BlockFields { ..block, exponent: block.exponent + 1 }),
      signs.with_second(BlockFields { ..block, multiplier: block.multiplier + 1 }),
      signs.with_second(BlockFields { ..block, error_bound: each(F64.nan(), -1.0, -0.0) }),
      Fields { ..signs, clipped: 4 },
      Fields { ..signs, bits: 17 },
      Fields { ..signs, block_size: 0 },
      Fields { ..signs, low: 1.0, high: -1.0 },

      // A fourth code sets a bit that should be spare.
      Fields { ..signs, codes: [2, 0, 2, 1] },
    )
  )
}

test "an impossible header is damaged, even with no entries" {
  empty = Fields.of(empty_vector())
  expect_damaged(
    each(
      Fields { ..empty, bits: each(0, 1, 17, 255) },
      Fields { ..empty, scaling: 3 },
      Fields { ..empty, block_size: each(0, 1 << 63) },
      Fields { ..empty, size: each((1 << 56) + 1, 1 << 63, u64.max_value()) },
      Fields { ..empty, clipped: each(1, 1 << 63) },
      Fields { ..empty, scaling: each(0, 1), low: -0.0 },
      Fields { ..empty, scaling: each(0, 1), high: 1.0 },
      Fields { ..empty, scaling: 2, low: each(1.0, F64.nan(), -F64.infinity()), high: 1.0 },
      Fields { ..empty, scaling: 2, low: -0.0, high: each(0.0, F64.nan(), F64.infinity()) },
    )
  )
}

// Its codes stand for 0 to 3, in units of 2^(exponent + 15).
const plain_block = BlockFields {
  multiplier: 1 << 15,
  exponent: -15,
  zero_point: 0,
  top_code: 3,
  error_bound: 0.0,
}

fn fitted(block: BlockFields) -> Fields {
  Fields {
    bits: 2,
    scaling: each(0, 1),
    block_size: 1,
    size: 1,
    clipped: 0,
    blocks: [block],
    codes: [1],
  }
}

test "an impossible block is damaged, even if its entries would be finite" {
  expect_damaged(
    fitted(
      each(
        BlockFields { ..plain_block, multiplier: each(0, 1 << 14, (1 << 15) + 1) },
        BlockFields { ..plain_block, exponent: each(-1075, 1007, 1008, i16.max_value()) },
        BlockFields { ..plain_block, zero_point: 3, exponent: 1007 },
        BlockFields { ..plain_block, zero_point: 4 },
        BlockFields { ..plain_block, top_code: each(2, 4) },
      )
    )
  )
}

test "a block at the limits loads, and its bound is taken as given" {
  exponent = each(-1074, 1006)
  error_bound = each(0.0, F64.from_bits(1), F64.infinity())
  vector = load(fitted(BlockFields { ..plain_block, exponent: i16(exponent), error_bound }).write())
  expect vector.to_floats() == [1.0.ldexp(exponent + 15)] and vector.error_bound() == error_bound
}

test "a huge size takes no memory" {
  bytes = Fields { ..Fields.of(gauge_readings()), size: each(1 << 40, 1 << 56) }.write()
  expect load(bytes) fails :cut_short
  expect sim.bytes_allocated(() => {
    _ = load(bytes) catch _ {}
  }) == 0
}

test "whatever loads is saved as the same bytes, and works by the rules" (seed: u32) {
  var rng = random.new(seed)
  saved = any_vector(edit rng, rng.below(8)).save()
  for _ in 0..10 {
    bytes = forge(edit rng, saved)
    vector = load(bytes) catch _ { continue }
    expect vector.save() == bytes
    expect_usable(edit rng, vector)
  }
}

// Changes a few bytes, and mends the checksums.
fn forge(edit rng: Rng, saved: [u8]) -> List<u8> {
  var bytes = concat([saved[..48], saved[52..saved.size - 4]])
  for _ in 0..=rng.below(3) {
    at = rng.below(bytes.size)
    bytes[at] ^= u8(if rng.chance(0.5) { 1 << rng.below(8) } else { rng.below(256) })
  }

  with_checksums(bytes[..48], bytes[48..])
}
