// Multiplies a vector by a gain. Each block's scale absorbs the gain if it can, and otherwise its
// entries are rounded again.
part proofs/multiples

import ../quantized { Vector }
import ./draft { Draft }
import ./encoder { Encoder }
import ./exact { Numbers }
import ./gain { Gain }
import ./reader { Run }
import ./rules { Points }
import ./scaler { Scaler }
import ./wide { WideBlock }

pub simd fn encode(vector: Vector, gain: Gain) -> Encoder {
  spec numbers = exact.multiples(vector.numbers(), gain.number())
  spec must_clip_none = vector.format.scaling is not :fixed(_) and rules.can_be_fitted(numbers)

  claim identical(result.format, vector.format) and result.numbers.list == numbers
  claim if must_clip_none { result.clipped == 0 }
  claim if gain.is_one() { rules.have_same_points(result.blocks, vector.blocks) }

  (format, size) = (vector.format, vector.size())
  scaler = Scaler(format)
  var encoder = Encoder(format, size), draft = Draft(scaler.fixed_unit()), wide = WideBlock()
  var codes = List.filled(min(format.block_size, size), u16(0))
  for start in 0..size by format.block_size {
    invariant start == encoder.blocks.size * format.block_size
    invariant encoder.numbers.list == numbers[..start]
    invariant codes.size == min(format.block_size, size)
    invariant if must_clip_none { encoder.clipped == 0 }
    invariant if gain.is_one() {
      rules.have_same_points(encoder.blocks, vector.blocks[..encoder.blocks.size])
    }

    codes.truncate(size - start)
    vector.codes.unpack(start, edit codes)
    run = Run { block: vector.blocks[start / format.block_size], codes }
    proof run_is_block(vector, encoder.blocks.size, run, gain)

    // A fixed range decides its own scale.
    if format.scaling is not :fixed(_) and gain.absorbed_in_scale(run) is some(block) {
      spec products = Numbers(exact.multiples(run.numbers(), gain.number()))
      proof gain.codes_are_allowed(run, block)
      encoder.push_unrounded(block, codes, gain.mirrors(), proof_only(products))
    } else {
      wide.clear()
      wide.push_multiples(run, gain)
      draft.set_wide(wide)
      encoder.push_rounded(draft, scaler.plan_for_multiples(draft))
    }
  }

  encoder
}
