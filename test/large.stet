// Runs each operation on long vectors, in blocks of one entry up to one block for them all.
import math
import quantized { Format, Range, Vector, load, quantize }
import random

const size = 1_000_000

// It has more bits than a scale does.
const gain = -70_001.0 / 65536.0

fn check(name: Str, vector: Vector, truth: fn(Size) -> F64) {
  if vector.size() != size { panic("{name} has {vector.size()} entries") }
  for i, float in vector.to_floats() {
    if (float - truth(i)).abs() > vector.blocks[i / vector.format.block_size].error_bound {
      panic("entry {i} of {name} is outside its bound, in {vector.format}")
    }
  }
}

fn main() {
  // These have so few digits that floats hold their sums and products exactly.
  var rng = random.new(1)
  xs = List.filled_by(size, _ => (rng.normal().powi(3) * 65536.0).round() / 65536.0)
  ys = List.filled_by(size, _ => (rng.normal() * 65536.0).round())

  for (bits, block_size) in [(2, size), (16, size), (5, 100), (8, 1)] {
    a = quantize(xs, Format { bits, block_size, scaling: :clip_outliers })
    b = quantize(ys, Format { bits, block_size })
    check("a", a, i => xs[i])
    check("the rescaled vector", a.rescale(Format { bits: 7, block_size: 999 }), i => xs[i])
    check("the sum", b.add(a), i => xs[i] + ys[i])
    check("the product", a.multiply(b), i => xs[i] * ys[i])
    check("the vector times a gain", a.times(gain), i => xs[i] * gain)

    fixed = b.rescale(Format { ..b.format, scaling: :fixed(Range { low: -1e5, high: 2e5 }) })
    check("a fixed range times a gain", fixed.times(gain), i => ys[i] * gain)

    loaded = load(a.save())
    if loaded.to_floats() != a.to_floats() or loaded.blocks != a.blocks {
      panic("the loaded vector isn't the one that was saved, in {a.format}")
    }

    dot = a.dot(b)
    if (dot.value - math.exact_dot(xs, ys)).abs() > dot.error_bound {
      panic("the dot product is outside its bound, in {a.format}")
    }

    if dot.value != math.exact_dot(a.to_floats(), b.to_floats()) {
      panic("the dot product isn't the nearest float, in {a.format}")
    }
  }
}
