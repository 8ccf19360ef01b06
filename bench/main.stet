// Times each operation on a long vector, in nanoseconds for each entry.
import quantized { Format, quantize }
import random

const size = 1_000_000
const rounds = 7

// `work` returns a number from its result, so that the compiler can't leave it out.
fn time<E>(work: fn() -> F64 fails E) -> Text fails E {
  var best = F64.infinity()
  for _ in 0..rounds {
    start = Clock.monotonic()
    if work().is_nan() { panic("no result is NaN") }
    best = min(best, (Clock.monotonic() - start).float_seconds())
  }

  (best * 1e9 / F64(size)).to_fixed(2)
}

fn print_row(cells: [Text]) {
  Console.print(cells.map(cell => cell.pad_start(10)).join(""))
}

fn main() {
  var rng = random.new(1)
  xs = List.filled_by(size, _ => rng.normal())
  ys = List.filled_by(size, _ => 40.0 * rng.normal())
  print_row([
    "bits", "block", "quantize", "clipping", "to_floats", "add", "add zeros", "multiply", "dot",
    "times",
  ])
  for bits in [2, 4, 5, 8, 16] {
    for block_size in [32, 256] {
      format = Format { bits, block_size }
      a = quantize(xs, format)
      b = quantize(ys, format)
      zeros = a.times(0.0)
      print_row([
        "{bits}",
        "{block_size}",
        time(() => quantize(xs, format).error_bound()),
        time(() => quantize(xs, Format { ..format, scaling: :clip_outliers }).error_bound()),
        time(() => a.to_floats()[0]),
        time(() => a.add(b).error_bound()),
        time(() => a.add(zeros).error_bound()),
        time(() => a.multiply(b).error_bound()),
        time(() => a.dot(b).error_bound),
        time(() => a.times(-0.7).error_bound()),
      ])
    }
  }
}
