// Mixes two sensors' buffers, and then searches a small similarity index.
import math
import quantized { Format, Range, Vector, quantize }
import random

fn describe(name: Str, vector: Vector, truth: [F64]) {
  squared_error = math.sum_of_pairs(vector.to_floats(), truth, (a, b) => (a - b) * (a - b))
  storage = "{vector.byte_size()} bytes, {vector.clipped} clipped"
  errors = "error at most {vector.error_bound().to_fixed(3)}, squared {squared_error.to_fixed(1)}"
  Console.print("  {name}: {storage}, {errors}")
}

fn mix_sensors() {
  var vibration = List.filled_by(2048, i => (F64(i) / 9.0).sin())
  vibration[700] = 12.0  // Someone knocked the sensor.
  Console.print("{vibration.size} readings, which take {vibration.size * 8} bytes as floats")

  small = Format { bits: 4, block_size: 1024 }
  describe("4 bits", quantize(vibration, small), vibration)
  trimmed = quantize(vibration, Format { ..small, scaling: :clip_outliers })
  describe("4 bits, outliers clipped", trimmed, vibration)

  // The two vectors differ in width, block size and scale.
  drift = List.filled_by(2048, i => F64(i) / 100.0)
  a = quantize(vibration, Format { bits: 8, block_size: 64 })
  b = quantize(drift, Format { bits: 10, block_size: 200 })
  truth = List.filled_by(2048, i => vibration[i] + drift[i])
  describe("plus drift", a.add(b), truth)

  gauge = Format { bits: 8, block_size: 2048, scaling: :fixed(Range { low: -1.0, high: 20.0 }) }
  describe("plus drift, on a gauge that ends at 20", a.add(b, gauge), truth)
}

fn search_index() {
  var rng = random.new(7)
  embeddings = List.filled_by(4, _ => List.filled_by(256, _ => rng.normal() / 16.0))
  wanted = embeddings[2].map(float => float + rng.normal() / 40.0)
  Console.print("Similarity to a noisy copy of item 2")

  format = Format { bits: 8, block_size: 64 }
  query = quantize(wanted, format)
  for i, embedding in embeddings {
    score = query.dot(quantize(embedding, format))
    estimate = "{score.value.to_fixed(3)} ± {score.error_bound.to_fixed(3)}"
    Console.print(
      "  item {i}: {estimate}, and floats give {math.dot(wanted, embedding).to_fixed(3)}"
    )
  }
}

fn main() {
  mix_sensors()
  search_index()
}
