const step = 1 << 20

// Its points are -3 to 12 steps.
fn sample_grid() -> Grid { Grid.covering(Span { low: -3 * step, high: 12 * step }, 4) }

expect sample_grid().step() == step and sample_grid().zero_point == 3

test "a tie goes to an even number of steps from zero" {
  grid = sample_grid()
  rounded = [-5, -3, -1, 1, 3, 5].map(halves => grid.point(grid.code(halves * step / 2)) / step)
  expect rounded == [-2, -2, 0, 0, 2, 2]
}

test "clipping starts just beyond half a step past an end" {
  values: List<Value> = [-7 * step / 2 - 1, -7 * step / 2, 0, 25 * step / 2, 25 * step / 2 + 1]
  var codes = [u16(9); 5]
  expect sample_grid().encode(values, 0, edit codes)
    == Loss { largest_error: step / 2 + 1, clipped: 2 }
  expect codes == [0, 0, 3, 15, 15]
}

test "the largest values saturate" (span: Span, bits: Bits) {
  grid = Grid.covering(span, bits)
  expect grid.code(-max_value) == 0 and grid.code(max_value) == (1 << bits) - 1
}

test "a grid is no coarser than its span needs" (span: Span, bits: Bits) {
  grid = Grid.covering(span, bits)
  finer_step = (grid.multiplier - 1) << grid.shift
  expect finer_step * grid.top_code < span.high - span.low or finer_step == 1 << min_step_bits
}

test "all that's nearest to a point gets its code" (span: Span, bits: Bits, pick: u16) {
  grid = Grid.covering(span, bits)
  code = Int(pick) % (1 << bits)
  reach = grid.step() / 2 - 1
  for offset in [-reach, 0, reach] { expect grid.code(grid.point(code) + offset) == code }
}
