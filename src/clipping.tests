const step = 1 << 20

fn grid_with_step(size: Int) -> Grid { Grid.covering(Span { low: 0, high: 3 * size }, 2) }

test "a tie isn't better, and nor is a gain that's within the values' own rounding" {
  fine = grid_with_step(step)
  coarse = grid_with_step(2 * step)
  midway = 3 * step / 2
  expect not is_surely_better([midway], fine, coarse)
  expect not is_surely_better([midway - 1], fine, coarse)
  expect is_surely_better([midway - 2], fine, coarse)
}
