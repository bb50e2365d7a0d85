import ./samples { stopband }

expect dense_grid(stopband(0.0, 4.0, 0.0), 8.0, 100).size == 12801
expect dense_grid(stopband(3.0, 3.0, 0.0), 8.0, 100).all(frequency => frequency == 3.0)

test "at any rate, the grid rises in even and fine steps" (a: u16, b: u16, length: u8) {
  rate = each(1e-300, 44100.0, F64.max_value())
  (from, to) = (F64(min(a, b)) / 131070.0, F64(max(a, b)) / 131070.0)
  grid = dense_grid(stopband(from * rate, to * rate, 0.0), rate, length)
  step = (to - from) / F64(grid.size - 1)
  expect step * F64(length) <= 1.0 / 256.0 + 1e-15
  expect every i in 1..grid.size {
    grid[i - 1] <= grid[i] and ((grid[i] - grid[i - 1]) / rate).is_near(step, 1e-15)
  }
}
