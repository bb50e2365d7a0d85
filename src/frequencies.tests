import ./samples { line, log_line, shaped, stopband }

expect dense_grid(stopband(0.0, 4.0, 0.0), 8.0, 100).size == 12801
expect dense_grid(stopband(3.0, 3.0, 0.0), 8.0, 100).all(frequency => frequency == 3.0)

test "at any rate, the grid rises in even and fine steps" (a: u16, b: u16, length: u8) {
  rate = each(1e-300, 44100.0, F64.max_value())
  (from, to) = (F64(min(a, b)) / 131070.0, F64(max(a, b)) / 131070.0)
  grid = dense_grid(stopband(from * rate, to * rate, 0.0), rate, length)
  step = (to - from) / F64(grid.size - 1)
  expect step * F64(length) <= 1.0 / 256.0 + 1e-15
  expect every i in 1..grid.size {
    grid[i - 1] <= grid[i] and ((grid[i] - grid[i - 1]) / rate).is_near(step, 1e-15)
  }
}

test "a log slope on either limit adds 1,024 steps of equal ratio, and a linear one adds none" {
  even = dense_grid(stopband(1.0, 16.0, 0.0), 64.0, 9)
  expect dense_grid(shaped(1.0, 16.0, line(-9.0, -8.0), line(0.0, 1.0)), 64.0, 9) == even

  (floor, ceiling) =
    each((log_line(-9.0, -8.0), line(0.0, 1.0)), (line(-9.0, -9.0), log_line(0.0, 1.0)))
  grid = dense_grid(shaped(1.0, 16.0, floor, ceiling), 64.0, 9)
  expect grid.is_sorted() and grid.size == even.size + 1025
  expect even.all(frequency => grid.has(frequency))
  expect every step in 0..=1024 {
    grid.any(frequency => frequency.is_near((F64(step) / 256.0).exp2(), 1e-13))
  }
}

test "the steps have one ratio from edge to edge, however far apart those are" {
  (from, to) = each((200.0, 20000.0), (1e-300, F64.max_value()), (1.0, 1.0 + 1e-15))
  grid = ratio_grid(from, to, 1024)
  expect grid.first() == from and grid.last() == to
  step = (to.ln() - from.ln()) / 1024.0
  expect every i in 1..grid.size { (grid[i] / grid[i - 1]).ln().is_near(step, 1e-14) }
}
