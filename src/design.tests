import ./samples { lowpass, passband, random_mask, staircase, stopband }

test "with bits to spare, rounding costs no taps" {
  design = fit(each(lowpass(), staircase()), each(24, 53), 255)
  expect design.verdict.passes()
  expect design.unrounded_length == design.verdict.filter.taps.size
}

test "a short word is made up for with more taps" {
  design = fit(lowpass(), 12, 60)
  expect design.verdict.passes()
  expect design.unrounded_length is some(length) and length < design.verdict.filter.taps.size
}

test "a highpass has an odd length" {
  mask =
    Mask(100.0, [stopband(0.0, 20.0, -40.0), passband(each(27.0, 28.0, 29.0), 50.0, -1.0, 1.0)])
  verdict = fit(mask, 16, 255).verdict
  expect verdict.passes() and verdict.filter.taps.size % 2 == 1
}

test "a flat mask takes one tap, at any gain" {
  floor = each(-200.0, 0.0, 199.0)
  verdict = fit(Mask(2.0, [passband(0.0, 1.0, floor, floor + 1.0)]), 8, 255).verdict
  expect verdict.passes() and verdict.filter.taps.size == 1
}

test "too few taps and too few bits both fail, and are told apart" {
  short = fit(lowpass(), 16, each(1, 2, 20))
  expect not short.verdict.passes() and short.unrounded_length is none

  coarse = fit(lowpass(), 2, 40)
  expect not coarse.verdict.passes() and coarse.unrounded_length is not none
}

test "limits that are a hair apart still get a verdict" {
  expect fit(Mask(2.0, [passband(0.5, 1.0, -1e-20, 0.0)]), 8, 10).verdict.passes()
}

test "bisection finds the length that trying each in turn does" {
  mask = random_mask(u64(each(0..30)))
  lengths = List.filled_by(50, i => i + 1)
  expect shortest_unrounded(mask, 50) == lengths.first_where(length => fits_unrounded(mask, length))
}
