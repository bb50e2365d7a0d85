expect Filter.mirrored([7, 2, -8], 5, 4, 0).taps == [-8, 2, 7, 2, -8]
expect Filter.mirrored([7, 2, -8], 6, 4, 0).taps == [-8, 2, 7, 7, 2, -8]
expect Filter.mirrored([0, 2, 0, 0], 7, 4, 0).without_end_zeros().taps == [2, 0, 2]
expect Filter.mirrored([0], 2, 4, 0).without_end_zeros().taps == [0, 0]

expect Filter.mirrored([0, 0], 3, 4, 0).is_silent()
expect not Filter.mirrored([0, -1], 3, 4, 0).is_silent()

expect fits_word(32767, 16) and fits_word(-32768, 16)
expect not fits_word(32768, 16) and not fits_word(-32769, 16)

expect Filter.mirrored([2, 1], 3, 4, 2).gain(0.0) == 0.0
expect Filter.mirrored([2, 1], 3, 4, 2).gain(0.25).is_near(-6.0206, 1e-4)
expect Filter.mirrored([0], 1, 4, 2).gain(0.25) == -F64.infinity()

test "the gain is the size of a tone that has passed through the filter" (
  half: [i16; 6],
  step: u8,
) {
  filter = Filter.mirrored(half.map(tap => Int(tap)), each(11, 12), 16, 15)
  frequency = F64(step) / 510.0
  var real = 0.0, imaginary = 0.0
  for delay, tap in filter.taps {
    real += F64(tap) / 32768.0 * (tau * frequency * F64(delay)).cos()
    imaginary += F64(tap) / 32768.0 * (tau * frequency * F64(delay)).sin()
  }

  expect (10.0.pow(filter.gain(frequency) / 20.0) - real.hypot(imaginary)).abs() < 1e-12
}

expect Filter.unity([8, 3], 5, 5, 5).taps == [3, 8, 10, 8, 3]
expect Filter.unity([5, -1], 6, 5, 5).taps == [-1, 5, 12, 12, 5, -1]
expect Filter.unity([1, 0], 5, 2, 0).without_end_zeros() == Filter.unity([1], 3, 2, 0)

test "no middle tap is given that would overflow the word, or be a fraction" {
  expect middle_for_unity([7, 1], 5, 5, 5) is none
  expect middle_for_unity([], 1, 8, 0) == 1 and middle_for_unity([], 1, 8, -1) is none
  expect middle_for_unity([], 2, 8, 1) == 1 and middle_for_unity([], 2, 8, 0) is none
}

test "taps may add up to more than an Int holds" {
  outer = List.filled(4095, 1 << 51)
  expect middle_for_unity(outer, 8192, 53, 64) == 1 << 51
  expect middle_for_unity(outer, 8192, 53, 65) is none
}

test "a unity filter's gain at 0 Hz is exactly 0 dB, even where a float would round its sum" {
  big = (1 << 52) - 1
  filter = Filter.unity([-big, -big, -big, big, big, big], 13, 53, 1)
  expect Filter.mirrored(filter.taps[6..], 13, 53, 1).gain(0.0) != 0.0
  expect filter.gain(0.0) == 0.0
}
