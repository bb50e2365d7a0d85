import ./samples { line, log_line, passband, shaped, stopband }

// Its gain is the square of cos(pi * frequency / rate).
const smoother = Filter.mirrored([2, 1], 3, 4, 2)

test "each band's margin is measured to its nearer limit" {
  verdict = judge(Mask(12.0, [passband(0.0, 2.0, -3.0, 1.0), stopband(4.0, 6.0, -10.0)]), smoother)
  expect verdict.passes()
  expect verdict.bands.map(band => band.margin.to_fixed(3)) == ["0.501", "2.041"]
  expect verdict.bands[0].tightest.map(reading => reading.frequency) == [2.0, 0.0]
  expect verdict.bands[1].tightest.map(reading => reading.frequency) == [4.0]
}

test "a gain on a limit passes, and one a hair past it fails the whole mask" {
  expect judge(Mask(12.0, [passband(0.0, 2.0, -3.0, 0.0)]), smoother).passes()

  tighter = Mask(12.0, [passband(0.0, 2.0, -3.0, -1e-12), stopband(4.0, 6.0, -10.0)])
  expect not judge(tighter, smoother).passes()
  expect judge(tighter, smoother).bands.map(band => band.passes) == [false, true]
}

test "a peak between a band's edges is found" {
  comb = Filter.mirrored([0, 0, 1], 5, 4, 1)
  result = judge_band(stopband(1.0, 3.0, -0.001), 8.0, comb)
  expect not result.passes
  expect result.tightest[0].frequency == 2.0
}

test "each frequency is judged against the limits at that frequency" {
  // The gain falls from 0 to -12.04 dB in a curve, which is 3.54 dB above the chord near 2.2 Hz.
  clear = judge_band(shaped(0.0, 4.0, line(-0.5, -13.0), line(4.0, -8.0)), 12.0, smoother)
  expect clear.passes
  expect clear.tightest.map(reading => reading.frequency.to_fixed(1)) == ["2.2", "0.0", "4.0"]

  crossed = judge_band(shaped(0.0, 4.0, none, line(1.0, -11.0)), 12.0, smoother)
  expect not crossed.passes and crossed.margin.to_fixed(2) == "-2.54"
}

test "a log slope is judged within the first of the even steps too" {
  // It has -181 dB at 0 Hz, and a null at 7e-6 of the rate. The first even step is 2e-4.
  notch = Filter.mirrored([(1 << 30) - 1, -(1 << 29)], 3, 32, 30)
  result = judge_band(shaped(1e-9, 0.25, log_line(-190.0, -189.0), :flat(1.0)), 1.0, notch)
  expect not result.passes and result.tightest[0].frequency < 1e-5
}

test "silence meets a stopband, and misses a passband" {
  silence = Filter.mirrored([0], 1, 4, 0)
  expect judge_band(stopband(1.0, 1.0, -200.0), 8.0, silence).margin == F64.infinity()
  expect judge_band(passband(1.0, 1.0, -200.0, 0.0), 8.0, silence).margin == -F64.infinity()
}

test "silence misses any floor, at any length and scale" (band: Band, pairs: u8, shift: i8) {
  silence = Filter.mirrored(List.filled(Int(pairs % 8) + 1, 0), 2 * Int(pairs % 8) + 1, 4, shift)
  expect judge_band(band, F64.max_value(), silence).passes == (band.floor is none)
}

test "the tightest frequencies begin with the band's margin, and are in order" (half: [i8; 8]) {
  filter = Filter.mirrored(half.map(tap => Int(tap)), 15, 8, 7)
  result = judge_band(passband(0.0, 3.0, -20.0, 6.0), 8.0, filter)
  expect result.tightest[0].margin == result.margin
  expect result.tightest.map(reading => reading.margin).is_sorted()
}

fn tightest_places(margins: [F64]) -> List<F64> {
  readings =
    List.filled_by(margins.size, i => Reading { frequency: F64(i), gain: 0.0, margin: margins[i] })
  tightest_of(readings).map(reading => reading.frequency)
}

test "each ripple is listed once, even if it's flat, and only the three deepest are" {
  expect tightest_places([3.0, 1.0, 0.0, 2.0, 9.0, 8.0]) == [2.0, 5.0]
  expect tightest_places([1.0, 1.0, 1.0]) == [0.0]
  expect tightest_places([4.0, 9.0, 2.0, 9.0, 3.0, 9.0, -1.0]) == [6.0, 2.0, 4.0]
}

test "level stretches and rounding noise on a slope aren't ripples" {
  expect tightest_places([3.0, 2.0, 2.0, 1.0, 1.0, 0.0]) == [5.0]
  expect tightest_places([0.0, 1.0, 1.0 - 1e-15, 2.0]) == [0.0]
  expect judge_band(passband(0.0, 0.001, -1.0, 2.0), 48000.0, smoother).tightest.size == 1
}
