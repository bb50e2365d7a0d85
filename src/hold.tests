import ./samples { lowpass, passband, staircase, stopband }

fn gap_edges(mask: Mask) -> List<(F64, F64)> { gaps(mask).map(gap => (F64(gap.from), F64(gap.to))) }

expect gap_edges(lowpass()) == [(8000.0, 12000.0)]
expect gap_edges(staircase()) == []

type Edge = Int where 0 <= it <= 8

test "the gaps are just where no band is, in order" (
  first: (Edge, Edge),
  rest: List<(Edge, Edge)>,
) {
  bands = (rest + [first]).map(((a, b)) => passband(F64(min(a, b)), F64(max(a, b)), -1.0, 1.0))
  found = gaps(Mask(16.0, bands))
  expect found.map(gap => gap.from).is_sorted()
  for hertz in List.filled_by(8, i => F64(i) + 0.5) {
    is_open = not bands.any(band => band.covers(hertz))
    expect found.count(gap => gap.covers(hertz)) == Int(is_open)
  }
}

// It has 12.0412 dB of gain at 0 Hz and at half the rate, and a null in between.
const comb = Filter.mirrored([2, 0, 1], 5, 4, 0)

test "a gain may be 0.1 dB over the hold, and no more" {
  expect worst_overshoot(Mask(8.0, [passband(1.0, 1.0, 0.0, 5.942)]), comb) is none
  expect worst_overshoot(Mask(8.0, [passband(1.0, 1.0, 0.0, 5.941)]), comb) is not none
}

test "the highest gain is given, and the lower frequency on a tie" {
  middle = passband(1.0, 3.0, -10.0, 0.0)
  expect worst_overshoot(Mask(8.0, [middle]), comb)?.frequency == 0.0
  expect worst_overshoot(Mask(8.0, [middle, stopband(0.0, 0.1, 0.0)]), comb)?.frequency == 4.0
}

// With every other tap 0, the gain is the same on both sides of a quarter of the rate.
test "rounding doesn't break a tie between mirrored peaks" (a: i8, b: i8, c: i8) {
  filter = Filter.mirrored([Int(a), 0, Int(b), 0, Int(c)], 9, 8, 0)
  over = worst_overshoot(Mask(48000.0, [passband(11000.0, 13000.0, -50.0, -40.0)]), filter)
  expect (over is none) == filter.is_silent() and (over?.frequency else 0.0) <= 11000.0
}

test "with unity, the hold is at least 6 dB" {
  quiet = Mask(8.0, [passband(1.0, 1.0, -41.0, -39.0)])
  expect level(quiet) == -33.0 and level(quiet.with_unity()) == 6.0
}
