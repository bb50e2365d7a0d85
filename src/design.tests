import math { pi }
import random
import ./band { Band }
import ./filter { Filter }
import ./known_filters { solved_mask, solved_sloped_mask, solved_unity_mask }
import ./limit { Decibels, Limit }
import ./samples {
  line, log_line, lowpass, passband, random_mask, random_sloped_mask, random_unity_mask, shaped,
  staircase, stopband,
}

const low_default = 32  // It stands in for the default limit, to save time.
type TinyBits = Bits where it <= 9
type LowLimit = Length where it <= low_default

// With the default lowered to a run's own limit, that run searches by itself.
fn own_search(mask: Mask, bits: Bits, limit: Length) -> Design {
  fit(mask, bits, limit, default_limit: limit)
}

// ---- A length that fits before rounding passes in a long word ----

test "with bits to spare, rounding costs no taps" {
  design = fit(each(lowpass(), staircase()), each(24, 53), 255)
  expect design.verdict.passes()
  expect design.unrounded_length == design.verdict.filter.taps.size
}

// A flat passband with a steep slope on one side and a slow one on the other, where the gain is
// free to swing right up to a ceiling that spans every band.
fn tightly_covered_mask(seed: u64) -> Mask {
  var rng = random.new(seed)
  flatness = 10.0.pow(-1.0 - 3.0 * rng.float())
  from = 0.5 + 0.1 * rng.float()
  to = from + 0.1 * rng.float()
  Mask(2.0, [
    stopband(0.0, 0.1 * rng.float(), -20.0 - 30.0 * rng.float()),
    passband(from, to, -flatness, flatness),
    stopband(to + 0.15 + 0.1 * rng.float(), 1.0, -20.0 - 30.0 * rng.float()),
    stopband(0.0, 1.0, flatness),
  ])
}

// The design and the verdict look at different frequencies. If they disagree, the editor is told
// to raise --bits when no word is long enough.
test "a length that's said to fit before rounding passes in the longest word" (seed: u64) {
  design = fit(tightly_covered_mask(seed), 53, 70)
  expect design.verdict.passes() and design.unrounded_length == design.verdict.filter.taps.size
}

test "a length that's said to fit a sloped mask passes in the longest word" (seed: u64) {
  design = fit(random_sloped_mask(seed), 53, 255)
  expect design.verdict.passes() and design.unrounded_length == design.verdict.filter.taps.size
}

test "a steep log slope hides no crest from the design near 0 Hz" {
  band = shaped(0.00019, 0.462, log_line(-129.8367, -13.1812), log_line(-125.6841, 1.3427))
  design = fit(Mask(2.0, [band]), 53, 255)
  expect design.verdict.passes() and design.unrounded_length == design.verdict.filter.taps.size
}

test "a ceiling over a flat passband and its slopes doesn't make a long word fail" {
  mask = Mask(2.0, [
    passband(0.0, 0.189, -0.01, 0.01),
    stopband(0.41, 0.649, -36.0),
    passband(0.691, 0.983, -0.01, 0.01),
    stopband(0.0, 1.0, 0.01),
  ])

  expect fit(mask, each(24, 53), 120).verdict.passes()
}

test "with unity, every filter adds up to one, and passes if its length fits with bits to spare" (
  seed: u64,
  bits: TinyBits,
  limit: LowLimit,
) {
  design = own_search(random_unity_mask(seed), each(bits, 53), limit)
  filter = design.verdict.filter
  expect filter.taps.sum() == 1 << filter.shift
  if filter.bits == 53 and design.unrounded_length is some(length) {
    expect design.verdict.passes() and filter.taps.size == length
  }
}

test "limits that are a hair apart still get a verdict" {
  expect fit(Mask(2.0, [passband(0.5, 1.0, -1e-20, 0.0)]), 8, 10).verdict.passes()
}

// ---- The filter is short ----

test "a flat mask takes one tap, at any gain" {
  floor = each(-200.0, 0.0, 199.0)
  verdict = fit(Mask(2.0, [passband(0.0, 1.0, floor, floor + 1.0)]), 8, 255).verdict
  expect verdict.passes() and verdict.filter.taps.size == 1
}

test "a highpass has an odd length" {
  mask =
    Mask(100.0, [stopband(0.0, 20.0, -40.0), passband(each(27.0, 28.0, 29.0), 50.0, -1.0, 1.0)])
  verdict = fit(mask, 16, 255).verdict
  expect verdict.passes() and verdict.filter.taps.size % 2 == 1
}

test "a short word is made up for with more taps" {
  design = fit(lowpass(), 12, 60)
  expect design.verdict.passes()
  expect design.unrounded_length is some(length) and length < design.verdict.filter.taps.size
}

type KnownLength = Int where 2 <= it <= 60
type Depth = Int where 20 <= it <= 90

// Dolph and Chebyshev showed that a filter of n + 1 taps, with a gain of 1 at 0 Hz, can stay under
// 1 / cosh(n * acosh(1 / cos(pi * edge))) from an edge onward, and that none can stay lower.
// This mask has its edge where that takes just `length` taps.
fn chebyshev_mask(length: KnownLength, depth: Depth, floor: Decibels) -> Mask {
  needed_order = F64(length) - 1.5
  ratio = 10.0.pow(F64(depth) / 20.0)
  edge = (1.0 / (ratio.acosh() / needed_order).cosh()).acos() / pi
  Mask(1.0, [passband(0.0, 0.0, floor, 1.0), stopband(edge, 0.5, -F64(depth))])
}

fn expect_shortest(mask: Mask, length: KnownLength) {
  verdict = fit(mask, 24, each(length, 255)).verdict
  expect verdict.passes() and verdict.filter.taps.size == length
  expect not fit(mask, 24, length - 1).verdict.passes()
}

test "the filter is as short as theory allows" (length: KnownLength, depth: Depth) {
  expect_shortest(chebyshev_mask(length, depth, floor: 0.0), length)
}

// The bound of Dolph and Chebyshev is for a gain of exactly 1 at 0 Hz, so the room there is no
// help.
test "with unity, the filter is as short as theory allows" (length: KnownLength, depth: Depth) {
  expect_shortest(chebyshev_mask(length, depth, floor: -20.0).with_unity(), length)
}

test "a skirt of slopes takes at most 35 taps" {
  mask = Mask(80e6, [
    passband(0.0, 8.3e6, -1.0, 0.0),
    stopband(8.3e6, 9e6, 0.0),
    shaped(9e6, 11e6, none, line(0.0, -20.0)),
    shaped(11e6, 20e6, none, line(-20.0, -28.0)),
    shaped(20e6, 30e6, none, line(-28.0, -40.0)),
    stopband(30e6, 40e6, -40.0),
  ])

  verdict = fit(mask, 24, 255).verdict
  expect verdict.passes() and verdict.filter.taps.size <= 35
  expect fit(mask, 24, verdict.filter.taps.size).verdict == verdict
}

test "a pink slope over two decades takes at most 145 taps" {
  pink = shaped(200.0, 20000.0, log_line(-0.25, -20.25), log_line(0.25, -19.75))
  verdict = fit(Mask(48000.0, [pink]), 24, 255).verdict
  expect verdict.passes() and verdict.filter.taps.size <= 145
}

test "unity costs few taps when 0 dB is at or near a limit, even one that starts just above 0 Hz" {
  (from, floor, ceiling) = each(
    (0.0, -0.2, 1e-20),
    (0.0, -1e-9, 0.2),
    (0.01, -0.2, 0.0),
    (0.01, 0.0, 0.2),
    (50.0, 0.0, 0.2),
  )

  bands: List<Band> = [passband(from, 8000.0, floor, ceiling), stopband(12000.0, 24000.0, -60.0)]
  verdict = fit(Mask(48000.0, bands).with_unity(), each(12, 16, 53), 255).verdict
  expect verdict.passes() and verdict.filter.taps.size <= 36
}

// ---- A known filter is matched ----

// The search isn't exhaustive, and in shorter words it does miss a known filter now and then.
type RoomyBits = Bits where it >= 12

fn expect_no_longer_than(known: Filter, mask: Mask) {
  expect judge(mask, known).passes()
  verdict = fit(mask, known.bits, 60).verdict
  expect verdict.passes() and verdict.filter.taps.size <= known.taps.size
}

test "a mask that a known filter meets is met by one that's no longer" (
  seed: u64,
  bits: RoomyBits,
) {
  (mask, known) = solved_mask(seed, bits)
  expect_no_longer_than(known, mask)
}

test "a sloped mask that a known filter meets is met by one that's no longer" (
  seed: u64,
  bits: RoomyBits,
) {
  (mask, known) = solved_sloped_mask(seed, bits)
  expect_no_longer_than(known, mask)
}

test "a mask that a known unity filter meets is met by one that's no longer" (
  seed: u64,
  bits: RoomyBits,
) {
  (mask, known) = solved_unity_mask(seed, bits)
  expect_no_longer_than(known, mask)
}

test "a known filter is matched in a word of 8 bits too, on these masks" {
  (mask, known) = solved_mask(u64(each(0..20)), 8)
  expect_no_longer_than(known, mask)
}

type Loosening = keep | raise_ceiling | lower_floor | drop_stopband

test "a known filter is still matched when its mask is loosened" (
  seed: u64,
  bits: RoomyBits,
  changes: [Loosening; 3],
) {
  (mask, known) = solved_mask(seed, bits)
  var bands = List<Band>()
  for i, band in mask.bands {
    match changes[i] {
      :keep => bands.push(band)
      :raise_ceiling => bands.push(Band { ..band, ceiling: :flat(200.0) })
      :lower_floor => bands.push(Band {
        ..band,
        floor: band.floor.map(floor => Limit.flat(floor.start() - 60.0)),
      })
      :drop_stopband => if band.floor is not none { bands.push(band) }
    }
  }

  expect_no_longer_than(known, Mask(mask.rate, bands))
}

test "a loose ceiling on a passband doesn't make an easy mask fail" {
  mask = Mask(2.0, [passband(0.0, 0.3, -1.0, each(1.0, 60.0, 200.0)), stopband(0.6, 1.0, -40.0)])
  verdict = fit(mask, 16, 30).verdict
  expect verdict.passes() and verdict.filter.taps.size <= 10
}

test "a loose ceiling over all frequencies doesn't make an easy mask fail" {
  bands: List<Band> = [passband(0.0, 0.1, -0.1, 0.1), stopband(0.2, 0.3, -60.0)]
  known = fit(Mask(2.0, bands), 16, 60).verdict.filter
  expect_no_longer_than(known, Mask(2.0, bands + [stopband(0.0, 1.0, 200.0)]))
}

// ---- A lower limit gives the default's pass ----

// Whatever the default limit finds is found again at its own length, and with taps to spare.
fn expect_same_at_lower_limits(mask: Mask, bits: Bits, spare_taps: Int) {
  usual = fit(mask, bits, 255).verdict
  if not usual.passes() { return }
  length = usual.filter.taps.size
  for limit in [length, min(length + spare_taps, 255)] {
    expect fit(mask, bits, limit).verdict == usual
  }
}

// In these words, the ends of a filter often round to zero.
type ShortBits = Bits where 6 <= it <= 8
type SpareTaps = Int where 1 <= it <= 254

test "a limit that the default's filter is within gives that filter" (
  seed: u64,
  bits: ShortBits,
  spare_taps: SpareTaps,
) {
  expect_same_at_lower_limits(solved_mask(seed, bits).0, bits, spare_taps)
}

// Here the search for the first length ends in different places, from different limits.
test "the default's filter is given even where the limit's own search finds another" {
  mask = Mask(2.0, [
    passband(0.0, 0.305, -0.64, 60.0),
    passband(0.481, 0.578, -200.0, -35.0),
    passband(0.713, 1.0, -0.4, 0.4),
    stopband(0.0, 1.0, 100.0),
  ])

  expect_same_at_lower_limits(mask, 7, 1)
}

// Tries the length of the default's own filter as a limit, and any others that are given.
fn expect_default_pass_or_own_search(mask: Mask, bits: Bits, other_limits: [Length] = []) {
  usual = own_search(mask, bits, low_default).verdict
  for limit in other_limits + [usual.filter.taps.size] {
    found = fit(mask, bits, limit, default_limit: low_default)
    expect found.verdict.filter.taps.size <= limit
    if usual.passes() and usual.filter.taps.size <= limit {
      expect found.verdict == usual
    } else {
      expect found == own_search(mask, bits, limit)
    }
  }
}

test "a limit gives the default's pass if it can, and else what its own search finds" (
  seed: u64,
  bits: TinyBits,
  limit: LowLimit,
) {
  mask = if seed % 2 == 0 { solved_mask(seed, 8).0 } else { random_mask(seed) }
  expect_default_pass_or_own_search(mask, bits, [limit])
}

test "a limit gives the default's pass on a sloped mask too" (
  seed: u64,
  bits: TinyBits,
  limit: LowLimit,
) {
  expect_default_pass_or_own_search(solved_sloped_mask(seed, 8).0, bits, [limit])
}

test "a limit gives the default's pass with unity too" (
  seed: u64,
  bits: TinyBits,
  limit: LowLimit,
) {
  mask = if seed % 2 == 0 { solved_unity_mask(seed, 8).0 } else { random_unity_mask(seed) }
  expect_default_pass_or_own_search(mask, bits, [limit])
}

// Its bands are so close that the hold on the gain beyond them sets the length.
fn held_mask(seed: u64) -> Mask {
  var rng = random.new(seed)
  frequency = 0.018 + 0.012 * rng.float()
  gain = 6.0 * rng.float()
  Mask(2.0, [
    stopband(0.0, 0.0, -10.0 - 15.0 * rng.float()),
    passband(frequency, frequency, gain - 1.0, gain + 1.0),
  ])
}

test "the default's pass is given even where the design finds no fit before rounding" (seed: u64) {
  expect_default_pass_or_own_search(held_mask(seed), 2)
}

// ---- What a failure gives ----

test "too few taps and too few bits both fail, and are told apart" {
  short = fit(lowpass(), 16, each(1, 2, 20))
  expect not short.verdict.passes() and short.unrounded_length is none

  coarse = fit(lowpass(), 2, 40, default_limit: 48)
  expect not coarse.verdict.passes() and coarse.unrounded_length is not none
}

test "a failure returns the attempt with the least ripple" {
  (bits, max_length) = each((5, 40), (7, 38), (16, 19), (16, 20))
  design = fit(lowpass(), bits, max_length, default_limit: each(max_length, 48))
  first = design.unrounded_length else (max_length - 1)
  attempts = List.filled_by(max_length - first + 1, i => {
    corridor = Corridor(Aim.as_written(lowpass()), first + i)
    rounding.search(corridor, remez.minimize_ripple(corridor).free, bits)
  })

  best = attempts.min_by(attempt => attempt.ripple) else panic("there are attempts")
  expect not design.verdict.passes() and design.verdict.filter == best.filter.without_end_zeros()
}

test "where the word is too small for a stopband, that's the band that fails" {
  mask = Mask(48000.0, [passband(0.0, 6000.0, -3.0, 3.0), stopband(8000.0, 24000.0, -80.0)])
  verdict = fit(mask, 8, 60, default_limit: each(60, 64)).verdict
  expect verdict.filter.taps.any(tap => tap != 0)
  expect verdict.bands.map(row => row.passes) == [true, false]
}

// With this much between its limits, even the unrounded design can be silence.
fn lopsided_mask(seed: u64) -> Mask {
  var rng = random.new(seed)
  (gain, depth) = (199.0 * rng.float(), 200.0 * rng.float())
  Mask(2.0, [stopband(0.0, 0.3, -depth), passband(0.6, 1.0, gain, gain + 1.0)])
}

test "no filter is all zeros" (seed: u64, bits: TinyBits, limit: LowLimit) {
  mask = each(random_mask(seed), random_sloped_mask(seed), lopsided_mask(seed))
  expect fit(mask, bits, limit, default_limit: low_default).verdict.filter.taps.any(tap => tap != 0)
}
