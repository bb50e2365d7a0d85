// Masks that are drawn around a filter, so that one is known to meet them.
import math { pi, tau }
import random
import ./band { Band }
import ./corridor { Length }
import ./filter { Bits, Filter }
import ./limit { Limit, Scale }
import ./mask { Mask }
import ./samples { passband, shaped, stopband }
import ./verdict { judge }

// A windowed filter, which owes nothing to the design. From 0 up, each cutoff turns it off or on.
fn windowed_filter(cutoffs: [F64], ends_on: Bool, length: Length, bits: Bits) -> Filter {
  half = List.filled_by((length + 1) / 2, i => {
    distance = F64(i) + if length % 2 == 0 { 0.5 } else { 0.0 }
    var tap = if ends_on and distance == 0.0 { 1.0 } else { 0.0 }
    var sign = if ends_on { -1.0 } else { 1.0 }
    for cutoff in reverse cutoffs {
      tap += sign
        * if distance == 0.0 {
          2.0 * cutoff
        } else {
          (tau * cutoff * distance).sin() / (pi * distance)
        }

      sign = -sign
    }

    window = 0.6 + 0.4 * (tau * distance / F64(length)).cos()
    (tap * window).ldexp(bits - 1).round().to_int() else panic("a tap is under 1")
  })

  expect half.all(tap => filter.fits_word(tap, bits))
  Filter.mirrored(half, length, bits, bits - 1)
}

// A band that the filter meets, with 5% more room than it needs.
fn band_around(known: Filter, from: F64, to: F64, is_on: Bool) -> Band {
  gains = List.filled_by(501, i => known.gain(from + (to - from) * F64(i) / 500.0))
  lowest = gains.min() else panic("there are gains")
  highest = gains.max() else panic("there are gains")
  if not is_on { return stopband(from, to, highest + 0.4) }
  spare = 0.025 * (highest - lowest)
  passband(from, to, lowest - spare, highest + spare)
}

// A lowpass, highpass, bandpass or bandstop mask, and an integer filter that meets it.
pub fn solved_mask(seed: u64, bits: Bits) -> (Mask, Filter) {
  var rng = random.new(seed)
  cutoffs: List<F64> = if rng.below(2) == 0 {
    [0.13 + 0.24 * rng.float()]
  } else {
    [0.12 + 0.03 * rng.float(), 0.35 + 0.03 * rng.float()]
  }

  length = 17 + rng.below(24)
  ends_on = length % 2 == 1 and rng.below(3) > 0
  known = windowed_filter(cutoffs, ends_on, length, bits)

  slope = (0.6 + rng.float()) / F64(length)
  edges = [-slope] + cutoffs + [0.5 + slope]
  bands = List.filled_by(cutoffs.size + 1, i => {
    is_on = ends_on == ((cutoffs.size - i) % 2 == 0)
    band_around(known, edges[i] + slope, min(edges[i + 1] - slope, 0.5), is_on)
  })

  (Mask(1.0, bands), known)
}

// Each transition gets a ceiling that runs from one band's to the next, lifted to clear the filter.
pub fn solved_sloped_mask(seed: u64, bits: Bits) -> (Mask, Filter) {
  (mask, known) = solved_mask(seed, bits)
  var bands = mask.bands
  for i in 1..mask.bands.size {
    (before, after) = (mask.bands[i - 1], mask.bands[i])
    (start, end) = (before.ceiling.end(), after.ceiling.start())
    scale = Scale.all[Int(seed % 2)]
    chord = shaped(before.to, after.from, none, Limit.between(start, end, scale))
    lift = 0.4 - judge(Mask(1.0, [chord, passband(0.0, 0.0, -1.0, 1.0)]), known).bands[0].margin
    bands.push(Band { ..chord, ceiling: Limit.between(start + lift, end + lift, scale) })
  }

  (Mask(1.0, bands), known)
}

// A lowpass mask that may start above 0 Hz, and a filter that meets it and adds up to one.
pub fn solved_unity_mask(seed: u64, bits: Bits) -> (Mask, Filter) {
  var rng = random.new(seed)
  (cutoff, length) = (0.13 + 0.24 * rng.float(), 17 + rng.below(24))
  outer = windowed_filter([cutoff], false, length, bits).taps[length / 2 + 1..]
  expect filter.middle_for_unity(outer, length, bits, bits - 1) is not none
  known = Filter.unity(outer, length, bits, bits - 1)

  slope = (0.6 + rng.float()) / F64(length)
  pass = band_around(known, 0.02 * F64(rng.below(2)), cutoff - slope, true)
  (Mask(1.0, [pass, band_around(known, cutoff + slope, 0.5, false)]).with_unity(), known)
}
