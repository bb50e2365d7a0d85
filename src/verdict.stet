// Judges the published integers against the mask's own bands. It shares nothing with the design,
// so a mistake there can cost taps but can't earn a pass.
import ./band { Band, Rate }
import ./filter { Filter }
import ./frequencies { dense_grid }
import ./mask { Mask }

const tightest_per_band = 3

// A rise of fewer decibels between two dips is taken for rounding noise within one ripple.
const least_crest = 1e-6

pub data Reading { frequency: F64, gain: F64, margin: F64 }
pub data BandVerdict { band: Band, passes: Bool, margin: F64, tightest: List<Reading> }

pub type Verdict { pub readonly filter: Filter, pub readonly bands: List<BandVerdict> }

pub fn Verdict.passes(self) -> Bool { @bands.all(band => band.passes) }

pub fn judge(mask: Mask, filter: Filter) -> Verdict {
  claim result.filter == filter
  claim result.passes() == every band in mask.bands { meets(filter, band, mask.rate) }
  claim has_true_rows(result, mask)

  Verdict { filter, bands: mask.bands.map(band => judge_band(band, mask.rate, filter)) }
}

pub spec fn meets(filter: Filter, band: Band, rate: Rate) -> Bool {
  every frequency in dense_grid(band, rate, filter.taps.size) {
    filter.gain(frequency / rate) <= band.ceiling_at(frequency)
      and if band.floor_at(frequency) is some(floor) { filter.gain(frequency / rate) >= floor }
  }
}

// There's one row for each of the mask's bands, in order, and it's about the verdict's own filter.
pub spec fn has_true_rows(verdict: Verdict, mask: Mask) -> Bool {
  verdict.bands.size == mask.bands.size and every i, band in mask.bands {
    is_true_row(verdict.bands[i], verdict.filter, band, mask.rate)
  }
}

spec fn is_true_row(row: BandVerdict, filter: Filter, band: Band, rate: Rate) -> Bool {
  opaque
  identical(row.band, band)
    and row.passes == meets(filter, band, rate)
    and row.passes == (row.margin >= 0.0)
    and is_worst_margin(row.margin, filter, band, rate)
    and 1 <= row.tightest.size <= 3
    and (row.tightest[0].margin == row.margin or row.margin.is_nan())
    and every reading in row.tightest { is_true_reading(reading, filter, band, rate) }
}

spec fn is_true_reading(reading: Reading, filter: Filter, band: Band, rate: Rate) -> Bool {
  (any frequency in dense_grid(band, rate, filter.taps.size) {
    identical(frequency, reading.frequency)
  })
    and identical(reading.gain, filter.gain(reading.frequency / rate))
    and identical(reading.margin, room(band, reading.frequency, reading.gain))
}

spec fn is_worst_margin(margin: F64, filter: Filter, band: Band, rate: Rate) -> Bool {
  grid = dense_grid(band, rate, filter.taps.size)
  (every frequency in grid {
    not room(band, frequency, filter.gain(frequency / rate)) < margin
  })
    and (any frequency in grid {
      identical(room(band, frequency, filter.gain(frequency / rate)), margin)
    })
}

// What the claims mean by a margin. It's apart from `margin_of`, so that a slip there is caught.
spec fn room(band: Band, frequency: F64, gain: F64) -> F64 {
  below_ceiling = band.ceiling_at(frequency) - gain
  if band.floor_at(frequency) is some(floor) {
    min(below_ceiling, gain - floor)
  } else {
    below_ceiling
  }
}

fn judge_band(band: Band, rate: Rate, filter: Filter) -> BandVerdict {
  claim is_true_row(result, filter, band, rate)

  readings = dense_grid(band, rate, filter.taps.size).map(frequency => {
    gain = filter.gain(frequency / rate)
    Reading { frequency, gain, margin: margin_of(band, frequency, gain) }
  })

  BandVerdict {
    band,
    passes: readings.all(reading => allows(band, reading.frequency, reading.gain)),
    margin: readings.map(reading => reading.margin).min() else panic("a grid has its edges"),
    tightest: tightest_of(readings),
  }
}

fn allows(band: Band, frequency: F64, gain: F64) -> Bool {
  (band.floor_at(frequency) else -F64.infinity()) <= gain <= band.ceiling_at(frequency)
}

// The decibels from a gain to the band's nearer limit. It's negative outside the limits.
fn margin_of(band: Band, frequency: F64, gain: F64) -> F64 {
  claim identical(result, room(band, frequency, gain))
  claim (result >= 0.0) == allows(band, frequency, gain)

  floor = band.floor_at(frequency) else return band.ceiling_at(frequency) - gain
  min(band.ceiling_at(frequency) - gain, gain - floor)
}

// The bottoms of the deepest dips in the margin, so that one ripple isn't listed several times.
fn tightest_of(readings: [Reading]) -> List<Reading> {
  claim every dip in result {
    any reading in readings { identical(reading, dip) }
  }

  claim result.size <= 3 and result.is_empty() == readings.is_empty()
  claim if every reading in readings { not reading.margin.is_nan() } {
    every reading in readings { result[0].margin <= reading.margin }
  }

  first = readings.first() else return []
  var dips = List<Reading>(), bottom = first
  var crest = first.margin  // the highest margin since the bottom
  for i, reading in readings {
    invariant every dip in dips {
      any other in readings { identical(other, dip) }
    }

    invariant any other in readings { identical(other, bottom) }
    invariant if every other in readings { not other.margin.is_nan() } {
      every earlier in readings[..i] {
        bottom.margin <= earlier.margin or any dip in dips { dip.margin <= earlier.margin }
      }
    }

    is_new_dip = crest > max(bottom.margin, reading.margin) + least_crest
    if is_new_dip { dips.push(bottom) }
    if is_new_dip or reading.margin < bottom.margin {
      bottom = reading
      crest = reading.margin
    } else {
      crest = max(crest, reading.margin)
    }
  }

  dips.push(bottom)
  dips.sort_by(reading => reading.margin)
  dips.truncate(tightest_per_band)
  dips
}
