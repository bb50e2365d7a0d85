// The hold: how much gain there may be where no band applies. A free design could swing high enough
// there to use up the word size and spoil the arithmetic. A filter that meets the bands passes even
// if rounding took it over the hold, but with a warning.
import ./band { Band, Hertz, Interval }
import ./filter { Filter }
import ./frequencies { even_grid }
import ./limit { amplitude_of }
import ./mask { Mask }

// The hold is this far above the highest limit. The design allows twice the amplitude, which is
// 6.02 dB, and the warning counts from exactly 6. Making either match the other would change
// answers, and the slack covers the 0.02 dB between them.
const design_headroom_ratio = 2.0
const warning_headroom_decibels = 6.0

const slack = 0.1  // the decibels by which a gain may be over the hold, with no warning

// Peaks that are equal can be computed this many decibels apart.
const rounding_noise = 1e-10

// A gain that's too far over the hold, and the gap that it's in.
pub data Overshoot { gain: F64, frequency: F64, gap: Interval }

// The hold as an amplitude, for a design that lets no band have more than `cap` decibels.
pub fn design_amplitude(cap: F64) -> F64 { design_headroom_ratio * amplitude_of(cap) }

// The hold in decibels, as the warning gives it.
pub fn level(mask: Mask) -> F64 { mask.highest_limit + warning_headroom_decibels }

// The highest overshoot, at the lowest frequency on a tie.
pub fn worst_overshoot(mask: Mask, filter: Filter) -> Overshoot? {
  claim (result is none) == is_kept(mask, filter)

  all = gaps(mask).flat_map(gap => overshoots_in(gap, mask, filter))
  highest = try all.max_by(over => over.gain)
  all.first_where(over => over.gain >= highest.gain - rounding_noise) else highest
}

fn overshoots_in(gap: Interval, mask: Mask, filter: Filter) -> List<Overshoot> {
  claim result.is_empty() == is_kept_in(gap, mask, filter)

  readings = even_grid(gap, mask.rate, filter.taps.size).map(frequency => {
    Overshoot { gain: filter.gain(frequency / mask.rate), frequency, gap }
  })

  readings.filter(reading => reading.gain > level(mask) + slack)
}

pub spec fn is_kept(mask: Mask, filter: Filter) -> Bool {
  every gap in gaps(mask) { is_kept_in(gap, mask, filter) }
}

// Whether the gain stays within 0.1 dB of the hold. Its numbers are README.md's.
spec fn is_kept_in(gap: Interval, mask: Mask, filter: Filter) -> Bool {
  every frequency in even_grid(gap, mask.rate, filter.taps.size) {
    not filter.gain(frequency / mask.rate) > mask.highest_limit + 6.0 + 0.1
  }
}

// The stretches that no band covers, in rising order. Each includes its edges, which may be a
// band's.
fn gaps(mask: Mask) -> List<Interval> {
  // Half a rate is always over 0, but the prover can't follow the smallest ones.
  claim if mask.rate / 2.0 > 0.0 { covers_up_to(mask.rate / 2.0, mask.bands, result) }

  var found = List<Interval>(), reached: Hertz = 0.0
  for band in mask.bands.sorted_by(band => band.from) {
    invariant reached == 0.0 or covers_up_to(reached, mask.bands, found)

    if reached < band.from { found.push(Interval { from: reached, to: band.from }) }
    if reached < band.to { reached = band.to }
  }

  if reached < mask.rate / 2.0 { found.push(Interval { from: reached, to: mask.rate / 2.0 }) }
  found
}

spec fn covers_up_to(end: F64, bands: [Band], gaps_found: [Interval]) -> Bool {
  every frequency: F64 {
    if 0.0 <= frequency <= end {
      (any band in bands { band.covers(frequency) })
        or any gap in gaps_found { gap.covers(frequency) }
    }
  }
}
