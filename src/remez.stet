// Remez exchange: the real coefficients of one length that have the least worst ripple.
//
// A reference has one more point than there are free coefficients, and its points lie on alternate
// sides of the target. Each round makes the ripple level across them, and then moves them to the
// peaks of that filter's ripple. The level rises until no peak is above it.
import ./corridor { Corridor }
import ./linear

// This leaves 99.9% of the mask's room, and far below it the level is lost in rounding.
pub const negligible_ripple = 1e-3

// Ripples that differ by less are taken as equal.
const tolerance = 1e-7

// Rounding can move an amplitude by this share of the sum of the taps' sizes.
const relative_noise = 1e-14

// About one exchange in 3,000 crowds its points together and stalls. Another start gets past that.
const start_offsets = [0.5, 0.25, 0.75, 0.0]
const max_rounds = 200

// Crests between a corridor's points may take this share of the room that's left for rounding.
const hidden_share = 0.1
const max_refinements = 20

// `free` has the taps that the corridor leaves free.
pub data Ideal { free: List<F64>, ripple: F64 }

type Side = above | below
data Peak { index: Int, side: Side, ripple: F64 }

// How an exchange ended.
type Outcome =
  | settled  // It has the least ripple, or a negligible one.
  | stopped  // It reached a filter that its caller was looking for.
  | stalled  // Its equations had no solution, or it ran out of rounds.

// The least ripple, on a corridor that gains points until they hide no crest that matters.
pub fn minimize_true_ripple(edit corridor: Corridor) -> Ideal {
  claim corridor.length == old corridor.length and corridor.is_unity() == old corridor.is_unity()

  var ideal = minimize_ripple(corridor)
  for _ in 0..max_refinements {
    if ideal.ripple > 1.0 { break }
    finer = corridor.with_crests_of(ideal.free)
    hidden = finer.worst_ripple(finer.response(ideal.free)) - ideal.ripple
    if hidden <= hidden_share * (1.0 - ideal.ripple) { break }
    corridor = finer
    ideal = minimize_ripple(corridor)
  }

  ideal
}

// If no exchange settles, this returns the best filter that it came across, or a shorter one.
pub fn minimize_ripple(corridor: Corridor) -> Ideal {
  (best, outcome) = try_each_start(corridor, _ => false)
  if outcome == :settled { return best }

  // With more taps than the mask needs, the level can be lost in rounding from every start.
  shorter_corridor = corridor.at_length(corridor.length - 2 * (corridor.length / 10))
  (shorter, _) = try_each_start(shorter_corridor, _ => false)
  fallback = padded(corridor, shorter.free)
  if fallback.ripple < best.ripple { fallback } else { best }
}

// Whether an exchange comes across a filter that's wanted, even one that isn't its best.
pub fn comes_across(corridor: Corridor, is_wanted: fn([F64]) -> Bool) -> Bool {
  (_, outcome) = try_each_start(corridor, is_wanted)
  outcome == :stopped
}

// Whether this filter shows that none of its length can meet the bands. It does if it breaks their
// limits on alternate sides, at more points than it has free coefficients: one that met them would
// cross it too often to be any other filter (de la Vallée Poussin). So it needn't be the best.
pub fn rules_out_fit(corridor: Corridor, free: [F64]) -> Bool {
  noise = noise_of(corridor, free)

  // An even length has no gain at half the sample rate.
  top = corridor.points[corridor.points.size - 1]
  if corridor.length % 2 == 0 and top.limits.low > noise { return true }

  var sides = List<Side>()
  for i, amplitude in corridor.response(free) {
    point = corridor.points[i]
    if not corridor.is_in_band(point) { continue }
    if amplitude - noise > point.limits.high { sides.push(:above) }
    if amplitude + noise < point.limits.low { sides.push(:below) }
  }

  sides.dedup()
  sides.size > free.size
}

fn noise_of(corridor: Corridor, free: [F64]) -> F64 {
  relative_noise * corridor.half_of(free).sum(tap => tap.abs())
}

// Starts again for as long as the exchange stalls. Returns the best filter that any came across,
// and how the last one ended.
fn try_each_start(corridor: Corridor, stops_at: fn([F64]) -> Bool) -> (Ideal, Outcome) {
  var best = padded(corridor, [])
  for offset in start_offsets {
    outcome = exchange(corridor, spread_evenly(corridor, offset), edit best, stops_at)
    if outcome != :stalled { return (best, outcome) }
  }

  (best, :stalled)
}

// A shorter filter, with zeros added at its ends.
fn padded(corridor: Corridor, shorter: [F64]) -> Ideal {
  free = shorter + List.filled(corridor.waves.size - shorter.size, 0.0)
  Ideal { free, ripple: corridor.worst_ripple(corridor.response(free)) }
}

// Keeps in `best` the filter with the least ripple so far.
fn exchange(
  corridor: Corridor,
  take reference: List<Peak>,
  edit best: Ideal,
  stops_at: fn([F64]) -> Bool,
) -> Outcome {
  for _ in 0..max_rounds {
    (free, level) = level_ripple(corridor, reference) else return :stalled
    if stops_at(free) { return :stopped }
    response = corridor.response(free)
    ripple = corridor.worst_ripple(response)
    if ripple < best.ripple { best = Ideal { free, ripple } }
    noise = noise_of(corridor, free)
    candidates =
      List.filled_by(usable_points(corridor), i => peak_at(corridor, i, response[i], noise))
    if ripple <= negligible_ripple or not candidates.any(peak => exceeds(peak.ripple, level)) {
      return :settled
    }

    for edit peak in reference { peak.ripple = level }
    reference = keep_highest(alternating_peaks(candidates, reference), reference.size)
  }

  :stalled
}

fn exceeds(ripple: F64, level: F64) -> Bool { ripple - level > tolerance * max(level, 1.0) }

// An even length has no gain at half the sample rate, so nothing can be leveled at that point.
fn usable_points(corridor: Corridor) -> Int {
  if corridor.length % 2 == 0 { corridor.points.size - 1 } else { corridor.points.size }
}

// A first reference, which starts at this fraction of its spacing.
fn spread_evenly(corridor: Corridor, offset: F64) -> List<Peak> {
  count = corridor.waves.size + 1
  List.filled_by(count, i => {
    frequency = 0.5 * (F64(i) + offset) / F64(count)
    index = corridor.points.partition_point(point => point.frequency < frequency)
    Peak { index, side: if i % 2 == 0 { :above } else { :below }, ripple: 0.0 }
  })
}

// The coefficients whose ripple is the same at every point of the reference, and that ripple.
fn level_ripple(corridor: Corridor, reference: [Peak]) -> (List<F64>, F64)? {
  equations = reference.map(peak => {
    point = corridor.points[peak.index]
    base = corridor.base[peak.index]
    var row = corridor.waves.map(wave => wave[peak.index])
    match peak.side {
      :above => row.extend([-point.room_above(), point.target.high - base])
      :below => row.extend([point.room_below(), point.target.low - base])
    }

    row
  })

  var free = try linear.solve(equations)
  level = free.pop() else panic("the ripple is the last unknown")
  (free, level)
}

// The highest peak of each run on one side, among the reference and the points that are worse than
// it. The reference alternates, so there are at least as many as it has.
fn alternating_peaks(candidates: [Peak], reference: [Peak]) -> List<Peak> {
  level = reference[0].ripple
  worst = candidates.find_max_by(candidate => candidate.ripple)
  var peaks = List<Peak>(), next = 0
  for index, candidate in candidates {
    var is_new = true
    while next < reference.size and reference[next].index == index {
      add_peak(edit peaks, reference[next])
      next += 1
      is_new = false
    }

    // While the level is below 0, a point of the reference can be worse on its other side. Only the
    // worst may join on both sides, since two such points would make the equations singular.
    if exceeds(candidate.ripple, level) and (is_new or worst == index) {
      add_peak(edit peaks, candidate)
    }
  }

  peaks
}

fn add_peak(edit peaks: List<Peak>, peak: Peak) {
  if peaks.last() is some(last) and last.side == peak.side {
    if peak.ripple > last.ripple { peaks[peaks.size - 1] = peak }
  } else {
    peaks.push(peak)
  }
}

// The ripple on the worse side, less what rounding could have added. Under a deep stopband that's
// far more than the tolerance, and an exchange that chased it would never settle.
fn peak_at(corridor: Corridor, index: Int, amplitude: F64, noise: F64) -> Peak {
  point = corridor.points[index]
  above = point.ripple_above(amplitude) - min(noise / point.room_above(), negligible_ripple)
  below = point.ripple_below(amplitude) - min(noise / point.room_below(), negligible_ripple)
  Peak { index, side: if above >= below { :above } else { :below }, ripple: max(above, below) }
}

// Drops the lowest peaks in a way that keeps the sides alternating: from an end, or two together.
fn keep_highest(take peaks: List<Peak>, count: Size) -> List<Peak> {
  while peaks.size > count {
    last = peaks.size - 1
    lowest = peaks.find_min_by(peak => peak.ripple) else panic("there are peaks")
    if peaks.size == count + 1 or lowest == 0 or lowest == last {
      _ = peaks.remove(if peaks[0].ripple <= peaks[last].ripple { 0 } else { last })
    } else {
      first = if peaks[lowest - 1].ripple < peaks[lowest + 1].ripple { lowest - 1 } else { lowest }
      peaks.remove_range(first, first + 2)
    }
  }

  peaks
}
