// The frequencies at which a band is judged, or a gap between bands is looked at.
import ./band { Band, Hertz, Interval, Rate }

const steps_per_tap = 128  // from 0 to half the sample rate
const min_steps_per_band = 1024
const ratio_steps_per_band = 1024

// In rising order. A log slope can cross whole decades within the first of the even steps.
pub fn dense_grid(band: Band, rate: Rate, length: Size) -> List<F64> {
  claim result.size > 1024 and result.first() == band.from and result.last() == band.to
  claim every frequency in result { band.from <= frequency <= band.to }
  claim if band.has_log_slope() {
    is_permutation(
      result,
      even_grid(band.interval(), rate, length) + ratio_grid(band.from, band.to, 1024),
    )
  } else {
    identical(result, even_grid(band.interval(), rate, length))
  }

  even = even_grid(band.interval(), rate, length)
  if not band.has_log_slope() { return even }
  (even + ratio_grid(band.from, band.to, ratio_steps_per_band)).sorted_by(frequency => frequency)
}

// Frequencies in steps of equal ratio, from one edge to the other.
pub fn ratio_grid(from: Hertz, to: Hertz, steps: Size) -> List<F64> {
  require 0.0 < from <= to, steps > 0

  claim result.size == steps + 1
  claim every frequency in result { from <= frequency <= to }

  List.filled_by(steps + 1, step => ratio_step(from, to, F64(step) / F64(steps)))
}

// The ratio of the edges could overflow, so each is raised to its own power.
fn ratio_step(from: Hertz, to: Hertz, fraction: F64) -> Hertz {
  (from.pow(1.0 - fraction) * to.pow(fraction)).clamp(from, to)
}

// Evenly spaced frequencies, from one edge of the interval to the other.
pub fn even_grid(interval: Interval, rate: Rate, length: Size) -> List<F64> {
  claim result.size > 1024 and result.first() == interval.from and result.last() == interval.to
  claim every frequency in result { interval.from <= frequency <= interval.to }

  // No stretch of the interval is skipped.
  claim if is_in_proof_range(interval, rate) {
    every i in 1..result.size {
      result[i] - result[i - 1] <= widest_step(interval, rate, length) + 1e-13 * rate
    }
  }

  steps = step_count(interval, rate, length)
  grid = List.filled_by(steps + 1, step => frequency_at(interval, step, steps))
  prove every i in 1..grid.size {
    if is_in_proof_range(interval, rate) {
      grid[i] - grid[i - 1] <= widest_step(interval, rate, length) + 1e-13 * rate
    }
  } by {
    neighbors_are_close(interval, rate, i, grid.size - 1, widest_step(interval, rate, length))
  }

  grid
}

// The prover can't follow rounding at the extremes of double precision, so tests cover those rates.
spec fn is_in_proof_range(interval: Interval, rate: Rate) -> Bool {
  1e-20 <= rate <= 1e20 and interval.to <= rate / 2.0
}

// Its numbers are README.md's, and not the constants above, so that lowering those is caught.
spec fn widest_step(interval: Interval, rate: Rate, length: Size) -> F64 {
  min((interval.to - interval.from) / 1024.0, rate / (256.0 * F64(max(length, 1))))
}

fn step_count(interval: Interval, rate: Rate, length: Size) -> Size {
  claim result >= 1024
  claim if is_in_proof_range(interval, rate) {
    (interval.to - interval.from) / F64(result)
        <= widest_step(interval, rate, length) + 1e-14 * rate
      and 0.0 <= widest_step(interval, rate, length) <= rate
  }

  width = interval.to - interval.from
  wanted = (2.0 * (width / rate) * F64(steps_per_tap) * F64(length)).ceil()
  max(wanted.to_int() else panic("an interval is narrower than the rate"), min_steps_per_band)
}

fn frequency_at(interval: Interval, step: Size, steps: Size) -> F64 {
  require step <= steps, steps > 0

  claim interval.from <= result <= interval.to
  claim if step == 0 { result == interval.from }
  claim if interval.to <= 1e20 {
    (result - interpolated(interval, step, steps)).abs() <= 2e-15 * interval.to + 1e-50
  }

  if step == steps { return interval.to }
  min(interval.from + (interval.to - interval.from) * (F64(step) / F64(steps)), interval.to)
}

spec fn interpolated(interval: Interval, step: Size, steps: Size) -> F64 {
  interval.from + (interval.to - interval.from) * (F64(step) / F64(steps))
}

proof fn neighbors_are_close(interval: Interval, rate: Rate, step: Size, steps: Size, limit: F64) {
  require is_in_proof_range(interval, rate), 0 < step <= steps <= 1 << 48, 0.0 <= limit <= rate
  require (interval.to - interval.from) / F64(steps) <= limit + 1e-14 * rate

  spec high = frequency_at(interval, step, steps)
  spec low = frequency_at(interval, step - 1, steps)
  claim high - low <= limit + 1e-13 * rate

  width = interval.to - interval.from
  (upper, lower) = (interpolated(interval, step, steps), interpolated(interval, step - 1, steps))
  prove 0.0 <= width <= rate and interval.from <= rate
  prove upper - lower <= width / F64(steps) + 1e-14 * rate
  errors_add(high, low, upper, lower, width / F64(steps), limit, rate)
}

proof fn errors_add(high: F64, low: F64, upper: F64, lower: F64, step: F64, limit: F64, rate: F64) {
  require 1e-20 <= rate <= 1e20, 0.0 <= step <= rate, 0.0 <= limit <= rate
  require 0.0 <= high <= rate, 0.0 <= low <= rate, 0.0 <= upper <= rate, 0.0 <= lower <= rate
  require (high - upper).abs() <= 3e-15 * rate, (low - lower).abs() <= 3e-15 * rate
  require upper - lower <= step + 1e-14 * rate, step <= limit + 1e-14 * rate

  claim high - low <= limit + 1e-13 * rate
}
