// The frequencies at which a band is judged.
import ./band { Band, Hertz, Rate }

const steps_per_tap = 128  // from 0 to half the sample rate
const min_steps_per_band = 1024
const ratio_steps_per_band = 1024

// In rising order. A log slope can cross whole decades within the first of the even steps.
pub fn dense_grid(band: Band, rate: Rate, length: Size) -> List<F64> {
  claim result.size > 1024 and result.first() == band.from and result.last() == band.to
  claim every frequency in result { band.from <= frequency <= band.to }
  claim if band.has_log_slope() {
    is_permutation(result, even_grid(band, rate, length) + ratio_grid(band.from, band.to, 1024))
  } else {
    identical(result, even_grid(band, rate, length))
  }

  even = even_grid(band, rate, length)
  if not band.has_log_slope() { return even }
  (even + ratio_grid(band.from, band.to, ratio_steps_per_band)).sorted_by(frequency => frequency)
}

// Frequencies in steps of equal ratio, from one edge to the other.
pub fn ratio_grid(from: Hertz, to: Hertz, steps: Size) -> List<F64> {
  require 0.0 < from <= to, steps > 0

  claim result.size == steps + 1
  claim every frequency in result { from <= frequency <= to }

  List.filled_by(steps + 1, step => ratio_step(from, to, F64(step) / F64(steps)))
}

// The ratio of the edges could overflow, so each is raised to its own power.
fn ratio_step(from: Hertz, to: Hertz, fraction: F64) -> Hertz {
  (from.pow(1.0 - fraction) * to.pow(fraction)).clamp(from, to)
}

// Evenly spaced frequencies, from one edge of the band to the other.
fn even_grid(band: Band, rate: Rate, length: Size) -> List<F64> {
  claim result.size > 1024 and result.first() == band.from and result.last() == band.to
  claim every frequency in result { band.from <= frequency <= band.to }

  // No stretch of the band is skipped.
  claim if is_in_proof_range(band, rate) {
    every i in 1..result.size {
      result[i] - result[i - 1] <= widest_step(band, rate, length) + 1e-13 * rate
    }
  }

  steps = step_count(band, rate, length)
  grid = List.filled_by(steps + 1, step => frequency_at(band, step, steps))
  prove every i in 1..grid.size {
    if is_in_proof_range(band, rate) {
      grid[i] - grid[i - 1] <= widest_step(band, rate, length) + 1e-13 * rate
    }
  } by {
    neighbors_are_close(band, rate, i, grid.size - 1, widest_step(band, rate, length))
  }

  grid
}

// The prover can't follow rounding at the extremes of double precision, so tests cover those rates.
spec fn is_in_proof_range(band: Band, rate: Rate) -> Bool {
  1e-20 <= rate <= 1e20 and band.to <= rate / 2.0
}

// Its numbers are README.md's, and not the constants above, so that lowering those is caught.
spec fn widest_step(band: Band, rate: Rate, length: Size) -> F64 {
  min((band.to - band.from) / 1024.0, rate / (256.0 * F64(max(length, 1))))
}

fn step_count(band: Band, rate: Rate, length: Size) -> Size {
  claim result >= 1024
  claim if is_in_proof_range(band, rate) {
    (band.to - band.from) / F64(result) <= widest_step(band, rate, length) + 1e-14 * rate
      and 0.0 <= widest_step(band, rate, length) <= rate
  }

  width = band.to - band.from
  wanted = (2.0 * (width / rate) * F64(steps_per_tap) * F64(length)).ceil()
  max(wanted.to_int() else panic("a band is narrower than the rate"), min_steps_per_band)
}

fn frequency_at(band: Band, step: Size, steps: Size) -> F64 {
  require step <= steps, steps > 0

  claim band.from <= result <= band.to
  claim if step == 0 { result == band.from }
  claim if band.to <= 1e20 {
    (result - interpolated(band, step, steps)).abs() <= 2e-15 * band.to + 1e-50
  }

  if step == steps { return band.to }
  min(band.from + (band.to - band.from) * (F64(step) / F64(steps)), band.to)
}

spec fn interpolated(band: Band, step: Size, steps: Size) -> F64 {
  band.from + (band.to - band.from) * (F64(step) / F64(steps))
}

proof fn neighbors_are_close(band: Band, rate: Rate, step: Size, steps: Size, limit: F64) {
  require is_in_proof_range(band, rate), 0 < step <= steps <= 1 << 48, 0.0 <= limit <= rate
  require (band.to - band.from) / F64(steps) <= limit + 1e-14 * rate

  spec high = frequency_at(band, step, steps)
  spec low = frequency_at(band, step - 1, steps)
  claim high - low <= limit + 1e-13 * rate

  width = band.to - band.from
  (upper, lower) = (interpolated(band, step, steps), interpolated(band, step - 1, steps))
  prove 0.0 <= width <= rate and band.from <= rate
  prove upper - lower <= width / F64(steps) + 1e-14 * rate
  errors_add(high, low, upper, lower, width / F64(steps), limit, rate)
}

proof fn errors_add(high: F64, low: F64, upper: F64, lower: F64, step: F64, limit: F64, rate: F64) {
  require 1e-20 <= rate <= 1e20, 0.0 <= step <= rate, 0.0 <= limit <= rate
  require 0.0 <= high <= rate, 0.0 <= low <= rate, 0.0 <= upper <= rate, 0.0 <= lower <= rate
  require (high - upper).abs() <= 3e-15 * rate, (low - lower).abs() <= 3e-15 * rate
  require upper - lower <= step + 1e-14 * rate, step <= limit + 1e-14 * rate

  claim high - low <= limit + 1e-13 * rate
}
