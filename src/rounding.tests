import ./aim { Aim }
import ./mask { Mask }
import ./remez
import ./samples { lowpass, passband, random_mask, random_unity_mask }

expect largest_shift([0.4, -0.1], 8) == 8
expect largest_shift([0.499], 8) == 7  // At 8 it would round up to 128.
expect largest_shift([-0.5], 8) == 8
expect largest_shift([1000.0], 8) == -3

test "at any finer scale, a tap would overflow the word" (others: [i16; 3], bits: Bits) {
  ideal = others.map(tap => F64(tap) / 1000.0) + [1e-4]
  finer = 2.0.powi(largest_shift(ideal, bits) + 1)
  expect ideal.any(tap => not fits_word(nearest_int(tap * finer), bits))
}

fn plainly_rounded_ripple(corridor: Corridor, ideal: [F64], bits: Bits) -> F64 {
  unit = 2.0.powi(-largest_shift(ideal, bits))
  corridor.worst_ripple(corridor.response(ideal.map(tap => (tap / unit).round() * unit)))
}

test "the search fits a mask that plain rounding misses" {
  corridor = Corridor(Aim.as_written(lowpass()), 36)
  ideal = remez.minimize_ripple(corridor).free
  expect plainly_rounded_ripple(corridor, ideal, 12) > 1.0
  expect search(corridor, ideal, 12).ripple < 1.0
}

test "the search finds a fit that changing one or two taps at a time doesn't" {
  corridor = Corridor(Aim.as_written(lowpass()), 35)
  expect search(corridor, remez.minimize_ripple(corridor).free, 11).ripple < 1.0
}

type TinyLength = Int where 1 <= it <= 24

test "the search reports its filter's ripple, and is never worse than plain rounding" (
  seed: u64,
  length: TinyLength,
  bits: Bits,
) {
  corridor = Corridor(Aim.as_written(random_mask(seed)), length)
  ideal = remez.minimize_ripple(corridor).free
  Rounded { filter, ripple } = search(corridor, ideal, bits)
  half = filter.taps[length / 2..].map(tap => F64(tap) / 2.0.powi(filter.shift))
  expect ripple == corridor.worst_ripple(corridor.response(half))
  expect ripple <= plainly_rounded_ripple(corridor, ideal, bits)
}

expect round_keeping_sum([0.4, 0.4, 0.4, 0.4, 0.4]) == [0, 1, 0, 1, 0]

test "with unity, the taps add up to one, and the search reports their ripple" (
  seed: u64,
  length: TinyLength,
  bits: Bits,
) {
  corridor = Corridor(Aim.as_written(random_unity_mask(seed)), length)
  Rounded { filter, ripple } = search(corridor, remez.minimize_ripple(corridor).free, bits)
  expect filter.taps.size == length and filter.taps.sum() == 1 << filter.shift
  free = filter.taps[length / 2 + 1..].map(tap => F64(tap) / 2.0.powi(filter.shift))
  expect ripple == corridor.worst_ripple(corridor.response(free))
}

test "taps that are too large for the word at any scale still add up to one" {
  gain = each(60.0, 199.0)
  mask = Mask(2.0, [passband(0.5, 0.8, gain - 1.0, gain + 1.0)]).with_unity()
  corridor = Corridor(Aim.as_written(mask), each(9, 10))
  filter = search(corridor, remez.minimize_ripple(corridor).free, each(2, 8)).filter
  expect filter.shift == 1 - corridor.length % 2 and filter.taps.sum() == 1 << filter.shift
}
