import math { pi }
import random
import ./aim { Aim }
import ./mask { Mask }
import ./samples {
  ShortLength, lowpass, passband, random_mask, random_sloped_mask, random_unity_mask, staircase,
  stopband,
}

// By the alternation theorem, no filter of the same length has less ripple than this one reaches on
// alternate sides, at one more point than it has free coefficients.
fn is_optimal(corridor: Corridor, ideal: Ideal, slack: F64 = 1e-5) -> Bool {
  nearly = ideal.ripple * (1.0 - 1e-5) - slack
  var sides = List<Side>()
  for i, amplitude in corridor.response(ideal.free) {
    if corridor.points[i].ripple(amplitude) > ideal.ripple { return false }
    if corridor.points[i].ripple_above(amplitude) >= nearly { sides.push(:above) }
    if corridor.points[i].ripple_below(amplitude) >= nearly { sides.push(:below) }
  }

  sides.dedup()
  is_held_by_null =
    corridor.length % 2 == 0 and corridor.points[corridor.points.size - 1].ripple(0.0) >= nearly
  sides.size > ideal.free.size
    or is_held_by_null
    or ideal.ripple <= 0.001
    or (corridor.is_unity() and is_held_by_unity(corridor, nearly))
}

// Whether a point is so near 0 Hz that no filter with less ripple than this can get there from 1.
// Such a filter's amplitude has a bound, and so has its curvature (Bernstein's inequality).
fn is_held_by_unity(corridor: Corridor, ripple: F64) -> Bool {
  bound = corridor.points.map(point => point.target.high + ripple * point.room_above()).max()
    else panic("there are points")
  corridor.points.any(point => {
    drift = bound * (pi * F64(corridor.length) * point.frequency).powi(2) / 2.0
    point.ripple_above(1.0 - drift) >= ripple
  })
}

test "one tap splits the difference between a passband and a stopband" {
  // The amplitude should be from 1 to 10, and then under 0.1. So (5.5 - tap) / 4.5 = tap / 0.1.
  mask = Mask(8.0, [passband(0.0, 1.0, 0.0, 20.0), stopband(3.0, 4.0, -20.0)])
  ideal = minimize_ripple(Corridor(Aim.as_written(mask), 1))
  expect ideal.free[0].is_near(0.55 / 4.6, 1e-9)
  expect ideal.ripple.is_near(5.5 / 4.6, 1e-9)
}

test "a lowpass has the least ripple at every length" {
  corridor = Corridor(Aim.as_written(lowpass()), each(1..60))
  expect is_optimal(corridor, minimize_ripple(corridor))
}

test "bands that touch gain room as the filter grows" {
  expect minimize_ripple(Corridor(Aim.as_written(staircase()), 75)).ripple < 0.1
}

test "any mask gets the least ripple" (seed: u64, length: ShortLength) {
  corridor = Corridor(Aim.as_written(random_mask(seed)), length)
  expect is_optimal(corridor, minimize_ripple(corridor))
}

test "a sloped mask gets the least ripple" (seed: u64, length: ShortLength) {
  corridor = Corridor(Aim.as_written(random_sloped_mask(seed)), length)
  expect is_optimal(corridor, minimize_ripple(corridor))
}

// With the middle tap spoken for, there's one free coefficient fewer, and no peak at 0 Hz.
test "a mask with unity gets the least ripple" (seed: u64, length: ShortLength) {
  corridor = Corridor(Aim.as_written(random_unity_mask(seed)), length)
  ideal = minimize_ripple(corridor)
  expect ideal.free.size == (length - 1) / 2 and is_optimal(corridor, ideal)
}

test "a stopband that starts a hair above 0 Hz sets the least ripple by itself" {
  (seed, length) = each((6362, 3), (21543, 24), (28272, 33))
  corridor = Corridor(Aim.as_written(random_unity_mask(u64(seed))), length)
  expect is_optimal(corridor, minimize_ripple(corridor))
}

type GreatDepth = Int where 100 <= it <= 200
type MiddleLength = Int where 40 <= it <= 70

fn deep_lowpass(seed: u64, depth: GreatDepth) -> Mask {
  var rng = random.new(seed)
  (pass_edge, stop_edge) = (0.3 * rng.float(), 0.6 + 0.3 * rng.float())
  Mask(2.0, [passband(0.0, pass_edge, -0.1, 0.1), stopband(stop_edge, 1.0, -F64(depth))])
}

// This far down, double precision can only tell the ripple to a thousandth of the room each way.
test "a stopband of any depth gets the least ripple" (
  seed: u64,
  depth: GreatDepth,
  length: MiddleLength,
) {
  corridor = Corridor(Aim.as_written(deep_lowpass(seed, depth)), length)
  expect is_optimal(corridor, minimize_ripple(corridor), slack: 2e-3)
}

test "a length at which no start settles is still as good as a shorter one" {
  corridor = Corridor(Aim.as_written(deep_lowpass(each(1, 828), each(143, 171))), each(65, 68))
  expect is_optimal(corridor, minimize_ripple(corridor), slack: 2e-3)
}

// In turn: noise taken for peaks, a first start that stalls, and two levels that stay below 0.
test "masks on which the exchange once stalled" {
  (seed, length) = each((74, 75), (28, 169), (1211, 2), (1202, 3))
  corridor = Corridor(Aim.as_written(random_mask(u64(seed))), length)
  expect is_optimal(corridor, minimize_ripple(corridor))
}
