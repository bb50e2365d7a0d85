// Lengths, bands and masks that the tests of several modules share.
import random
import ./band { Band, Hertz, Rate }
import ./limit { Decibels, Limit, Scale }
import ./mask { Mask, Refusal }

pub type ShortLength = Int where 1 <= it <= 40

pub fn passband(from: Hertz, to: Hertz, floor: Decibels, ceiling: Decibels) -> Band {
  Band { name: "pass", from, to, floor: :flat(floor), ceiling: :flat(ceiling) }
}

pub fn stopband(from: Hertz, to: Hertz, ceiling: Decibels) -> Band {
  Band { name: "stop", from, to, floor: none, ceiling: :flat(ceiling) }
}

pub fn shaped(from: Hertz, to: Hertz, floor: Limit?, ceiling: Limit) -> Band {
  Band { name: "shaped", from, to, floor, ceiling }
}

pub fn line(start: Decibels, end: Decibels) -> Limit { Limit.between(start, end, :linear) }
pub fn log_line(start: Decibels, end: Decibels) -> Limit { Limit.between(start, end, :log) }

pub fn refusal_of(rate: Rate, bands: [Band]) -> Refusal? {
  _ = Mask(rate, bands) catch refusal { return refusal }
  none
}

pub fn lowpass() -> Mask {
  Mask(48000.0, [passband(0.0, 8000.0, -0.1, 0.1), stopband(12000.0, 24000.0, -60.0)])
}

// Its bands touch and overlap, and leave no gap.
pub fn staircase() -> Mask {
  Mask(100.0, [
    stopband(0.0, 50.0, 0.1),
    passband(0.0, 15.0, -0.1, 0.1),
    passband(15.0, 18.0, -1.0, 0.1),
    stopband(25.0, 50.0, -30.0),
    stopband(32.0, 50.0, -60.0),
  ])
}

// Passbands and stopbands in turn, of uneven widths and depths, with gaps that may be capped.
pub fn random_mask(seed: u64) -> Mask {
  var rng = random.new(seed), bands = List<Band>(), edge = 0.0
  first = rng.below(2)
  for i in first..first + 2 + rng.below(4) {
    from = if bands.is_empty() and rng.below(3) > 0 { 0.0 } else { edge + 1.0 + 4.0 * rng.float() }
    edge = from + F64(rng.below(12))
    ripple = 10.0.pow(0.5 - 2.5 * rng.float())
    depth = 20.0 + 80.0 * rng.float()
    bands.push(
      if i % 2 == 0 { passband(from, edge, -ripple, ripple) } else { stopband(from, edge, -depth) }
    )
  }

  if rng.below(3) == 0 { edge += 20.0 * rng.float() }
  if rng.below(2) == 0 { bands.push(stopband(0.0, edge, 0.0)) }
  Mask(2.0 * edge, bands)
}

// A passband that tilts, between skirts that touch it or start a little way off. The lower skirt
// reaches down through as many as eight decades, and a loose ceiling may overlap them all.
pub fn random_sloped_mask(seed: u64) -> Mask {
  var rng = random.new(seed)
  from = 0.2 + 0.15 * rng.float()
  to = from + 0.05 + 0.25 * rng.float()
  (ripple, tilt) = (10.0.pow(0.5 - 1.5 * rng.float()), 12.0 * rng.float() - 6.0)
  scale = Scale.all[rng.below(2)]
  floor = Limit.between(-ripple, tilt - ripple, scale)
  ceiling = Limit.between(ripple, tilt + ripple, scale)

  rise = Limit.between(-20.0 - 50.0 * rng.float(), ripple, Scale.all[rng.below(2)])
  fall = Limit.between(tilt + ripple, -20.0 - 30.0 * rng.float(), Scale.all[rng.below(2)])
  corner = to + 0.15 + 0.15 * rng.float()
  var bands: List<Band> = [
    shaped(10.0.pow(-2.0 - 6.0 * rng.float()), from - 0.03 * F64(rng.below(2)), none, rise),
    shaped(from, to, floor, ceiling),
    shaped(to, corner, none, fall),
    shaped(corner, 1.0, none, line(fall.end(), -20.0 - 50.0 * rng.float())),
  ]

  if rng.below(2) == 0 {
    bands.push(shaped(0.0, 1.0, none, line(7.0, 20.0 * rng.float() + 7.0)))
  }

  Mask(2.0, bands)
}

// One of the masks above, or one that's lopsided around 0 dB, with any band dropped that would have
// unity refused.
pub fn random_unity_mask(seed: u64) -> Mask {
  var rng = random.new(seed)
  mask = match rng.below(3) {
    0 => random_mask(seed)
    1 => random_sloped_mask(seed)
    else => {
      (below, above) = (10.0.pow(0.5 - 4.0 * rng.float()), 10.0.pow(0.5 - 4.0 * rng.float()))
      from = F64(rng.below(2)) * 10.0.pow(-1.0 - 8.0 * rng.float())
      to = 0.1 + 0.4 * rng.float()
      stop = stopband(to + 0.15 + 0.2 * rng.float(), 1.0, -20.0 - 50.0 * rng.float())
      Mask(2.0, [passband(from, to, -below, above), stop])
    }
  }

  bands = mask.bands.filter(band => band.from > 0.0 or band.ceiling.start() > 0.0)
  Mask(mask.rate, bands).with_unity()
}
