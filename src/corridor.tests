import ./filter { Filter }
import ./mask { Mask }
import ./samples {
  line, lowpass, passband, random_mask, random_sloped_mask, random_unity_mask, shaped, staircase,
  stopband,
}

fn limits_over(mask: Mask, from: F64, to: F64) -> Span {
  Stretch(Aim.as_written(mask), from, to).limits_at(from)
}

fn capped_limits_at(mask: Mask, hertz: F64) -> Span {
  Stretch(Aim.capped(mask), hertz, hertz).limits_at(hertz)
}

test "where bands overlap or touch, the tightest limits apply" {
  expect limits_over(staircase(), 15.0, 15.0).low.is_near(0.98855, 1e-5)
  expect limits_over(staircase(), 15.0, 18.0).low.is_near(0.89125, 1e-5)
  expect limits_over(staircase(), 18.0, 25.0).low.is_near(-1.01158, 1e-5)
  expect limits_over(staircase(), 32.0, 32.0) == Span { low: -0.001, high: 0.001 }
}

expect limits_over(lowpass(), 8000.0, 12000.0).high.is_near(2.02316, 1e-5)

test "capping lowers only the ceilings that are over 6 dB above every floor" {
  loose = Mask(100.0, [
    passband(0.0, 20.0, -1.0, 1.0),
    stopband(30.0, 50.0, -40.0),
    passband(0.0, 25.0, -9.0, 200.0),
  ])

  for hertz in [10.0, 40.0] {
    expect capped_limits_at(loose, hertz) == limits_over(loose, hertz, hertz)
  }

  expect capped_limits_at(loose, 22.0)
    == Span { ..limits_over(loose, 22.0, 22.0), high: amplitude_of(5.0) }
  expect capped_limits_at(loose, 27.0).high == 2.0 * amplitude_of(5.0)
  expect Aim.capped(lowpass()) == Aim.as_written(lowpass())
}

test "the hold and the cap count a slope's higher end, and the cap bends a slope" {
  mask = Mask(100.0, [shaped(0.0, 40.0, line(-30.0, -10.0), line(-20.0, 20.0))])
  expect limits_over(mask, 45.0, 45.0).high == 20.0
  expect capped_limits_at(mask, 10.0).high == amplitude_of(-10.0)
  expect capped_limits_at(mask, 30.0).high == amplitude_of(-4.0)
}

test "with unity, the hold and the cap count 0 dB as a limit" {
  quiet = Mask(100.0, [passband(10.0, 20.0, -41.0, -39.0)]).with_unity()
  expect limits_over(quiet, 5.0, 5.0).high == 2.0
  expect Aim.capped(quiet) == Aim.as_written(quiet)

  loose = Mask(100.0, [passband(10.0, 20.0, -41.0, 20.0)]).with_unity()
  expect limits_over(loose, 5.0, 5.0).high == 20.0
  expect capped_limits_at(loose, 15.0).high == amplitude_of(6.0)
}

test "open gaps allow 200 dB, and leave the bands as they are" {
  open = Aim.with_gaps_open(lowpass())
  expect Stretch(open, 8000.0, 12000.0).limits_at(8000.0) == Span { low: -1e10, high: 1e10 }
  expect Stretch(open, 0.0, 8000.0).limits_at(0.0) == limits_over(lowpass(), 0.0, 8000.0)
}

test "with unity, a target reaches 1 near 0 Hz, and always has room on both sides" (seed: u64) {
  points = Corridor(Aim.as_written(random_unity_mask(seed)), 9).points
  expect points[0].ripple(1.0) < 0.01
  expect points.all(point => point.room_above() > 0.0 and point.room_below() > 0.0)
}

test "a target keeps some room, however hard it leans between close limits" {
  limits = Span { low: 1.0 - 1e-10, high: 1.0 }
  expect limits.low < limits.at_lean(each(-1.0, 1.0) * (1.0 - 1e-9)) < limits.high
}

test "the grid rises from 0 to half the rate, with a ripple of 1 on each limit" {
  points = Corridor(Aim.as_written(staircase()), each(1, 30)).points
  expect points[0].frequency == 0.0 and points[points.size - 1].frequency == 0.5
  expect every i in 1..points.size { points[i - 1].frequency < points[i].frequency }
  expect points.all(point => point.ripple(point.limits.low) == 1.0)
  expect points.all(point => point.ripple(point.limits.high) == 1.0)
}

test "the response agrees with the published filter's gain" (half: [i8; 4]) {
  corridor = Corridor(Aim.as_written(lowpass()), each(7, 8))
  filter = Filter.mirrored(half.map(tap => Int(tap)), corridor.length, 8, 0)
  response = corridor.response(half.map(tap => F64(tap)))
  for i, point in corridor.points {
    expect response[i].abs().is_near(amplitude_of(filter.gain(point.frequency)), 1e-9)
  }
}

test "with unity, the response is that of the filter whose taps add up to one" (outer: [i8; 3]) {
  corridor = Corridor(Aim.as_written(lowpass().with_unity()), each(7, 8))
  filter = Filter.unity(outer.map(tap => Int(tap)), corridor.length, 16, 8)
  free = outer.map(tap => F64(tap) / 256.0)
  expect corridor.half_of(free) == filter.taps[corridor.length / 2..].map(tap => F64(tap) / 256.0)
  for i, amplitude in corridor.response(free) {
    expect amplitude.abs().is_near(amplitude_of(filter.gain(corridor.points[i].frequency)), 1e-9)
  }
}

test "crests between the points are found" (half: [i8; 6]) {
  corridor = Corridor(Aim.as_written(lowpass()), each(11, 12))
  filter = Filter.mirrored(half.map(tap => Int(tap)), corridor.length, 8, 0)
  taps = half.map(tap => F64(tap))
  sizes = corridor.with_crests_of(taps).response(taps).map(amplitude => amplitude.abs())
  highest = sizes.max() else panic("there are points")
  expect every step in 0..=2000 {
    amplitude_of(filter.gain(F64(step) / 4000.0)) <= highest * (1.0 + 1e-7)
  }
}

// The exchange's tests measure ripple by the corridor, so they rely on this one.
test "the corridor has just the room that the mask leaves" (seed: u64) {
  mask = each(random_mask(seed), random_sloped_mask(seed))
  highest = mask.bands.map(band => band.ceiling.higher_end()).max() else panic("a mask has a band")
  for point in Corridor(Aim.as_written(mask), 9).points {
    hertz = point.frequency * mask.rate
    bands = mask.bands.filter(band => band.from - 1e-12 <= hertz <= band.to + 1e-12)
    ceiling =
      bands.map(band => F64(band.ceiling_at(hertz))).min() else (highest + 20.0 * 2.0.log10())
    expect (20.0 * point.limits.high.log10()).is_near(ceiling, 1e-9)
    if bands.filter_map(band => band.floor_at(hertz)).max() is some(floor) {
      expect (20.0 * point.limits.low.log10()).is_near(floor, 1e-9)
    } else {
      expect point.limits.low == -point.limits.high
    }

    expect point.ripple(point.limits.low) == 1.0 and point.ripple(point.limits.high) == 1.0
    expect point.ripple((point.limits.low + point.limits.high) / 2.0) <= 0.0
  }
}
