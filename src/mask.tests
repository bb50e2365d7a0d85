import random
import ./aim { Aim }
import ./limit { Limit, Scale }
import ./samples { line, log_line, passband, refusal_of, shaped, stopband }

const pass = passband(0.0, 20.0, -1.0, 1.0)

test "overlapping bands that agree are accepted, in any order" {
  bands: List<Band> = [stopband(30.0, 50.0, -40.0), stopband(0.0, 50.0, 0.0), pass, pass]
  expect Mask(100.0, bands).bands == bands
}

test "a ceiling at or below another band's floor is refused, even on a shared edge" {
  stop = stopband(each(0.0, 10.0, 20.0), 50.0, each(-40.0, -1.0))
  expect Mask(100.0, [pass, stop]) fails Refusal.contradiction(pass, stop)
  expect Mask(100.0, [stop, pass]) fails Refusal.contradiction(pass, stop)
}

expect Mask(100.0, [passband(0.0, 20.0, 1.0, -1.0)]) fails :contradiction(_, _)
expect Mask(39.0, [pass]) fails :above_half_rate(_)
expect Mask(100.0, [stopband(0.0, 50.0, -40.0)]) fails :no_floor
expect Mask(100.0, []) fails :no_floor

type Small = Int where 0 <= it <= 5
data SmallBand { from: Small, width: Small, floor: Small, height: Small }

test "a mask is accepted just when each frequency has a gain inside all of its bands" (
  first: SmallBand,
  others: List<SmallBand>,
) {
  drawn = others + [first]
  has_room = every frequency in 0..=10 {
    any gain in 0..=10 {
      drawn
        .filter(band => band.from <= frequency <= band.from + band.width)
        .all(band => band.floor <= gain < band.floor + band.height)
    }
  }

  bands = drawn.map(
    band => passband(
      F64(band.from),
      F64(band.from + band.width),
      F64(band.floor),
      F64(band.floor + band.height),
    )
  )
  if has_room {
    expect Mask(20.0, bands).bands == bands
  } else {
    expect Mask(20.0, bands) fails :contradiction(_, _)
  }
}

test "a slope is compared frequency by frequency, and not by its ends" {
  bands: List<Band> = [
    shaped(0.0, 40.0, line(-1.0, -41.0), line(1.0, -39.0)),
    stopband(30.0, 50.0, -30.0),
  ]

  expect Mask(100.0, bands).bands == bands
  expect Mask(100.0, bands + [stopband(29.0, 50.0, -30.0)]) fails :sloped_contradiction(_, _, _, _)
}

test "limits that agree at both ends are refused if they bend toward each other and cross" {
  bent_apart = shaped(1000.0, 16000.0, line(-1.0, 15.0), log_line(0.0, 20.0))
  expect refusal_of(48000.0, [bent_apart]) is none

  bent_together = shaped(1000.0, 16000.0, log_line(-20.0, 0.0), line(-15.0, 1.0))
  expect refusal_of(48000.0, [bent_together]) is some(:sloped_contradiction(_, _, worst, _))
    and worst.is_near(6762.633, 1e-3)
}

test "flat limits need only a hair of room, even beside a slope" {
  expect refusal_of(2.0, [passband(0.0, 1.0, -1e-20, 0.0), shaped(0.0, 1.0, none, line(1.0, 2.0))])
    is none
}

// A slope as README.md defines it. It's apart from the code's own, so that a slip there is caught.
fn plain_gain(limit: Limit, from: F64, to: F64, frequency: F64) -> F64 {
  share = if limit.is_log() {
    (frequency / from).ln() / (to / from).ln()
  } else {
    (frequency - from) / (to - from)
  }

  limit.start() * (1.0 - share) + limit.end() * share
}

fn plain_room(needs: Band, forbids: Band, frequency: F64) -> F64 {
  floor = needs.floor else panic("it has a floor")
  plain_gain(forbids.ceiling, forbids.from, forbids.to, frequency)
    - plain_gain(floor, needs.from, needs.to, frequency)
}

// Looks at 101 frequencies, and then again and again around the worst of them.
fn least_room_by_search(needs: Band, forbids: Band) -> F64 {
  var from: F64 = max(needs.from, forbids.from), to: F64 = min(needs.to, forbids.to)
  var least = F64.infinity()
  for _ in 0..8 {
    places = List.filled_by(101, i => from + (to - from) * (F64(i) / 100.0))
    worst =
      places.find_min_by(place => plain_room(needs, forbids, place)) else panic("there are places")
    least = min(least, plain_room(needs, forbids, places[worst]))
    from = places[max(worst - 1, 0)]
    to = places[min(worst + 1, 100)]
  }

  least
}

// It reaches across 3 to 4 units.
fn band_across(edit rng: random.Rng, unit: F64, floor: Limit?, ceiling: Limit) -> Band {
  shaped((0.01 + 2.99 * rng.float()) * unit, (4.0 + 6.0 * rng.float()) * unit, floor, ceiling)
}

test "limits that meet anywhere are refused at their worst, and 1e-9 dB of room is enough" (
  seed: u64,
  floor_scale: Scale,
  ceiling_scale: Scale,
) {
  var rng = random.new(seed)
  unit = each(1e-300, 1000.0, 1e306)
  rise = 60.0 * rng.float() - 30.0
  needs = band_across(
    edit rng,
    unit,
    Limit.between(0.0, rise * F64(rng.below(3)), floor_scale),
    :flat(200.0),
  )
  drawn = band_across(edit rng, unit, none, Limit.between(0.0, rise, ceiling_scale))

  room = each(-5.0, -1e-9, 0.0, 1e-9, 5.0)
  lift = room - least_room_by_search(needs, drawn)
  forbids = Band { ..drawn, ceiling: Limit.between(lift, lift + rise, ceiling_scale) }
  refusal = refusal_of(20.0 * unit, [forbids, needs])
  if room > 0.0 {
    expect refusal is none
  } else {
    expect refusal is some(:sloped_contradiction(_, _, worst, _))
      and needs.covers(worst)
      and forbids.covers(worst)
      and plain_room(needs, forbids, worst).is_near(room, 1e-11)
  }
}

test "unity is refused for the first band that leaves no room around 0 dB at 0 Hz" {
  tight = each(
    stopband(0.0, 5.0, 0.0),
    stopband(-0.0, 0.0, -0.5),
    passband(0.0, 5.0, 0.0, 1.0),
    passband(0.0, 5.0, -1.0, -0.0),
    shaped(0.0, 5.0, line(0.0, -6.0), :flat(1.0)),
    shaped(0.0, 5.0, none, line(0.0, 6.0)),
  )

  mask = Mask(100.0, [pass, tight, Band { ..tight, name: "later" }])
  expect mask.with_unity() fails Refusal.no_room_for_unity(tight)
}

test "unity needs only a hair of room, and only at 0 Hz" {
  band = each(
    passband(0.0, 5.0, -1e-300, 1e-300),
    passband(1e-300, 5.0, -60.0, -50.0),
    shaped(0.0, 5.0, line(-1.0, -9.0), line(1.0, -7.0)),
    shaped(0.0, 5.0, line(-1.0, 7.0), line(1.0, 9.0)),
  )

  mask = Mask(100.0, [band]).with_unity()
  expect mask.bands == [band] and mask.is_unity
  expect Aim.capped(mask).mask.is_unity and Aim.with_gaps_open(mask).mask.is_unity
}
