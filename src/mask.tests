import ./samples { passband, stopband }

const pass = passband(0.0, 20.0, -1.0, 1.0)

test "overlapping bands that agree are accepted, in any order" {
  bands: List<Band> = [stopband(30.0, 50.0, -40.0), stopband(0.0, 50.0, 0.0), pass, pass]
  expect Mask(100.0, bands).bands == bands
}

test "a ceiling at or below another band's floor is refused, even on a shared edge" {
  stop = stopband(each(0.0, 10.0, 20.0), 50.0, each(-40.0, -1.0))
  expect Mask(100.0, [pass, stop]) fails Refusal.contradiction(pass, stop)
  expect Mask(100.0, [stop, pass]) fails Refusal.contradiction(pass, stop)
}

expect Mask(100.0, [passband(0.0, 20.0, 1.0, -1.0)]) fails :contradiction(_, _)
expect Mask(39.0, [pass]) fails :above_half_rate(_)
expect Mask(100.0, [stopband(0.0, 50.0, -40.0)]) fails :no_floor
expect Mask(100.0, []) fails :no_floor

type Small = Int where 0 <= it <= 5
data SmallBand { from: Small, width: Small, floor: Small, height: Small }

test "a mask is accepted just when each frequency has a gain inside all of its bands" (
  first: SmallBand,
  others: List<SmallBand>,
) {
  drawn = others + [first]
  has_room = every frequency in 0..=10 {
    any gain in 0..=10 {
      drawn
        .filter(band => band.from <= frequency <= band.from + band.width)
        .all(band => band.floor <= gain < band.floor + band.height)
    }
  }

  bands = drawn.map(
    band => passband(
      F64(band.from),
      F64(band.from + band.width),
      F64(band.floor),
      F64(band.floor + band.height),
    )
  )
  if has_room {
    expect Mask(20.0, bands).bands == bands
  } else {
    expect Mask(20.0, bands) fails :contradiction(_, _)
  }
}
