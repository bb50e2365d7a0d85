expect Limit.between(-3.0, -3.0, each(Scale.all)) == :flat(-3.0)
expect Limit.between(0.0, -20.0, :linear).at(9.5, 9.0, 11.0) == -5.0
expect Limit.between(0.0, -20.0, :log).at(2000.0, 200.0, 20000.0).is_near(-10.0, 1e-13)

expect "{Limit.flat(-0.25)}" == "-0.25"
expect "{Limit.between(0.0, -20.5, :linear)}" == "0:-20.5"
expect "{Limit.between(0.0, -20.5, :log)}" == "0:-20.5:log"

test "a slope is exact at its edges, and doesn't pass them even one float away" (
  slope: Slope,
  a: u32,
  b: u32,
) {
  unit = each(5e-324, 0.001, 1e298)
  (from, to) = ((F64(min(a, b)) + 1.0) * unit, (F64(max(a, b)) + 2.0) * unit)
  limit = Limit.sloped(slope)
  expect limit.at(from, from, to) == slope.start and limit.at(to, from, to) == slope.end
  for frequency in [from.nextafter(to), (from + to) / 2.0, to.nextafter(from)] {
    gain = limit.at(frequency, from, to)
    expect min(slope.start, slope.end) <= gain <= max(slope.start, slope.end)
  }
}

test "a log slope keeps its digits in the narrowest band and the widest" {
  limit = Limit.between(-200.0, 200.0, :log)
  expect limit.at(1e15 + 1.0, 1e15, 1e15 + 4.0).is_near(-100.0, 1e-11)
  expect limit.at(1e150, 1e-300, 1e300).is_near(100.0, 1e-11)
}
