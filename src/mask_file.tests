import ./samples { passband, stopband }

test "reads bands among comments, blank lines and tabs, with the rate anywhere" {
  parsed = parse(
    "# draft\r\n\nband pass\t0 8e3 -0.1 +0.1 # flat\nrate 48000\nband stop 12000 24000 none -60"
  )
  expect parsed.rate == 48000.0
  expect parsed.bands == [passband(0.0, 8000.0, -0.1, 0.1), stopband(12000.0, 24000.0, -60.0)]
}

expect parse("\u{feff}rate 2\nband a 0 1 -1 1").rate == 2.0

expect parse("") fails Unreadable.no_rate
expect parse("rate 0") fails Unreadable.bad_line(1, :bad_rate)
expect parse("rate 5e-324") fails Unreadable.bad_line(1, :bad_rate)
expect parse("rate 1e999") fails Unreadable.bad_line(1, :bad_rate)
expect parse("rate 2\n\nrate 2") fails Unreadable.bad_line(3, :second_rate)
expect parse("band a 0 1 -1") fails Unreadable.bad_line(1, :unknown_line)
expect parse("band a -1 1 -1 1") fails Unreadable.bad_line(1, :bad_frequency)
expect parse("band a 0 NaN -1 1") fails Unreadable.bad_line(1, :bad_frequency)
expect parse("band a 1 0 -1 1") fails Unreadable.bad_line(1, :reversed_band)
expect parse("band a 0 1 -201 1") fails Unreadable.bad_line(1, :bad_floor)
expect parse("band a 0 1 -1 none") fails Unreadable.bad_line(1, :bad_ceiling)

test "a band reads back as it was written" (drawn: Band) {
  if drawn.ceiling is :sloped(_) or drawn.floor is some(:sloped(_)) { return }
  floor = drawn.floor.map(gain => "{gain}") else "none"
  expect parse_line("band a {drawn.from} {drawn.to} {floor} {drawn.ceiling}")
    == :band(Band { ..drawn, name: "a" })
}
