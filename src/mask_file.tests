import ./samples { line, log_line, passband, shaped, stopband }

test "reads bands among comments, blank lines and tabs, with the rate anywhere" {
  parsed = parse(
    "# draft\r\n\nband pass\t0 8e3 -0.1 +0.1 # flat\nrate 48000\nband stop 12000 24000 none -60"
  )
  expect parsed.rate == 48000.0
  expect parsed.bands == [passband(0.0, 8000.0, -0.1, 0.1), stopband(12000.0, 24000.0, -60.0)]
}

expect parse("\u{feff}rate 2\nband a 0 1 -1 1").rate == 2.0

expect parse("") fails Unreadable.no_rate
expect parse("rate 0") fails Unreadable.bad_line(1, :bad_rate)
expect parse("rate 5e-324") fails Unreadable.bad_line(1, :bad_rate)
expect parse("rate 1e999") fails Unreadable.bad_line(1, :bad_rate)
expect parse("rate 2\n\nrate 2") fails Unreadable.bad_line(3, :second_rate)
expect parse("band a 0 1 -1") fails Unreadable.bad_line(1, :unknown_line)
expect parse("band a -1 1 -1 1") fails Unreadable.bad_line(1, :bad_frequency)
expect parse("band a 0 NaN -1 1") fails Unreadable.bad_line(1, :bad_frequency)
expect parse("band a 1 0 -1 1") fails Unreadable.bad_line(1, :reversed_band)
expect parse("band a 0 1 -201 1") fails Unreadable.bad_line(1, :bad_floor)
expect parse("band a 0 1 -1 none") fails Unreadable.bad_line(1, :bad_ceiling)

expect parse_line("band shaped 1 2 -3:-4e1:log +1:.5")
  == :band(shaped(1.0, 2.0, log_line(-3.0, -40.0), line(1.0, 0.5)))

expect parse_line("band pass 1 2 -1:-1.0 1:1:log") == parse_line("band pass 1 2 -1 1")

fn expect_refused_as_either_limit(edges: Str, limit: Str, mistake: Mistake) {
  expect parse("\nband a {edges} {limit} 200") fails Unreadable.bad_line(2, mistake)
  expect parse("\nband a {edges} none {limit}") fails Unreadable.bad_line(2, mistake)
}

test "a slope of any other form is refused" {
  limit = each("1:2:lin", "1:2:LOG", "1:2:", "1:2:3", "1:2:log:log", "log:1:2")
  expect_refused_as_either_limit("1 2", limit, :bad_slope)
}

test "each end of a slope is a number from -200 to 200" {
  limit = each(":", "1:", ":1", "1:log", "none:1", "1:none", "-201:0", "0:201:log", "0:NaN")
  expect_refused_as_either_limit("1 2", limit, :bad_slope_end)
}

test "a slope that its band can't have is refused, even if its ends are equal" {
  expect_refused_as_either_limit("1 1", each("1:2", "1:2:log", "1:1", "1:1:log"), :no_width)
  expect_refused_as_either_limit(each("0 1", "-0 1"), each("1:2:log", "1:1:log"), :log_from_zero)
}

test "a band reads back as it was written" (drawn: Band) {
  floor = drawn.floor.map(gain => "{gain}") else "none"
  expect parse_line("band a {drawn.from} {drawn.to} {floor} {drawn.ceiling}")
    == :band(Band { ..drawn, name: "a" })
}

table LineEnd     | text: Str {
  line_feed       | "\n"
  carriage_return | "\r"
  both            | "\r\n"
}

// Other programs end a line at some of these.
table Lookalike       | text: Str {
  null                | "\u{0}"
  vertical_tab        | "\u{b}"
  form_feed           | "\u{c}"
  record_separator    | "\u{1e}"
  next_line           | "\u{85}"
  line_separator      | "\u{2028}"
  paragraph_separator | "\u{2029}"
}

data DrawnLine { has_band: Bool, comment: Lookalike?, end: LineEnd }

test "each line end ends one line and its comment, and nothing else does" (lines: List<DrawnLine>) {
  var text = "rate 2", names = List<Text>(), end = LineEnd.line_feed
  for i, line in lines + [DrawnLine { has_band: true, comment: none, end: :both }] {
    text.add(end.text)
    if line.has_band {
      names.push("b{i}")
      text.add("band b{i} 0 1 -1 1")
    }

    if line.comment is some(mark) { text.add("# {mark.text}band hidden 0 1 -1 1") }
    if text.ends_with("\r") and line.end == :line_feed { text.add(" ") }  // Keep these two apart.
    end = line.end
  }

  text.add(LineEnd.all[each(0..3)].text)
  expect parse(text).bands.map(band => band.name) == names
  expect parse(text + "oops") fails Unreadable.bad_line(lines.size + 3, :unknown_line)
}
