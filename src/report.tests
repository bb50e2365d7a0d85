import ./samples { line, passband, refusal_of, shaped, stopband }

expect margin_text(0.12349) == "0.1234"
expect margin_text(-1e-15) == "-0.0001"
expect margin_text(F64.infinity()) == "Infinity"

test "a printed margin keeps its sign, and is under one place low but never high" (
  millionths: i32,
) {
  margin = (F64(millionths) + 0.5) / 1e6
  shown = margin_text(margin).to_float() else panic("a margin prints as a number")
  expect margin - 1e-4 < shown <= margin and (shown < 0.0) == (margin < 0.0)
}

test "a report names the band that fails" {
  mask = Mask(12000.0, [passband(0.0, 2000.0, -3.0, 1.0), stopband(4000.0, 6000.0, -20.0)])
  expect describe(verdict.judge(mask, Filter.mirrored([2, 1], 3, 4, 2)), mask.rate) == """
    FAIL: the mask is not met by 3 taps of 4 bits

    Margins (Hz, dB)
    band  from    to  lowest  highest   margin
    pass     0  2000      -3        1   0.5012  ok
    stop  4000  6000    none      -20  -7.9589  FAIL

    Tightest frequencies (Hz, dB)
    band  frequency      gain   margin
    pass     2000.0   -2.4988   0.5012
    pass        0.0    0.0000   1.0000
    stop     4000.0  -12.0412  -7.9589

    Coefficients (multiply each by 2^-2)
    1  2  1

    """
}

test "the nearer limit is the one at that frequency, and the highest on a tie" {
  band = shaped(0.0, 4.0, line(0.0, -8.0), line(2.0, -2.0))
  (gain, limit) = each((9.0, 0.0), (-2.0, 0.0), (-2.001, -4.0), (-F64.infinity(), -4.0))
  reading = Reading { frequency: 2.0, gain, margin: 0.0 }
  expect nearer_limit(band, reading) == limit
  expect nearer_limit(Band { ..band, floor: none }, reading) == 0.0
}

fn tightest_frequencies(band: Band, rate: Rate) -> List<Text> {
  mask = Mask(rate, [band])
  table_text = tightest_table(verdict.judge(mask, Filter.mirrored([2, 1], 3, 4, 2)).bands, rate)
  table_text.lines()[1..].map(line => "{line.words().list()[1]}")
}

expect tightest_frequencies(passband(59.96, 59.97, -1.0, 2.0), 48000.0) == ["59.97"]

test "at any rate, a tightest frequency is printed inside its band, and near its true place" (
  a: u32,
  b: u32,
) {
  rate = each(1e-300, 1.0, 48000.0, 2.4e9)
  (from, to) = (F64(min(a, b)).ldexp(-33) * rate, F64(max(a, b)).ldexp(-33) * rate)
  band = passband(from, to, -1.0, 2.0)
  result = verdict.judge(Mask(rate, [band]), Filter.mirrored([2, 1], 3, 4, 2)).bands[0]
  for i, text in tightest_frequencies(band, rate) {
    shown = text.to_float() else panic("a frequency prints as a number")
    expect from <= shown <= to and (shown - result.tightest[i].frequency).abs() <= 1e-5 * rate
  }
}

test "a clash is printed inside the overlap, with both limits there" {
  bands: List<Band> = [
    passband(0.0, 9000.06, -10.0, 1.0),
    shaped(8000.0, 12000.0, none, line(0.0, -40.0)),
  ]

  expect refusal_of(48000.0, bands).map(refusal => refusal_message(refusal))
    == "the mask leaves no room at 9000.06 Hz: band pass needs at least -10.0000 dB, "
      + "and band shaped allows at most -10.0006 dB"
}
