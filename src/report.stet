// What the editor reads: the verdict, the margins and the coefficients, or why a mask is refused.
import unicode
import ./band { Band, Hertz, Rate }
import ./filter { Filter }
import ./hold { Overshoot }
import ./mask { Mask, Refusal }
import ./verdict { BandVerdict, Reading, Verdict }

pub fn describe(verdict: Verdict, rate: Rate) -> Text {
  filter = verdict.filter
  outcome = if verdict.passes() { "PASS: the mask is met" } else { "FAIL: the mask is not met" }
  """
    {outcome} by {filter.taps.size.with_noun("tap", "taps")} of {filter.bits} bits

    Margins (Hz, dB)
    {margin_table(verdict.bands)}
    Tightest frequencies (Hz, dB)
    {tightest_table(verdict.bands, rate)}
    Coefficients (multiply each by 2^{-filter.shift})
    {coefficient_table(filter)}
    """
}

pub fn warning(over: Overshoot, mask: Mask) -> Text {
  place = frequency_text(over.frequency, over.gap.from, over.gap.to, mask.rate)
  "warning: the gain is {over.gain.to_fixed(1)} dB at {place} Hz, where no band applies. "
    + "The hold is {hold.level(mask).to_fixed(1)} dB."
}

pub fn refusal_message(refusal: Refusal) -> Text {
  match refusal {
    :above_half_rate(band) => "band {band.name} ends above half the sample rate"
    :no_floor => "no band has a lowest gain, so silence would meet this mask"
    :no_room_for_unity(band) =>
      "--unity needs room around 0 dB at 0 Hz, and band {band.name} leaves none"
    :contradiction(needs, forbids) => {
      floor = needs.floor else panic("only a floor can contradict a ceiling")
      (from, to) = needs.overlap(forbids)
      place = if from == to { "at {from} Hz" } else { "from {from} to {to} Hz" }
      no_room(place, needs, "{floor}", forbids, "{forbids.ceiling}")
    }
    :sloped_contradiction(needs, forbids, worst, rate) => {
      floor = needs.floor_at(worst) else panic("only a floor can contradict a ceiling")
      (from, to) = needs.overlap(forbids)
      place = "at {frequency_text(worst, from, to, rate)} Hz"
      no_room(place, needs, floor.to_fixed(4), forbids, forbids.ceiling_at(worst).to_fixed(4))
    }
  }
}

fn no_room(place: Str, needs: Band, floor: Str, forbids: Band, ceiling: Str) -> Text {
  "the mask leaves no room {place}: band {needs.name} needs at least {floor} dB, "
    + "and band {forbids.name} allows at most {ceiling} dB"
}

fn margin_table(results: [BandVerdict]) -> Text {
  var rows: List<List<Text>> = [["band", "from", "to", "lowest", "highest", "margin"]]
  for result in results {
    band = result.band
    rows.push([
      band.name,
      "{band.from}",
      "{band.to}",
      band.floor.map(floor => "{floor}") else "none",
      "{band.ceiling}",
      margin_text(result.margin),
      if result.passes { "ok" } else { "FAIL" },
    ])
  }

  unicode.format_table(rows, [:left, :right, :right, :right, :right, :right])
}

fn tightest_table(results: [BandVerdict], rate: Rate) -> Text {
  shows_limits = results.any(result => result.band.has_slope())
  var heading: List<Text> = ["band", "frequency", "gain", "margin"]
  if shows_limits { heading.insert(3, "limit") }

  var rows: List<List<Text>> = [heading]
  for result in results {
    band = result.band
    for reading in result.tightest {
      var row: List<Text> = [
        band.name,
        frequency_text(reading.frequency, band.from, band.to, rate),
        reading.gain.to_fixed(4),
        margin_text(reading.margin),
      ]

      if shows_limits { row.insert(3, nearer_limit(band, reading).to_fixed(4)) }
      rows.push(row)
    }
  }

  unicode.format_table(rows, [:left, :right, :right, :right, :right])
}

// The limit that the margin is measured to. A tie goes to the ceiling.
fn nearer_limit(band: Band, reading: Reading) -> F64 {
  ceiling = band.ceiling_at(reading.frequency)
  floor = band.floor_at(reading.frequency) else return ceiling
  if reading.gain - floor < ceiling - reading.gain { floor } else { ceiling }
}

// To six digits of the rate, or in full where that would leave the range or lose those digits.
fn frequency_text(frequency: F64, from: Hertz, to: Hertz, rate: Rate) -> Text {
  rounded = frequency.to_fixed((6.0 - rate.log10()).to_int_clamped(0, 100))
  shown = rounded.to_float() else panic("a frequency prints as a number")
  if from <= shown <= to and (shown - frequency).abs() <= 1e-5 * rate { return rounded }
  "{frequency}"
}

// It's rounded down, so that it doesn't overstate the room, and the smallest miss shows as one.
fn margin_text(margin: F64) -> Text { ((margin * 1e4).floor() / 1e4).to_fixed(4) }

fn coefficient_table(filter: Filter) -> Text {
  rows = filter.taps.chunks(8).map(row => row.map(tap => "{tap}"))
  unicode.format_table(rows, [:right; 8])
}
