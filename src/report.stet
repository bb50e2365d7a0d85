// What the editor reads: the verdict, the margins and the coefficients.
import unicode
import ./filter { Filter }
import ./hold { Overshoot }
import ./mask { Band, Mask, Rate, frequency_text }
import ./verdict { BandVerdict, Reading, Verdict }

pub fn describe(verdict: Verdict, rate: Rate) -> Text {
  filter = verdict.filter
  outcome = if verdict.passes() { "PASS: the mask is met" } else { "FAIL: the mask is not met" }
  """
    {outcome} by {filter.taps.size.with_noun("tap", "taps")} of {filter.bits} bits

    Margins (Hz, dB)
    {margin_table(verdict.bands)}
    Tightest frequencies (Hz, dB)
    {tightest_table(verdict.bands, rate)}
    Coefficients (multiply each by 2^{-filter.shift})
    {coefficient_table(filter)}
    """
}

pub fn warning(over: Overshoot, mask: Mask) -> Text {
  place = frequency_text(over.frequency, over.from, over.to, mask.rate)
  "warning: the gain is {over.gain.to_fixed(1)} dB at {place} Hz, where no band applies. "
    + "The hold is {hold.level(mask).to_fixed(1)} dB."
}

fn margin_table(results: [BandVerdict]) -> Text {
  var rows: List<List<Text>> = [["band", "from", "to", "lowest", "highest", "margin"]]
  for result in results {
    band = result.band
    rows.push([
      band.name,
      "{band.from}",
      "{band.to}",
      band.floor.map(floor => "{floor}") else "none",
      "{band.ceiling}",
      margin_text(result.margin),
      if result.passes { "ok" } else { "FAIL" },
    ])
  }

  unicode.format_table(rows, [:left, :right, :right, :right, :right, :right])
}

fn tightest_table(results: [BandVerdict], rate: Rate) -> Text {
  shows_limits = results.any(result => result.band.has_slope())
  var heading: List<Text> = ["band", "frequency", "gain", "margin"]
  if shows_limits { heading.insert(3, "limit") }

  var rows: List<List<Text>> = [heading]
  for result in results {
    band = result.band
    for reading in result.tightest {
      var row: List<Text> = [
        band.name,
        frequency_text(reading.frequency, band.from, band.to, rate),
        reading.gain.to_fixed(4),
        margin_text(reading.margin),
      ]

      if shows_limits { row.insert(3, nearer_limit(band, reading).to_fixed(4)) }
      rows.push(row)
    }
  }

  unicode.format_table(rows, [:left, :right, :right, :right, :right])
}

// The limit that the margin is measured to. A tie goes to the ceiling.
fn nearer_limit(band: Band, reading: Reading) -> F64 {
  ceiling = band.ceiling_at(reading.frequency)
  floor = band.floor_at(reading.frequency) else return ceiling
  if reading.gain - floor < ceiling - reading.gain { floor } else { ceiling }
}

// It's rounded down, so that it doesn't overstate the room, and the smallest miss shows as one.
fn margin_text(margin: F64) -> Text { ((margin * 1e4).floor() / 1e4).to_fixed(4) }

fn coefficient_table(filter: Filter) -> Text {
  rows = filter.taps.chunks(8).map(row => row.map(tap => "{tap}"))
  unicode.format_table(rows, [:right; 8])
}
