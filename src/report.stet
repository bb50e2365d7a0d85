// What the editor reads: the verdict, the margins and the coefficients.
import unicode
import ./filter { Filter }
import ./mask { Rate, frequency_text }
import ./verdict { BandVerdict, Verdict }

pub fn describe(verdict: Verdict, rate: Rate) -> Text {
  filter = verdict.filter
  outcome = if verdict.passes() { "PASS: the mask is met" } else { "FAIL: the mask is not met" }
  """
    {outcome} by {filter.taps.size.with_noun("tap", "taps")} of {filter.bits} bits

    Margins (Hz, dB)
    {margin_table(verdict.bands)}
    Tightest frequencies (Hz, dB)
    {tightest_table(verdict.bands, rate)}
    Coefficients (multiply each by 2^{-filter.shift})
    {coefficient_table(filter)}
    """
}

fn margin_table(results: [BandVerdict]) -> Text {
  var rows: List<List<Text>> = [["band", "from", "to", "lowest", "highest", "margin"]]
  for result in results {
    band = result.band
    rows.push([
      band.name,
      "{band.from}",
      "{band.to}",
      band.floor.map(floor => "{floor}") else "none",
      "{band.ceiling}",
      margin_text(result.margin),
      if result.passes { "ok" } else { "FAIL" },
    ])
  }

  unicode.format_table(rows, [:left, :right, :right, :right, :right, :right])
}

fn tightest_table(results: [BandVerdict], rate: Rate) -> Text {
  var rows: List<List<Text>> = [["band", "frequency", "gain", "margin"]]
  for result in results {
    for reading in result.tightest {
      rows.push([
        result.band.name,
        frequency_text(reading.frequency, result.band.from, result.band.to, rate),
        reading.gain.to_fixed(4),
        margin_text(reading.margin),
      ])
    }
  }

  unicode.format_table(rows, [:left, :right, :right, :right])
}

// It's rounded down, so that it doesn't overstate the room, and the smallest miss shows as one.
fn margin_text(margin: F64) -> Text { ((margin * 1e4).floor() / 1e4).to_fixed(4) }

fn coefficient_table(filter: Filter) -> Text {
  rows = filter.taps.chunks(8).map(row => row.map(tap => "{tap}"))
  unicode.format_table(rows, [:right; 8])
}
