// Reads the text in which an editor writes a mask. README.md shows the format.
import ./band { Band, Hertz, Rate }
import ./limit { Decibels, Limit, Scale }
import ./mask { Mask }

pub table Mistake | message: Str {
  unknown_line    | "expected `rate HZ` or `band NAME FROM TO LOWEST HIGHEST`"
  bad_rate        | "the sample rate must be a number of hertz, at least 1e-300"
  second_rate     | "the sample rate is given twice"
  bad_frequency   | "a frequency must be a number of hertz, 0 or more"
  reversed_band   | "the band ends before it starts"
  bad_floor       | "the lowest gain must be `none`, or a number of decibels from -200 to 200"
  bad_ceiling     | "the highest gain must be a number of decibels from -200 to 200"
  bad_slope       | "a slope must be `A:B` or `A:B:log`"
  bad_slope_end   | "each end of a slope must be a number of decibels from -200 to 200"
  no_width        | "a slope needs a band whose edges differ"
  log_from_zero   | "a `log` slope needs a band that starts above 0 Hz"
}

pub type Unreadable = bad_line(number: Int, mistake: Mistake) | no_rate

pub fn Unreadable.message(self) -> Text {
  match self {
    :bad_line(number, mistake) => "line {number}: {mistake.message}"
    :no_rate => "the mask needs a line `rate HZ` with the sample rate"
  }
}

type Line = blank | rate(Rate) | band(Band)

// Fails with an Unreadable, or with the mask's own Refusal.
pub fn parse(text: Str) -> Mask {
  var rate: Rate? = none, bands = List<Band>()
  with_line_feeds = text.trim_prefix("\u{feff}").replace("\r\n", "\n").replace("\r", "\n")
  for index, written in with_line_feeds.lines() {
    line = parse_line(written) catch mistake { fail Unreadable.bad_line(index + 1, mistake) }
    match line {
      :blank => {}
      :rate(_) if rate is not none => fail Unreadable.bad_line(index + 1, :second_rate)
      :rate(hertz) => rate = hertz
      :band(band) => bands.push(band)
    }
  }

  Mask(rate else fail Unreadable.no_rate, bands)
}

fn parse_line(line: Str) -> Line {
  (before_comment, _) = line.cut('#')
  match before_comment.words().list() {
    [] => :blank
    ["rate", rate] => :rate(parse_rate(rate) else fail Mistake.bad_rate)
    ["band", name, from, to, floor, ceiling] => :band(parse_band(name, from, to, floor, ceiling))
    else => fail Mistake.unknown_line
  }
}

fn parse_band(name: Str, start: Str, end: Str, lowest: Str, highest: Str) -> Band {
  from = parse_hertz(start) else fail Mistake.bad_frequency
  to = parse_hertz(end) else fail Mistake.bad_frequency
  if from > to { fail Mistake.reversed_band }

  floor = parse_limit(lowest, from, to)
  if floor is none and lowest != "none" { fail Mistake.bad_floor }
  ceiling = parse_limit(highest, from, to) else fail Mistake.bad_ceiling
  Band { name, from, to, floor, ceiling }
}

// Returns none for a word that's neither a gain nor meant as a slope.
fn parse_limit(word: Str, from: Hertz, to: Hertz) -> Limit? {
  (first, second, scale) = match word.split(':').list() {
    [gain] => return :flat(try parse_decibels(gain))
    [first, second] => (first, second, Scale.linear)
    [first, second, "log"] => (first, second, Scale.log)
    else => fail Mistake.bad_slope
  }

  start = parse_decibels(first) else fail Mistake.bad_slope_end
  end = parse_decibels(second) else fail Mistake.bad_slope_end
  if from == to { fail Mistake.no_width }
  if scale == :log and from == 0.0 { fail Mistake.log_from_zero }
  Limit.between(start, end, scale)
}

fn parse_rate(word: Str) -> Rate? { Rate.of(try word.to_float()) }
fn parse_hertz(word: Str) -> Hertz? { Hertz.of(try word.to_float()) }
fn parse_decibels(word: Str) -> Decibels? { Decibels.of(try word.to_float()) }
