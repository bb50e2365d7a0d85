// Reads the text in which an editor writes a mask. README.md shows the format.
import ./limit { Decibels, Limit }
import ./mask { Band, Hertz, Mask, Rate }

pub table Mistake | message: Str {
  unknown_line    | "expected `rate HZ` or `band NAME FROM TO LOWEST HIGHEST`"
  bad_rate        | "the sample rate must be a number of hertz, at least 1e-300"
  second_rate     | "the sample rate is given twice"
  bad_frequency   | "a frequency must be a number of hertz, 0 or more"
  reversed_band   | "the band ends before it starts"
  bad_floor       | "the lowest gain must be `none`, or a number of decibels from -200 to 200"
  bad_ceiling     | "the highest gain must be a number of decibels from -200 to 200"
}

pub type Unreadable = bad_line(number: Int, mistake: Mistake) | no_rate

pub fn Unreadable.message(self) -> Text {
  match self {
    :bad_line(number, mistake) => "line {number}: {mistake.message}"
    :no_rate => "the mask needs a line `rate HZ` with the sample rate"
  }
}

type Line = blank | rate(Rate) | band(Band)

// Fails with an Unreadable, or with the mask's own Refusal.
pub fn parse(text: Str) -> Mask {
  var rate: Rate? = none, bands = List<Band>()
  for index, written in text.trim_prefix("\u{feff}").lines() {
    line = parse_line(written) catch mistake { fail Unreadable.bad_line(index + 1, mistake) }
    match line {
      :blank => {}
      :rate(_) if rate is not none => fail Unreadable.bad_line(index + 1, :second_rate)
      :rate(hertz) => rate = hertz
      :band(band) => bands.push(band)
    }
  }

  Mask(rate else fail Unreadable.no_rate, bands)
}

fn parse_line(line: Str) -> Line {
  (before_comment, _) = line.cut('#')
  match before_comment.words().list() {
    [] => :blank
    ["rate", rate] => :rate(parse_rate(rate) else fail Mistake.bad_rate)
    ["band", name, from, to, floor, ceiling] => :band(parse_band(name, from, to, floor, ceiling))
    else => fail Mistake.unknown_line
  }
}

fn parse_band(name: Str, start: Str, end: Str, lowest: Str, highest: Str) -> Band {
  from = parse_hertz(start) else fail Mistake.bad_frequency
  to = parse_hertz(end) else fail Mistake.bad_frequency
  if from > to { fail Mistake.reversed_band }

  floor = parse_decibels(lowest).map(gain => Limit.flat(gain))
  if floor is none and lowest != "none" { fail Mistake.bad_floor }
  ceiling = parse_decibels(highest) else fail Mistake.bad_ceiling
  Band { name, from, to, floor, ceiling: :flat(ceiling) }
}

fn parse_rate(word: Str) -> Rate? { Rate.of(try word.to_float()) }
fn parse_hertz(word: Str) -> Hertz? { Hertz.of(try word.to_float()) }
fn parse_decibels(word: Str) -> Decibels? { Decibels.of(try word.to_float()) }
