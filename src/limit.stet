// A band's lowest or highest gain, which is flat or slopes from one edge of the band to the other.

// Much beyond this range, a limit would be lost in the rounding of double precision.
pub type Decibels = F64 where -200.0 <= it <= 200.0

pub fn amplitude_of(decibels: F64) -> F64 { 10.0.pow(decibels / 20.0) }

pub type Limit = flat(Decibels) | sloped(Slope)

// A straight line in decibels, against the frequency or against its logarithm.
pub data Slope { start: Decibels, end: Decibels, scale: Scale } where start != end
pub type Scale = linear | log

pub fn Slope.rise(self) -> F64 { @end - @start }

pub fn Limit.between(start: Decibels, end: Decibels, scale: Scale) -> Limit {
  if start == end { :flat(start) } else { :sloped(Slope { start, end, scale }) }
}

pub fn Limit.start(self) -> Decibels {
  match self {
    :flat(gain) => gain
    :sloped(slope) => slope.start
  }
}

pub fn Limit.end(self) -> Decibels {
  match self {
    :flat(gain) => gain
    :sloped(slope) => slope.end
  }
}

pub fn Limit.higher_end(self) -> Decibels { max(@start(), @end()) }

pub fn Limit.is_log(self) -> Bool { self is :sloped(slope) and slope.scale == :log }

// Whether it can be drawn across a band with these edges.
pub fn Limit.can_span(self, from: F64, to: F64) -> Bool {
  self is :flat(_) or (from < to and (from > 0.0 or not @is_log()))
}

// The limit at a frequency of the band that has these edges.
pub fn Limit.at(self, frequency: F64, from: F64, to: F64) -> Decibels {
  claim if self is :flat(gain) { identical(result, gain) }
  claim if frequency == from { result == @start() }
  claim if frequency == to and from < to { result == @end() }
  claim @start() <= result <= @end() or @end() <= result <= @start()

  :sloped(Slope { start, end, scale }) = self else return @start()
  if frequency <= from { return start }
  if frequency >= to { return end }

  // Rounding could carry the line a hair past its end.
  gain = start + (end - start) * (scale.distance(from, frequency) / scale.distance(from, to))
  gain.clamp(min(start, end), max(start, end))
}

pub fn Scale.distance(self, from: F64, to: F64) -> F64 {
  if self == :linear { return to - from }

  // Subtracting logarithms would lose a narrow band's digits, but a wide one's ratio can overflow.
  growth = (to - from) / from
  if growth.is_finite() { growth.log1p() } else { to.ln() - from.ln() }
}

// As it's written in a mask.
pub Limit is Shown {
  fn text(self) -> Text {
    match self {
      :flat(gain) => "{gain}"
      :sloped(Slope { start, end, scale: :linear }) => "{start}:{end}"
      :sloped(Slope { start, end, scale: :log }) => "{start}:{end}:log"
    }
  }
}
