// A range of frequencies, and the lowest and highest gain that a filter may have there.
import ./limit { Decibels, Limit, Slope }

pub type Hertz = F64 where 0.0 <= it <= F64.max_value()
pub type Rate = Hertz where it >= 1e-300  // Double precision can't halve a much smaller one.

// The frequencies from one edge to the other, including both.
pub data Interval { from: Hertz, to: Hertz } where from <= to

pub fn Interval.covers(self, frequency: F64) -> Bool { @from <= frequency <= @to }

// A band includes both of its edges. A stopband has no floor.
pub data Band { name: Text, from: Hertz, to: Hertz, floor: Limit?, ceiling: Limit }
  where from <= to and ceiling.can_span(from, to) and (floor?.can_span(from, to) else true)

pub fn Band.interval(self) -> Interval { Interval { from: @from, to: @to } }
pub fn Band.covers(self, frequency: F64) -> Bool { @from <= frequency <= @to }

pub fn Band.floor_at(self, frequency: F64) -> Decibels? {
  claim (result is none) == (@floor is none)
  claim if @floor is some(floor) and result is some(gain) { is_on(floor, self, frequency, gain) }

  (try @floor).at(frequency, @from, @to)
}

pub fn Band.ceiling_at(self, frequency: F64) -> Decibels {
  claim is_on(@ceiling, self, frequency, result)

  @ceiling.at(frequency, @from, @to)
}

// A slope is exactly its two numbers at the band's edges, and never goes beyond them.
spec fn is_on(limit: Limit, band: Band, frequency: F64, gain: F64) -> Bool {
  opaque
  match limit {
    :flat(level) => gain == level
    :sloped(Slope { start, end, .. }) => (start <= gain <= end or end <= gain <= start)
      and (frequency != band.from or gain == start)
      and (frequency != band.to or gain == end)
  }
}

pub fn Band.has_slope(self) -> Bool { @ceiling is :sloped(_) or @floor is some(:sloped(_)) }
pub fn Band.has_log_slope(self) -> Bool { @ceiling.is_log() or (@floor?.is_log() else false) }

pub fn Band.overlap(self, other: Band) -> (Hertz, Hertz) {
  (max(@from, other.from), min(@to, other.to))
}
