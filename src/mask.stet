// A mask: the highest and lowest gain that a filter may have in each frequency band.
import ./limit { Decibels, Limit, Scale, Slope }

pub type Hertz = F64 where 0.0 <= it <= F64.max_value()
pub type Rate = Hertz where it >= 1e-300  // Double precision can't halve a much smaller one.

// A band includes both of its edges. A stopband has no floor.
pub data Band { name: Text, from: Hertz, to: Hertz, floor: Limit?, ceiling: Limit }
  where from <= to and ceiling.can_span(from, to) and (floor?.can_span(from, to) else true)

pub fn Band.covers(self, frequency: F64) -> Bool { @from <= frequency <= @to }

pub fn Band.floor_at(self, frequency: F64) -> Decibels? {
  claim (result is none) == (@floor is none)
  claim if @floor is some(floor) and result is some(gain) { is_on(floor, self, frequency, gain) }

  (try @floor).at(frequency, @from, @to)
}

pub fn Band.ceiling_at(self, frequency: F64) -> Decibels {
  claim is_on(@ceiling, self, frequency, result)

  @ceiling.at(frequency, @from, @to)
}

// A slope is exactly its two numbers at the band's edges, and never goes beyond them.
spec fn is_on(limit: Limit, band: Band, frequency: F64, gain: F64) -> Bool {
  opaque
  match limit {
    :flat(level) => gain == level
    :sloped(Slope { start, end, .. }) => (start <= gain <= end or end <= gain <= start)
      and (frequency != band.from or gain == start)
      and (frequency != band.to or gain == end)
  }
}

pub fn Band.has_slope(self) -> Bool { @ceiling is :sloped(_) or @floor is some(:sloped(_)) }
pub fn Band.has_log_slope(self) -> Bool { @ceiling.is_log() or (@floor?.is_log() else false) }

pub fn Band.overlap(self, other: Band) -> (Hertz, Hertz) {
  (max(@from, other.from), min(@to, other.to))
}

// Rounding moves a slope by far less than this, so it can neither hide that two limits meet nor
// use up 1e-9 dB of room.
const least_sloped_room = 5e-10

// If this band needs as much gain as the other allows, or more, the frequency where that's worst.
// It's inline because it's asked of every pair of bands, and few of them overlap.
inline fn Band.clash_with(self, other: Band) -> F64? {
  claim if result is none { leave_room(self, other) and leave_room_at_ends(self, other) }
  claim if surely_agree(self, other) { result is none }

  if @from > other.to or other.from > @to { return none }
  floor = try @floor
  if floor is :flat(needed) and other.ceiling is :flat(allowed) {
    return if needed >= allowed { max(@from, other.from) } else { none }
  }

  @sloped_clash_with(other)
}

fn Band.sloped_clash_with(self, other: Band) -> F64? {
  require @from <= other.to, other.from <= @to

  claim if result is some(worst) {
    @covers(worst) and other.covers(worst) and @room_under(other, worst) < 1e-9
  } else {
    leave_room_at_ends(self, other)
  }

  // The room between two limits is least at an end, or else where they run parallel.
  (from, to) = @overlap(other)
  var worst: F64 = if @room_under(other, to) < @room_under(other, from) { to } else { from }
  if @parallel_to(other) is some(frequency) and from < frequency < to {
    if @room_under(other, frequency) < @room_under(other, worst) { worst = frequency }
  }

  if @room_under(other, worst) < least_sloped_room { worst } else { none }
}

// The decibels from this band's floor up to the other's ceiling.
fn Band.room_under(self, other: Band, frequency: F64) -> F64 {
  claim not result.is_nan()
  claim if result > 0.0 { leave_room_at(self, other, frequency) }

  other.ceiling_at(frequency) - (@floor_at(frequency) else -F64.infinity())
}

// The one frequency at which this band's floor is as steep as the other's ceiling, if only one of
// them is a log slope. It may be outside both bands.
fn Band.parallel_to(self, other: Band) -> F64? {
  :sloped(floor) = try @floor else return none
  :sloped(ceiling) = other.ceiling else return none
  if floor.scale == ceiling.scale { return none }

  ((straight, straight_band), (curved, curved_band)) = if floor.scale == :linear {
    ((floor, self), (ceiling, other))
  } else {
    ((ceiling, other), (floor, self))
  }

  // In this order, nothing overflows unless the answer is far outside the bands.
  log_width = Scale.log.distance(curved_band.from, curved_band.to)
  (straight_band.to - straight_band.from) * (curved.rise() / straight.rise() / log_width)
}

pub type Mask {
  pub readonly rate: Rate,
  pub readonly bands: List<Band>,
  pub readonly top: Decibels,           // the most that the design lets any band have
  pub readonly is_unity: Bool = false,  // whether the gain at 0 Hz has to be exactly 0 dB
}
  // No floor reaches a ceiling, even its own band's: anywhere if both are flat, and otherwise at
  // the ends of their overlap. Between those, the prover can't follow a slope, so tests cover it.
  claim every a in @bands {
    every b in @bands { leave_room(a, b) and leave_room_at_ends(a, b) }
  }
  claim every band in @bands { band.to <= @rate / 2.0 }
  claim every band in @bands {
    if band.floor is some(floor) { floor.higher_end() < @top }
  }

// It says nothing of a slope.
spec fn leave_room(a: Band, b: Band) -> Bool {
  every frequency: F64 {
    if a.covers(frequency) and b.covers(frequency) and a.floor is some(:flat(floor)) {
      if b.ceiling is :flat(ceiling) { floor < ceiling }
    }
  }
}

spec fn leave_room_at_ends(a: Band, b: Band) -> Bool {
  leave_room_at(a, b, max(a.from, b.from)) and leave_room_at(a, b, min(a.to, b.to))
}

spec fn leave_room_at(a: Band, b: Band, frequency: F64) -> Bool {
  if a.covers(frequency) and b.covers(frequency) and a.floor_at(frequency) is some(floor) {
    floor < b.ceiling_at(frequency)
  }
}

// Flat limits need any room at all, and others 1e-9 dB, at each frequency that they share.
spec fn surely_agree(a: Band, b: Band) -> Bool {
  if a.floor is some(:flat(_)) and b.ceiling is :flat(_) { return leave_room(a, b) }
  every frequency: F64 {
    if a.covers(frequency) and b.covers(frequency) and a.floor_at(frequency) is some(floor) {
      b.ceiling_at(frequency) - floor >= 1e-9
    }
  }
}

pub type Refusal =
  | above_half_rate(Band)
  | contradiction(needs: Band, forbids: Band)  // between two flat limits
  | sloped_contradiction(needs: Band, forbids: Band, worst: F64, rate: Rate)
  | no_floor
  | no_room_for_unity(Band)

pub fn Mask.new(rate: Rate, take bands: List<Band>) -> Mask {
  claim if succeeds {
    result.rate == rate and identical(result.bands, old bands) and not result.is_unity
  }

  spec is_usable = (every band in old bands { band.to <= rate / 2.0 })
    and (any band in old bands { band.floor is not none })
  claim if succeeds { is_usable }
  spec agree = every a in old bands {
    every b in old bands { surely_agree(a, b) }
  }

  claim if is_usable and agree { succeeds }

  for band in bands {
    if band.to > rate / 2.0 { fail Refusal.above_half_rate(band) }
    other = bands.first_where(rival => band.clash_with(rival) is not none) else continue
    worst = band.clash_with(other) else panic("these bands clash")
    if band.floor is some(:flat(_)) and other.ceiling is :flat(_) {
      fail Refusal.contradiction(band, other)
    }

    fail Refusal.sloped_contradiction(band, other, worst, rate)
  }

  if bands.all(band => band.floor is none) { fail Refusal.no_floor }
  top = bands.map(band => band.ceiling.higher_end()).max() else panic("a mask has a band")
  Mask { rate, bands, top }
}

// The same mask, for a filter that passes a steady level unchanged.
pub fn Mask.with_unity(self) -> Mask {
  claim succeeds == every band in @bands { allows_unity(band) }
  claim if succeeds {
    result.is_unity and result.rate == @rate and identical(result.bands, @bands)
  }

  if @bands.first_where(band => not band.has_room_for_unity()) is some(band) {
    fail Refusal.no_room_for_unity(band)
  }

  Mask { ..self, top: max(@top, 0.0), is_unity: true }
}

spec fn allows_unity(band: Band) -> Bool {
  if band.covers(0.0) {
    band.ceiling_at(0.0) > 0.0 and if band.floor_at(0.0) is some(floor) { floor < 0.0 }
  }
}

fn Band.has_room_for_unity(self) -> Bool {
  claim result == allows_unity(self)

  @from > 0.0 or (@floor?.start() else -F64.infinity()) < 0.0 < @ceiling.start()
}

pub fn Mask.has_slope(self) -> Bool { @bands.any(band => band.has_slope()) }

// The same mask, for a design that goes no more than 6 dB above its highest floor in any band.
// Unity counts as a floor of 0 dB.
pub fn Mask.capped(self) -> Mask {
  highest =
    @bands.filter_map(band => band.floor?.higher_end()).max() else panic("a mask has a floor")
  Mask { ..self, top: min(@top, (if @is_unity { max(highest, 0.0) } else { highest }) + 6.0) }
}

// The same mask, with the highest ceiling there is wherever it had no band.
pub fn Mask.with_gaps_open(self) -> Mask {
  cover = Band { name: "all", from: 0.0, to: @rate / 2.0, floor: none, ceiling: :flat(200.0) }
  Mask { ..self, bands: @bands + [cover], top: 200.0 }
}
