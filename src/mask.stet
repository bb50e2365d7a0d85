// A mask: the highest and lowest gain that a filter may have in each frequency band.
import ./limit { Decibels, Limit }

pub type Hertz = F64 where 0.0 <= it <= F64.max_value()
pub type Rate = Hertz where it >= 1e-300  // Double precision can't halve a much smaller one.

// A band includes both of its edges. A stopband has no floor.
pub data Band { name: Text, from: Hertz, to: Hertz, floor: Limit?, ceiling: Limit }
  where from <= to and ceiling.can_span(from, to) and (floor?.can_span(from, to) else true)

pub fn Band.covers(self, frequency: F64) -> Bool { @from <= frequency <= @to }

pub fn Band.floor_at(self, frequency: F64) -> Decibels? { (try @floor).at(frequency, @from, @to) }
pub fn Band.ceiling_at(self, frequency: F64) -> Decibels { @ceiling.at(frequency, @from, @to) }

// Whether this band needs as much gain as the other allows, or more, at a frequency that they
// share.
fn Band.contradicts(self, other: Band) -> Bool {
  from = max(@from, other.from)
  from <= min(@to, other.to) and @floor_at(from) is some(floor) and floor >= other.ceiling_at(from)
}

pub type Mask {
  pub readonly rate: Rate,
  pub readonly bands: List<Band>,
  pub readonly top: Decibels,  // the most that the design lets any band have
}
  // At no frequency does one band's floor reach another's ceiling, or its own.
  claim every a in @bands {
    every b in @bands { leave_room(a, b) }
  }
  claim every band in @bands { band.to <= @rate / 2.0 }
  claim every band in @bands {
    if band.floor is some(floor) { floor.higher_end() < @top }
  }

spec fn leave_room(a: Band, b: Band) -> Bool {
  every frequency: F64 {
    if a.covers(frequency) and b.covers(frequency) and a.floor is some(:flat(floor)) {
      if b.ceiling is :flat(ceiling) { floor < ceiling }
    }
  }
}

pub type Refusal = above_half_rate(Band) | contradiction(needs: Band, forbids: Band) | no_floor

pub fn Refusal.message(self) -> Text {
  match self {
    :above_half_rate(band) => "band {band.name} ends above half the sample rate"
    :no_floor => "no band has a lowest gain, so silence would meet this mask"
    :contradiction(needs, forbids) => {
      floor = needs.floor else panic("only a floor can contradict a ceiling")
      from = max(needs.from, forbids.from)
      to = min(needs.to, forbids.to)
      place = if from == to { "at {from} Hz" } else { "from {from} to {to} Hz" }
      "the mask leaves no room {place}: band {needs.name} needs at least {floor} dB, "
        + "and band {forbids.name} allows at most {forbids.ceiling} dB"
    }
  }
}

pub fn Mask.new(rate: Rate, take bands: List<Band>) -> Mask {
  claim if succeeds { result.rate == rate and identical(result.bands, old bands) }
  claim succeeds
    == ((every a in old bands {
      every b in old bands { leave_room(a, b) }
    })
      and (every band in old bands { band.to <= rate / 2.0 })
      and (any band in old bands { band.floor is not none }))

  for band in bands {
    if band.to > rate / 2.0 { fail Refusal.above_half_rate(band) }
    if bands.first_where(other => band.contradicts(other)) is some(other) {
      fail Refusal.contradiction(band, other)
    }
  }

  if bands.all(band => band.floor is none) { fail Refusal.no_floor }
  top = bands.map(band => band.ceiling.higher_end()).max() else panic("a mask has a band")
  Mask { rate, bands, top }
}

// The same mask, for a design that goes no more than 6 dB above its highest floor in any band.
pub fn Mask.capped(self) -> Mask {
  highest =
    @bands.filter_map(band => band.floor?.higher_end()).max() else panic("a mask has a floor")
  Mask { ..self, top: min(@top, highest + 6.0) }
}

// The same mask, with the highest ceiling there is wherever it had no band.
pub fn Mask.with_gaps_open(self) -> Mask {
  cover = Band { name: "all", from: 0.0, to: @rate / 2.0, floor: none, ceiling: :flat(200.0) }
  Mask { rate: @rate, bands: @bands + [cover], top: 200.0 }
}
