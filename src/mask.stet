// A mask: the highest and lowest gain that a filter may have in each frequency band.
import ./band { Band, Rate }
import ./clash { leave_room, leave_room_at_ends, surely_agree }
import ./limit { Decibels }

pub type Mask {
  pub readonly rate: Rate,
  pub readonly bands: List<Band>,
  pub readonly highest_limit: Decibels,  // With unity, 0 dB counts as one.
  pub readonly is_unity: Bool = false,   // whether the gain at 0 Hz has to be exactly 0 dB
}
  // No floor reaches a ceiling, even its own band's: anywhere if both are flat, and otherwise at
  // the ends of their overlap. Between those, the prover can't follow a slope, so tests cover it.
  claim every a in @bands {
    every b in @bands { leave_room(a, b) and leave_room_at_ends(a, b) }
  }
  claim every band in @bands { band.to <= @rate / 2.0 }
  claim every band in @bands {
    if band.floor is some(floor) { floor.higher_end() < @highest_limit }
  }

pub type Refusal =
  | above_half_rate(Band)
  | contradiction(needs: Band, forbids: Band)  // between two flat limits
  | sloped_contradiction(needs: Band, forbids: Band, worst: F64, rate: Rate)
  | no_floor
  | no_room_for_unity(Band)

pub fn Mask.new(rate: Rate, take bands: List<Band>) -> Mask {
  claim if succeeds {
    result.rate == rate and identical(result.bands, old bands) and not result.is_unity
  }

  spec is_usable = (every band in old bands { band.to <= rate / 2.0 })
    and (any band in old bands { band.floor is not none })
  claim if succeeds { is_usable }
  spec agree = every a in old bands {
    every b in old bands { surely_agree(a, b) }
  }

  claim if is_usable and agree { succeeds }

  for band in bands {
    if band.to > rate / 2.0 { fail Refusal.above_half_rate(band) }
    if first_contradiction(band, bands, rate) is some(refusal) { fail refusal }
  }

  if bands.all(band => band.floor is none) { fail Refusal.no_floor }
  highest_limit = bands.map(band => band.ceiling.higher_end()).max() else panic("a mask has a band")
  Mask { rate, bands, highest_limit }
}

// Names the first of the bands whose ceiling this band's floor reaches.
fn first_contradiction(needs: Band, bands: [Band], rate: Rate) -> Refusal? {
  claim if result is none {
    every other in bands {
      leave_room(needs, other) and leave_room_at_ends(needs, other)
    }
  }

  claim if every other in bands { surely_agree(needs, other) } { result is none }

  for other in bands {
    match clash.between(needs, other) else continue {
      :flat => return :contradiction(needs, other)
      :sloped(worst) => return :sloped_contradiction(needs, other, worst, rate)
    }
  }

  none
}

// The same mask, for a filter that passes a steady level unchanged.
pub fn Mask.with_unity(self) -> Mask {
  claim succeeds == every band in @bands { allows_unity(band) }
  claim if succeeds {
    result.is_unity and result.rate == @rate and identical(result.bands, @bands)
  }

  if @bands.first_where(band => not has_room_for_unity(band)) is some(band) {
    fail Refusal.no_room_for_unity(band)
  }

  Mask { ..self, highest_limit: max(@highest_limit, 0.0), is_unity: true }
}

spec fn allows_unity(band: Band) -> Bool {
  if band.covers(0.0) {
    band.ceiling_at(0.0) > 0.0 and if band.floor_at(0.0) is some(floor) { floor < 0.0 }
  }
}

fn has_room_for_unity(band: Band) -> Bool {
  claim result == allows_unity(band)

  band.from > 0.0 or (band.floor?.start() else -F64.infinity()) < 0.0 < band.ceiling.start()
}

pub fn Mask.has_slope(self) -> Bool { @bands.any(band => band.has_slope()) }
