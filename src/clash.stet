// Finds where one band needs as much gain as another allows, or more.
import ./band { Band }
import ./limit { Scale }

// Rounding moves a slope by far less than this, so it can neither hide that two limits meet nor
// use up 1e-9 dB of room.
const least_sloped_room = 5e-10

pub type Clash =
  | flat                // Both limits are flat, so they clash all along their overlap.
  | sloped(worst: F64)  // the frequency where they clash worst

// Compares the first band's floor with the second's ceiling. It's inline because it's asked of
// every pair of bands, and few of them overlap.
pub inline fn between(needs: Band, forbids: Band) -> Clash? {
  claim if result is none {
    leave_room(needs, forbids) and leave_room_at_ends(needs, forbids)
  }

  claim if surely_agree(needs, forbids) { result is none }

  if needs.from > forbids.to or forbids.from > needs.to { return none }
  floor = try needs.floor
  if floor is :flat(needed) and forbids.ceiling is :flat(allowed) {
    return if needed >= allowed { :flat } else { none }
  }

  :sloped(try worst_sloped_clash(needs, forbids))
}

fn worst_sloped_clash(needs: Band, forbids: Band) -> F64? {
  require needs.from <= forbids.to, forbids.from <= needs.to

  claim if result is some(worst) {
    needs.covers(worst) and forbids.covers(worst) and room(needs, forbids, worst) < 1e-9
  } else {
    leave_room_at_ends(needs, forbids)
  }

  // The room between two limits is least at an end, or else where they run parallel.
  (from, to) = needs.overlap(forbids)
  var worst: F64 = if room(needs, forbids, to) < room(needs, forbids, from) { to } else { from }
  if parallel_at(needs, forbids) is some(frequency) and from < frequency < to {
    if room(needs, forbids, frequency) < room(needs, forbids, worst) { worst = frequency }
  }

  if room(needs, forbids, worst) < least_sloped_room { worst } else { none }
}

// The decibels from the floor up to the ceiling.
fn room(needs: Band, forbids: Band, frequency: F64) -> F64 {
  claim not result.is_nan()
  claim if result > 0.0 { leave_room_at(needs, forbids, frequency) }

  forbids.ceiling_at(frequency) - (needs.floor_at(frequency) else -F64.infinity())
}

// The one frequency at which the floor is as steep as the ceiling, if only one of them is a log
// slope. It may be outside both bands.
fn parallel_at(needs: Band, forbids: Band) -> F64? {
  :sloped(floor) = try needs.floor else return none
  :sloped(ceiling) = forbids.ceiling else return none
  if floor.scale == ceiling.scale { return none }

  ((straight, straight_band), (curved, curved_band)) = if floor.scale == :linear {
    ((floor, needs), (ceiling, forbids))
  } else {
    ((ceiling, forbids), (floor, needs))
  }

  // In this order, nothing overflows unless the answer is far outside the bands.
  log_width = Scale.log.distance(curved_band.from, curved_band.to)
  (straight_band.to - straight_band.from) * (curved.rise() / straight.rise() / log_width)
}

// It says nothing of a slope.
pub spec fn leave_room(a: Band, b: Band) -> Bool {
  every frequency: F64 {
    if a.covers(frequency) and b.covers(frequency) and a.floor is some(:flat(floor)) {
      if b.ceiling is :flat(ceiling) { floor < ceiling }
    }
  }
}

pub spec fn leave_room_at_ends(a: Band, b: Band) -> Bool {
  leave_room_at(a, b, max(a.from, b.from)) and leave_room_at(a, b, min(a.to, b.to))
}

spec fn leave_room_at(a: Band, b: Band, frequency: F64) -> Bool {
  if a.covers(frequency) and b.covers(frequency) and a.floor_at(frequency) is some(floor) {
    floor < b.ceiling_at(frequency)
  }
}

// Flat limits need any room at all, and others 1e-9 dB, at each frequency that they share.
pub spec fn surely_agree(a: Band, b: Band) -> Bool {
  if a.floor is some(:flat(_)) and b.ceiling is :flat(_) { return leave_room(a, b) }
  every frequency: F64 {
    if a.covers(frequency) and b.covers(frequency) and a.floor_at(frequency) is some(floor) {
      b.ceiling_at(frequency) - floor >= 1e-9
    }
  }
}
