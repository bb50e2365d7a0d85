// What a design aims for: a mask, and limits of the design's own on how much gain it uses. The
// verdict never sees those.
import ./hold
import ./limit { Decibels, amplitude_of }
import ./mask { Mask }

// The decibels from a mask's highest floor up to its cap. The hold is another rule, which starts
// from a ceiling and is about the gaps, and only happens to be 6 dB too.
const cap_over_floors = 6.0

const highest_possible_limit = 200.0

pub type Aim {
  pub readonly mask: Mask,
  pub readonly cap: Decibels,     // the most gain that any band gets, whatever its ceiling
  pub readonly gap_ceiling: F64,  // the most amplitude where no band applies
}
  claim every band in @mask.bands {
    if band.floor is some(floor) { floor.higher_end() < @cap }
  }

// No ceiling is lowered, and the gaps are held.
pub fn Aim.as_written(mask: Mask) -> Aim { held(mask, mask.highest_limit) }

// Under a ceiling far above every floor, the least ripple can take so much gain that the word has
// no bits left for the tight bands. This lowers any such ceiling.
pub fn Aim.capped(mask: Mask) -> Aim {
  held(mask, min(mask.highest_limit, highest_floor(mask) + cap_over_floors))
}

// No ceiling is lowered, and the gaps have the highest one there is.
pub fn Aim.with_gaps_open(mask: Mask) -> Aim {
  Aim { mask, cap: mask.highest_limit, gap_ceiling: amplitude_of(highest_possible_limit) }
}

pub fn Aim.lowers_a_ceiling(self) -> Bool { @cap < @mask.highest_limit }

// Unity counts as a floor of 0 dB.
fn highest_floor(mask: Mask) -> Decibels {
  claim every band in mask.bands {
    if band.floor is some(floor) { floor.higher_end() <= result }
  }

  highest =
    mask.bands.filter_map(band => band.floor?.higher_end()).max() else panic("a mask has a floor")
  if mask.is_unity { max(highest, 0.0) } else { highest }
}

fn held(mask: Mask, cap: Decibels) -> Aim {
  proved require every band in mask.bands {
    if band.floor is some(floor) { floor.higher_end() < cap }
  }

  Aim { mask, cap, gap_ceiling: hold.design_amplitude(cap) }
}
