// Finds which lengths fit an aim before rounding.
import ./aim { Aim }
import ./corridor { Corridor, Length }
import ./remez { Ideal }

// It keeps each design, since searches under two limits ask about many of the same lengths.
pub type Survey { aim: Aim, ideals: Map<Length, Ideal> }
  claim every length, ideal in @ideals { identical(ideal, ideal_of(@aim, length)) }

pub fn Survey.new(aim: Aim) -> Survey { Survey { aim, ideals: Map() } }

// Grows by a quarter at a time, and then bisects.
pub fn Survey.shortest_fit(edit self, max_length: Length) -> Length? {
  claim identical(@aim, old @aim)
  claim if result is some(length) {
    length <= max_length
      and fits_within(@aim, length)
      and (length == 1 or not fits_within(@aim, length - 1))
  } else {
    not fits_within(@aim, max_length)
  }

  var too_short = 0, enough: Length = 1
  while not @has_fit_within(enough) {
    invariant 0 <= too_short < enough <= max_length
    invariant too_short == 0 or not fits_within(@aim, too_short)

    if enough == max_length { return none }
    too_short = enough
    enough = min(enough + enough / 4 + 2, max_length)
  }

  while enough - too_short > 1 {
    invariant too_short == 0 or not fits_within(@aim, too_short)

    middle = (too_short + enough) / 2
    if @has_fit_within(middle) { enough = middle } else { too_short = middle }
  }

  enough
}

// Whether it can show that no real coefficients, up to this many, meet the mask as it's written.
// Finding no fit shows less: the exchange can miss one, and it holds down the gain in the gaps.
pub fn Survey.rules_out(edit self, max_length: Length) -> Bool {
  for length in max(max_length - 1, 1)..=max_length {
    corridor = Corridor(@aim, length)
    if remez.rules_out_fit(corridor, @ideal(length).free) { continue }

    // The best design may lean on the hold, or be silence if the length is far too short.
    unheld = Corridor(Aim.with_gaps_open(@aim.mask), length)
    if not remez.comes_across(unheld, free => remez.rules_out_fit(corridor, free)) { return false }
  }

  true
}

spec fn fits_within(aim: Aim, length: Length) -> Bool {
  ideal_of(aim, length).ripple <= 1.0 or (length > 1 and ideal_of(aim, length - 1).ripple <= 1.0)
}

// Two more taps never hurt, but one more can, so this tries an odd length and an even one.
fn Survey.has_fit_within(edit self, length: Length) -> Bool {
  @ideal(length).ripple <= 1.0 or (length > 1 and @ideal(length - 1).ripple <= 1.0)
}

fn Survey.ideal(edit self, length: Length) -> Ideal {
  if @ideals.get(length) is some(known) { return known }
  ideal = ideal_of(@aim, length)
  @ideals[length] = ideal
  ideal
}

fn ideal_of(aim: Aim, length: Length) -> Ideal {
  var corridor = Corridor(aim, length)
  remez.minimize_true_ripple(edit corridor)
}
