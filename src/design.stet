// Lengthens the filter until its integers fit the mask.
import ./aim { Aim }
import ./corridor { Corridor, Length }
import ./filter { Bits }
import ./last_resort { is_as_asked }
import ./mask { Mask }
import ./remez { Ideal }
import ./rounding { Rounded }
import ./survey { Survey }
import ./verdict { Verdict, has_true_rows, judge, meets }

pub data Design {
  verdict: Verdict,
  unrounded_length: Length?,  // the shortest that fits before rounding
}

pub const default_max_length: Length = 255

// Returns the filter that the default limit passes with, if it's within `max_length`. Otherwise
// it's the first filter that passes, or else the last resort. Tests may lower the default, to save
// time.
pub fn fit(
  mask: Mask,
  bits: Bits,
  max_length: Length,
  default_limit: Length = default_max_length,
) -> Design {
  claim is_true_verdict(result.verdict, mask, bits, max_length)

  // A failure never shows only zeros. That they can't pass rests on the gain's formula, so tests
  // cover it.
  claim result.verdict.passes() or any tap in result.verdict.filter.taps { tap != 0 }

  // From the length that fits before rounding, none is skipped, and it doesn't give up early.
  spec shortest = result.unrounded_length else max_length
  spec longest = if result.verdict.passes() { result.verdict.filter.taps.size } else { max_length }
  claim if result.unrounded_length is not none or not result.verdict.passes() {
    every length in shortest..=longest { was_tried(length) }
  }

  // Unless a fit was ruled out, the default's search is made, and its pass is given if it can be.
  claim if max_length < default_limit {
    Survey.rules_out returned true
      or any search(_, _, _, limit) returned _ { limit == default_limit }
  }

  claim every search(_, _, _, limit) returned made {
    verdict = made.design.verdict
    if limit == default_limit and verdict.passes() and verdict.filter.taps.size <= max_length {
      identical(result.verdict, verdict)
    }
  }

  // No attempt that succeeds within the limit is passed over.
  claim every Series.attempt returned attempt {
    if attempt is some(rounded)
        and is_success(rounded, mask)
        and rounded.filter.without_end_zeros().taps.size <= max_length {
      result.verdict.passes() and result.verdict.filter == rounded.filter.without_end_zeros()
    }
  }

  var surveys = Surveys(mask)
  unrounded_length = surveys.shortest_fit(max_length)
  if max_length >= default_limit or surveys.rule_out(max_length, unrounded_length) {
    return search(mask, bits, unrounded_length, max_length).design
  }

  // The default's pass may be within this limit, since a longer attempt's ends can round to zero.
  // And where a search starts depends on its limit, so even a pass has to wait for that answer.
  usual = search(mask, bits, surveys.shortest_fit(default_limit), default_limit)
  if usual.design.passes_within(max_length) { return usual.design }

  // From the same start, this limit's search would only repeat those attempts.
  if usual.first == first_length(unrounded_length, max_length) {
    filter = last_resort.choose(mask, bits, usual.closest, max_length)
    return Design { verdict: judge(mask, filter), unrounded_length }
  }

  search(mask, bits, unrounded_length, max_length).design
}

fn Design.passes_within(self, max_length: Length) -> Bool {
  @verdict.passes() and @verdict.filter.taps.size <= max_length
}

// What fits before rounding, for each aim that the search has.
type Surveys { as_written: Survey, capped: Survey? }

fn Surveys.new(mask: Mask) -> Surveys {
  Surveys {
    as_written: Survey(Aim.as_written(mask)),
    capped: capped_aim(mask).map(aim => Survey(aim)),
  }
}

fn Surveys.shortest_fit(edit self, max_length: Length) -> Length? {
  claim if result is some(length) { length <= max_length }

  as_written = @as_written.shortest_fit(max_length)
  edit survey = @capped else return as_written
  capped = survey.shortest_fit(max_length) else return as_written
  min(as_written else capped, capped)
}

// Whether no real coefficients within the limit can meet the bands, given the shortest fit that was
// found. Only the mask as it's written can show that, since the capped one is stricter.
fn Surveys.rule_out(edit self, max_length: Length, shortest_fit: Length?) -> Bool {
  shortest_fit is none and @as_written.rules_out(max_length)
}

data Search {
  design: Design,
  first: Length,
  closest: List<Rounded>,  // each attempt that had less ripple than all before it
}

// Tries each length in turn, and gives the first filter that passes, or else the last resort.
fn search(mask: Mask, bits: Bits, unrounded_length: Length?, max_length: Length) -> Search {
  spec found = result.design.verdict
  claim is_true_verdict(found, mask, bits, max_length)
  claim found.passes() or not found.filter.is_silent()
  claim result.design.unrounded_length == unrounded_length
  claim result.first == first_length(unrounded_length, max_length)
  claim every rounded in result.closest { is_as_asked(rounded.filter, mask, bits) }

  spec longest = if found.passes() { found.filter.taps.size } else { max_length }
  claim every length in result.first..=longest { was_tried(length) }
  claim every Series.attempt returned attempt {
    if attempt is some(rounded) and is_success(rounded, mask) {
      found.passes() and found.filter == rounded.filter.without_end_zeros()
    }
  }

  var all_series = series_for(mask), closest = List<Rounded>()
  first = first_length(unrounded_length, max_length)
  for length in first..=max_length {
    for i, edit series in all_series {
      invariant has_tried_in_vain(mask, first, length) and (i == 0 or was_tried(length))

      rounded = series.attempt(length, bits, closest.last()?.ripple) else continue
      if rounded.ripple <= 1.0 {
        verdict = judge(mask, rounded.filter.without_end_zeros())
        if verdict.passes() {
          return Search { design: Design { verdict, unrounded_length }, first, closest }
        }
      }

      if not (closest.last() is some(best) and best.ripple <= rounded.ripple) {
        closest.push(rounded)
      }
    }
  }

  verdict = judge(mask, last_resort.choose(mask, bits, closest, max_length))
  Search { design: Design { verdict, unrounded_length }, first, closest }
}

fn first_length(unrounded_length: Length?, max_length: Length) -> Length {
  unrounded_length else max(max_length - 1, 1)
}

spec fn is_true_verdict(verdict: Verdict, mask: Mask, bits: Bits, max_length: Length) -> Bool {
  is_as_asked(verdict.filter, mask, bits)
    and verdict.filter.taps.size <= max_length
    and verdict.passes() == (every band in mask.bands { meets(verdict.filter, band, mask.rate) })
    and has_true_rows(verdict, mask)
}

spec fn was_tried(length: Int) -> Bool {
  any Series.attempt(_, tried, _, _) returned _ { tried == length }
}

spec fn is_success(rounded: Rounded, mask: Mask) -> Bool {
  rounded.ripple <= 1.0 and judge(mask, rounded.filter.without_end_zeros()).passes()
}

spec fn has_tried_in_vain(mask: Mask, from: Int, until: Int) -> Bool {
  (every length in from..until { was_tried(length) })
    and every Series.attempt returned attempt {
      not (attempt is some(rounded) and is_success(rounded, mask))
    }
}

// The designs for one aim as the length grows, of which it keeps the latest even and odd ones.
data Series { aim: Aim, latest_by_parity: [Ideal?; 2] = [none, none] }

// Each length is tried for the mask as it's written, and then with its loose ceilings lowered.
fn series_for(mask: Mask) -> List<Series> {
  as_written = Series { aim: Aim.as_written(mask) }
  capped = capped_aim(mask) else return [as_written]
  [as_written, Series { aim: capped }]
}

// It's none where it would only repeat the mask as it's written.
fn capped_aim(mask: Mask) -> Aim? {
  capped = Aim.capped(mask)
  if capped.lowers_a_ceiling() { capped } else { none }
}

// Designs and rounds one length. Rounding is slow, so it's skipped if it can neither fit nor be the
// closest.
fn Series.attempt(edit self, length: Length, bits: Bits, closest_ripple: F64?) -> Rounded? {
  claim if result is some(rounded) {
    is_as_asked(rounded.filter, @aim.mask, bits) and rounded.filter.taps.size == length
  } else {
    last next_ideal returned ideal and ideal.ripple > 1.0
  }

  claim @aim.mask.is_unity == old @aim.mask.is_unity

  var corridor = Corridor(@aim, length)
  ideal = next_ideal(edit corridor, @latest_by_parity[length % 2])
  @latest_by_parity[length % 2] = ideal
  if closest_ripple is some(closest) and ideal.ripple > max(closest, 1.0) { return none }
  rounding.search(corridor, ideal.free, bits)
}

// Once the ripple is negligible, more taps only help the rounding, so they start at 0.
fn next_ideal(edit corridor: Corridor, two_shorter: Ideal?) -> Ideal {
  claim corridor.length == old corridor.length and corridor.is_unity() == old corridor.is_unity()

  if two_shorter is some(ideal) and ideal.ripple <= remez.negligible_ripple {
    return Ideal { free: ideal.free + [0.0], ripple: ideal.ripple }
  }

  remez.minimize_true_ripple(edit corridor)
}
