// Chooses the filter to print when no attempt has succeeded. It's judged like any other, and nearly
// always fails. It can pass, since the ripple counts the hold and the verdict doesn't.
import ./aim { Aim }
import ./corridor { Corridor, Length }
import ./filter { Bits, Filter }
import ./mask { Mask }
import ./remez
import ./rounding { Rounded }

// The attempt within `max_length` that has the least ripple, or a new design if that's all zeros.
// Each of `closest` is an attempt that had less ripple than all before it.
pub fn choose(mask: Mask, bits: Bits, closest: [Rounded], max_length: Length) -> Filter {
  claim result.taps.size <= max_length and not result.is_silent()
  claim if every rounded in closest { is_as_asked(rounded.filter, mask, bits) } {
    is_as_asked(result, mask, bits)
  }

  best = closest.last_where(rounded => rounded.filter.taps.size <= max_length)
    else panic("the first length is always tried")
  if not best.filter.is_silent() { return best.filter.without_end_zeros() }

  // Silence meets every stopband, so it blames the wrong bands. A design that's half as long again
  // has room to spare, so rounding it shows which ones the word is too small for.
  roomy_length = min(best.filter.taps.size * 3 / 2 + 1, max_length)
  instead_of_silence(mask, bits, roomy_length).without_end_zeros()
}

pub spec fn is_as_asked(filter: Filter, mask: Mask, bits: Bits) -> Bool {
  filter.bits == bits and filter.is_unity == mask.is_unity
}

// A design within this length, rounded with no search, since that could end in silence again.
fn instead_of_silence(mask: Mask, bits: Bits, max_length: Length) -> Filter {
  claim not result.is_silent() and not result.is_unity
  claim result.bits == bits and result.taps.size <= max_length

  // An even length has no gain at half the sample rate, which may be why it was silent.
  length = if max_length % 2 == 0 { max_length - 1 } else { max_length }
  ideal = remez.minimize_ripple(Corridor(Aim.capped(mask), length))
  rounded = rounding.plainly(ideal.free, length, bits)

  // Beside a deep enough stopband the design is silence too, and a single tap has to do.
  if rounded.is_silent() { Filter.mirrored([1], 1, bits, 0) } else { rounded }
}
