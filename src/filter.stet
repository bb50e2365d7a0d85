// The filter that's published: symmetric integers, and the power of two that they're divided by.
import math { tau }

// Double precision holds every integer of up to 53 bits exactly.
pub type Bits = Int where 2 <= it <= 53

// Whether the value fits a two's complement word.
pub fn fits_word(value: Int, bits: Bits) -> Bool {
  // From the word's top bit upward, there are only copies of the sign.
  claim result == ((value >> (bits - 1)) == if value < 0 { -1 } else { 0 })

  -(1 << (bits - 1)) <= value < (1 << (bits - 1))
}

pub type Filter {
  pub readonly bits: Bits,
  pub readonly shift: Int,
  pub readonly taps: List<Int>,
  pub readonly is_unity: Bool = false,  // whether its taps were made to add up to one
}
  claim every i in 0..@taps.size { @taps[i] == @taps[@taps.size - 1 - i] }
  claim every tap in @taps { fits_word(tap, @bits) }
  claim if @is_unity { @adds_up_to_one() }

pub spec fn Filter.adds_up_to_one(self) -> Bool { @shift >= 0 and @taps.sum() == i128(1) << @shift }

// `half` runs from the middle of the filter to its end.
pub fn Filter.mirrored(half: [Int], length: Size, bits: Bits, shift: Int) -> Filter {
  require half.size == (length + 1) / 2
  proved require every tap in half { fits_word(tap, bits) }

  claim result.bits == bits and result.shift == shift and result.taps.size == length
  claim result.taps[length / 2..] == half and not result.is_unity

  taps = List.filled_by(length, i => half[max(i, length - 1 - i) - length / 2])
  Filter { bits, shift, taps }
}

// The filter whose taps add up to exactly one. `outer` is its half without the middle tap.
pub fn Filter.unity(outer: [Int], length: Size, bits: Bits, shift: Int) -> Filter {
  require outer.size + 1 == (length + 1) / 2
  proved require every tap in outer { fits_word(tap, bits) }
  proved require middle_for_unity(outer, length, bits, shift) is not none

  claim result.bits == bits and result.shift == shift and result.taps.size == length
  claim result.is_unity

  middle = middle_for_unity(outer, length, bits, shift) else panic("it was required")
  taps = outer.reversed() + List.filled(middle_count(length), middle) + outer
  Filter { bits, shift, taps, is_unity: true }
}

// The middle tap that brings the sum to 2^shift, if that's an integer and fits the word.
pub fn middle_for_unity(outer: [Int], length: Size, bits: Bits, shift: Int) -> Int? {
  if shift < least_unity_shift(length) { return none }

  // A few thousand taps of 53 bits can add up to more than an Int holds.
  rest = (i128(1) << shift) - 2 * outer.sum(tap => i128(tap))
  middle = try Int.of(rest / middle_count(length))
  if fits_word(middle, bits) { middle } else { none }
}

// At a coarser scale, no integers add up to one. An even length's sum is even.
pub fn least_unity_shift(length: Size) -> Int { middle_count(length) - 1 }

pub fn middle_count(length: Size) -> Int { 2 - length % 2 }

// The gain in decibels, at a frequency in cycles per sample. It's minus infinity at a null.
pub fn Filter.gain(self, frequency: F64) -> F64 {
  // In a long word, the sum below could round.
  if @is_unity and frequency == 0.0 { return 0.0 }

  // Measured from the middle, the sines of a symmetric filter cancel.
  middle = F64(@taps.size - 1) / 2.0
  var sum = 0.0
  for i, tap in @taps {
    sum += F64(tap) * (tau * frequency * (F64(i) - middle)).cos()
  }

  20.0 * sum.abs().ldexp(-@shift).log10()
}

pub fn Filter.is_silent(self) -> Bool { @taps.all(tap => tap == 0) }

// Zeros at the ends only add delay.
pub fn Filter.without_end_zeros(self) -> Filter {
  claim result.bits == @bits and result.shift == @shift and result.taps.size <= @taps.size
  claim result.is_unity == @is_unity
  spec dropped = (@taps.size - result.taps.size) / 2
  claim result.taps == @taps[dropped..@taps.size - dropped]
  claim every i in 0..dropped { @taps[i] == 0 }
  claim if @taps.all(tap => tap == 0) {
    result == self
  } else {
    result.taps.size > 0 and result.taps[0] != 0
  }

  zeros = @taps.find_where(tap => tap != 0) else return self
  Filter { ..self, taps: @taps[zeros..@taps.size - zeros] }
}
