// The filter that's published: symmetric integers, and the power of two that they're divided by.
import math { tau }

// Double precision holds every integer of up to 53 bits exactly.
pub type Bits = Int where 2 <= it <= 53

// Whether the value fits a two's complement word.
pub fn fits_word(value: Int, bits: Bits) -> Bool {
  // From the word's top bit upward, there are only copies of the sign.
  claim result == ((value >> (bits - 1)) == if value < 0 { -1 } else { 0 })

  -(1 << (bits - 1)) <= value < (1 << (bits - 1))
}

pub type Filter { pub readonly bits: Bits, pub readonly shift: Int, pub readonly taps: List<Int> }
  claim every i in 0..@taps.size { @taps[i] == @taps[@taps.size - 1 - i] }
  claim every tap in @taps { fits_word(tap, @bits) }

// `half` runs from the middle of the filter to its end.
pub fn Filter.mirrored(half: [Int], length: Size, bits: Bits, shift: Int) -> Filter {
  require half.size == (length + 1) / 2
  proved require every tap in half { fits_word(tap, bits) }

  claim result.bits == bits and result.shift == shift and result.taps.size == length
  claim result.taps[length / 2..] == half

  taps = List.filled_by(length, i => half[max(i, length - 1 - i) - length / 2])
  Filter { bits, shift, taps }
}

// The gain in decibels, at a frequency in cycles per sample. It's minus infinity at a null.
pub fn Filter.gain(self, frequency: F64) -> F64 {
  // Measured from the middle, the sines of a symmetric filter cancel.
  middle = F64(@taps.size - 1) / 2.0
  var sum = 0.0
  for i, tap in @taps {
    sum += F64(tap) * (tau * frequency * (F64(i) - middle)).cos()
  }

  20.0 * sum.abs().ldexp(-@shift).log10()
}

// Zeros at the ends only add delay.
pub fn Filter.without_end_zeros(self) -> Filter {
  claim result.bits == @bits and result.shift == @shift and result.taps.size <= @taps.size
  spec dropped = (@taps.size - result.taps.size) / 2
  claim result.taps == @taps[dropped..@taps.size - dropped]
  claim every i in 0..dropped { @taps[i] == 0 }
  claim if @taps.all(tap => tap == 0) {
    result == self
  } else {
    result.taps.size > 0 and result.taps[0] != 0
  }

  zeros = @taps.find_where(tap => tap != 0) else return self
  Filter { bits: @bits, shift: @shift, taps: @taps[zeros..@taps.size - zeros] }
}
