// Searches for integer coefficients near the ideal ones.
import math { dot }
import ./corridor { Corridor }
import ./filter { Bits, Filter, fits_word }
import ./lattice { Lattice }

// Any less isn't worth a step, and in a long word there could be billions of such steps.
const least_improvement = 1e-4

// Every direction costs this share of the mean, which keeps the integers near and the lattice
// stable.
const distance_cost = 1e-6

pub data Rounded { filter: Filter, ripple: F64 }

pub fn search(corridor: Corridor, ideal: [F64], bits: Bits) -> Rounded {
  claim result.filter.bits == bits and result.filter.taps.size == corridor.length

  shift = largest_shift(ideal, bits)
  scaled = ideal.map(tap => tap.ldexp(shift))
  nearest = scaled.map(nearest_int)
  var walk = Walk.new(corridor, nearest, bits, shift)

  // One step of one tap can be more than a stopband has room for. The lattice's steps change many
  // taps at once, in ways that move the error to where there is room.
  lattice = Lattice.reduced(error_costs(corridor), scaled.map(tap => tap - tap.round()))
  walk.step_if_better(walk.move_by(lattice.near_point().map(nearest_int)), walk.stay())
  walk.descend(lattice.steps.map(step => step.map(nearest_int)))
  Rounded { filter: Filter.mirrored(walk.half, corridor.length, bits, shift), ripple: walk.ripple }
}

// What errors in the taps add to the squared error of the response, relative to the mask's room.
fn error_costs(corridor: Corridor) -> List<List<F64>> {
  rooms = corridor.points.map(point => point.limits.high - point.limits.low)
  weighted = corridor.waves.map(wave => List.filled_by(wave.size, i => wave[i] / rooms[i]))
  var costs =
    List.filled_by(weighted.size, i => weighted[..i + 1].map(wave => dot(wave, weighted[i])))
  mean = costs.map(row => row[row.size - 1]).sum() / F64(costs.size)
  for i in 0..costs.size { costs[i][i] += distance_cost * mean }
  costs
}

// The finest scale at which every rounded tap fits the word.
fn largest_shift(ideal: [F64], bits: Bits) -> Int {
  claim every tap in ideal { fits_word(nearest_int(tap.ldexp(result)), bits) }

  largest = ideal.map(tap => tap.abs()).max() else panic("a filter has a tap")
  (_, exponent) = largest.frexp()
  var shift = bits - exponent
  while not ideal.all(tap => fits_word(nearest_int(tap.ldexp(shift)), bits)) { shift -= 1 }
  shift
}

fn nearest_int(value: F64) -> Int {
  value.round().to_int() else panic("it's near the word's range")
}

// A change to the taps, and what it adds to the response.
data Move { change: List<Int>, response: List<F64> }

type Walk {
  corridor: read Corridor,
  bits: Bits,
  shift: Int,
  half: List<Int>,
  response: List<F64>,
  ripple: F64,
  // The corridor's points. Those that ruled out a recent move are first, as they often do the next.
  suspects: List<Int>,
}
  claim every tap in @half { fits_word(tap, @bits) }

fn Walk.new(corridor: Corridor, take half: List<Int>, bits: Bits, shift: Int) -> Walk {
  proved require every tap in half { fits_word(tap, bits) }

  response = response_of(corridor, half, shift)
  ripple = corridor.worst_ripple(response)
  suspects = List.filled_by(corridor.points.size, i => i)
  Walk { corridor, bits, shift, half, response, ripple, suspects }
}

fn response_of(corridor: Corridor, half: [Int], shift: Int) -> List<F64> {
  corridor.response(half.map(tap => F64(tap).ldexp(-shift)))
}

fn Walk.move_by(self, change: [Int]) -> Move {
  Move { change, response: response_of(@corridor, change, @shift) }
}

fn Walk.stay(self) -> Move { @move_by(List.filled(@half.size, 0)) }

// Steps either way along one or two directions at a time, until no such step lowers the ripple.
fn Walk.descend(edit self, directions: [List<Int>]) {
  changes = directions + directions.map(direction => direction.map(step => -step))
  moves = changes.map(change => @move_by(change))
  stay = @stay()
  loop {
    before = @ripple
    for i, first in moves {
      @step_if_better(first, stay)
      for second in moves[..i] { @step_if_better(first, second) }
    }

    if @ripple == before { return }
  }
}

fn Walk.step_if_better(edit self, first: Move, second: Move) {
  goal = @ripple - least_improvement * max(@ripple, 1.0)
  objection = @suspects.find_where(i => {
    @corridor.points[i].ripple(@response[i] + first.response[i] + second.response[i]) > goal
  })

  if objection is some(at) {
    @suspects.swap(at, at.isqrt() / 2)
    return
  }

  half = List.filled_by(@half.size, i => @half[i] + first.change[i] + second.change[i])
  if not half.all(tap => fits_word(tap, @bits)) { return }

  // The sums above round differently. Trusting them could lead the walk in a circle.
  response = response_of(@corridor, half, @shift)
  ripple = @corridor.worst_ripple(response)
  if ripple >= @ripple { return }
  @half = half
  @response = response
  @ripple = ripple
}
