// Searches for integer coefficients near the ideal ones.
import math { dot }
import ./corridor { Corridor }
import ./filter { Bits, Filter, fits_word, least_unity_shift, middle_for_unity }
import ./lattice { Offset }

// Any less isn't worth a step, and in a long word there could be billions of such steps.
const least_improvement = 1e-4

// Every direction costs this share of the mean, which keeps the integers near and the lattice
// stable.
const distance_cost = 1e-6

// Taps that are too large for unity at any scale are cut to this share, again and again.
const shrink_step = 0.99

// How many of the walk's suspects are asked about a move before its taps are checked for overflow.
// They rule out most moves. The number only affects speed.
const prime_suspects = 64

pub data Rounded { filter: Filter, ripple: F64 }

// `ideal` has the corridor's free taps.
pub fn search(corridor: Corridor, ideal: [F64], bits: Bits) -> Rounded {
  claim result.filter.bits == bits and result.filter.taps.size == corridor.length
  claim result.filter.is_unity == corridor.is_unity()

  Start { shift, scaled, rounded } = if corridor.is_unity() {
    unity_start(corridor, ideal, bits)
  } else {
    plain_start(ideal, bits)
  }

  var walk = Walk.new(corridor, rounded, bits, shift)

  // One step of one tap can be more than a stopband has room for. The lattice's steps change many
  // taps at once, in ways that move the error to where there is room.
  goal = List.filled_by(scaled.size, i => scaled[i] - F64(rounded[i]))
  if lattice.guide_to(error_costs(corridor), goal) is some(guide) {
    walk.step_if_better(walk.move_by(guide.near_point), walk.no_move())
    walk.descend(guide.steps)
  }

  filter = if corridor.is_unity() {
    Filter.unity(walk.free, corridor.length, bits, shift)
  } else {
    Filter.mirrored(walk.free, corridor.length, bits, shift)
  }

  Rounded { filter, ripple: walk.ripple }
}

// Each tap's nearest integer, with no search. `half` runs from the middle of the filter to its end.
pub fn plainly(half: [F64], length: Size, bits: Bits) -> Filter {
  claim result.bits == bits and result.taps.size == length and not result.is_unity

  start = plain_start(half, bits)
  Filter.mirrored(start.rounded, length, bits, start.shift)
}

// The free taps times 2^shift, and integers near them that fit the word.
data Start { shift: Int, scaled: List<F64>, rounded: List<Int> }

fn plain_start(ideal: [F64], bits: Bits) -> Start {
  shift = largest_shift(ideal, bits)
  scaled = ideal.map(tap => tap.ldexp(shift))
  Start { shift, scaled, rounded: scaled.map(nearest_int) }
}

// The scale can only get so coarse. If the taps are too large even then, they shrink until they
// fit, as they must at last: when the others are 0, the middle tap is 1.
fn unity_start(corridor: Corridor, ideal: [F64], bits: Bits) -> Start {
  least = least_unity_shift(corridor.length)
  var shift = max(largest_shift(corridor.half_of(ideal), bits), least), share = 1.0
  loop {
    scaled = ideal.map(tap => (share * tap).ldexp(shift))
    if scaled.all(tap => tap.abs() <= 1.0.ldexp(bits)) {
      rounded = round_keeping_sum(scaled)
      if all_fit(corridor, rounded, bits, shift) { return Start { shift, scaled, rounded } }
    }

    if shift > least { shift -= 1 } else { share *= shrink_step }
  }
}

// Each tap makes up for the rounding of those beyond it, so that it doesn't pile up in the middle.
fn round_keeping_sum(scaled: [F64]) -> List<Int> {
  var rounded = List.filled(scaled.size, 0), owed = 0.0
  for i, tap in reverse scaled {
    rounded[i] = nearest_int(tap + owed)
    owed += tap - F64(rounded[i])
  }

  rounded
}

// Whether these free taps fit the word, and so does any middle tap that follows from them.
fn all_fit(corridor: Corridor, free: [Int], bits: Bits, shift: Int) -> Bool {
  free.all(tap => fits_word(tap, bits))
    and (not corridor.is_unity()
      or middle_for_unity(free, corridor.length, bits, shift) is not none)
}

// What errors in the taps add to the squared error of the response, relative to the mask's room.
fn error_costs(corridor: Corridor) -> List<List<F64>> {
  rooms = corridor.points.map(point => point.limits.high - point.limits.low)
  weighted = corridor.waves.map(wave => List.filled_by(wave.size, i => wave[i] / rooms[i]))
  var costs =
    List.filled_by(weighted.size, i => weighted[..i + 1].map(wave => dot(wave, weighted[i])))
  mean = costs.map(row => row[row.size - 1]).sum() / F64(costs.size)
  for i in 0..costs.size { costs[i][i] += distance_cost * mean }
  costs
}

// The finest scale at which every rounded tap fits the word.
fn largest_shift(ideal: [F64], bits: Bits) -> Int {
  claim every tap in ideal { fits_word(nearest_int(tap.ldexp(result)), bits) }

  largest = ideal.map(tap => tap.abs()).max() else panic("a filter has a tap")
  (_, exponent) = largest.frexp()
  var shift = bits - exponent
  while not ideal.all(tap => fits_word(nearest_int(tap.ldexp(shift)), bits)) { shift -= 1 }
  shift
}

fn nearest_int(value: F64) -> Int {
  value.round().to_int() else panic("it's near the word's range")
}

// A change to the taps, and what it adds to the response.
data Move { change: List<Offset>, response: List<F64> }

fn Move.reversed(self) -> Move {
  Move { change: @change.map(step => -step), response: @response.map(effect => -effect) }
}

type Walk {
  corridor: read Corridor,
  bits: Bits,
  shift: Int,
  free: List<Int>,
  response: List<F64>,
  ripple: F64,
  // The corridor's points. Those that ruled out a recent move are first, as they often do the next.
  suspects: List<Int>,
}
  claim all_fit(@corridor, @free, @bits, @shift)

fn Walk.new(corridor: Corridor, take free: List<Int>, bits: Bits, shift: Int) -> Walk {
  proved require all_fit(corridor, free, bits, shift)

  response = corridor.response(unscaled(free, shift))
  ripple = corridor.worst_ripple(response)
  suspects = List.filled_by(corridor.points.size, i => i)
  Walk { corridor, bits, shift, free, response, ripple, suspects }
}

fn unscaled(taps: [Int], shift: Int) -> List<F64> { taps.map(tap => F64(tap).ldexp(-shift)) }

fn Walk.move_by(self, change: [Offset]) -> Move {
  Move { change, response: @corridor.effect_of(unscaled(change, @shift)) }
}

// A step is always two moves, which keeps one loop for judging it, with no test for a second move
// at each point. To step by a single move, pair it with this one, which changes nothing.
fn Walk.no_move(self) -> Move { @move_by(List.filled(@free.size, 0)) }

// Steps either way along one or two directions at a time, until no such step lowers the ripple.
fn Walk.descend(edit self, directions: [List<Offset>]) {
  var moves = directions.map(direction => @move_by(direction))
  moves.append(moves.map(move => move.reversed()))
  no_move = @no_move()
  loop {
    before = @ripple
    for i, first in moves {
      @step_if_better(first, no_move)
      for second in moves[..i] { @step_if_better(first, second) }
    }

    if @ripple == before { return }
  }
}

fn Walk.step_if_better(edit self, first: Move, second: Move) {
  // In a short word, many good moves overflow a tap. That's quicker to see than that no point
  // objects, but slower than asking the likeliest ones.
  asked_first = min(prime_suspects, @suspects.size)
  if @finds_objection(first, second, 0, asked_first) { return }

  free = List.filled_by(@free.size, i => @free[i] + first.change[i] + second.change[i])
  if not all_fit(@corridor, free, @bits, @shift) { return }
  if @finds_objection(first, second, asked_first, @suspects.size) { return }

  // The sums above round differently. Trusting them could lead the walk in a circle.
  response = @corridor.response(unscaled(free, @shift))
  ripple = @corridor.worst_ripple(response)
  if ripple >= @ripple { return }
  @free = free
  @response = response
  @ripple = ripple
}

// Whether the two moves would leave too much ripple at any of this range of the suspects.
inline fn Walk.finds_objection(edit self, first: Move, second: Move, from: Int, to: Int) -> Bool {
  goal = @ripple - least_improvement * max(@ripple, 1.0)
  objection = @suspects[from..to].find_where(i => {
    @corridor.points[i].ripple(@response[i] + first.response[i] + second.response[i]) > goal
  })

  at = from + (objection else return false)

  // From anywhere in the first 16,000, one objection makes a point a prime suspect, but it takes
  // several to reach the front. So one that rarely objects doesn't displace those that often do.
  // Their order only affects speed.
  @suspects.swap(at, at.isqrt() / 2)
  true
}
