// The mask as the design sees it: a range of amplitudes at each frequency of a grid.
//
// An amplitude is a gain with a sign, as a ratio. Ripple is measured in units of the room that the
// mask leaves, so that in any band 0 is on target and 1 is on a limit.
import math { pi, tau }
import ./aim { Aim }
import ./band { Band, Hertz }
import ./filter { middle_count }
import ./frequencies { ratio_grid }
import ./limit { amplitude_of }
import ./linear { add_scaled }

const steps_per_tap = 32  // from 0 to half the sample rate
const min_steps_between_edges = 64

// Limits that differ in decibels can round to one amplitude. This keeps some room between them.
const floor_slack = 1.0 - 1e-14

// The frequency, in cycles per sample, by which a target has lost half of its lean toward unity.
const unity_reach = 0.05

pub data Span { low: F64, high: F64 }

fn Span.middle(self) -> F64 { (@low + @high) / 2.0 }

// How far off the middle an amplitude is, from -1 on the low limit to 1 on the high one.
fn Span.lean_of(self, amplitude: F64) -> F64 { (amplitude - @middle()) / (@high - @middle()) }

// The amplitude with this lean. Ripple is divided by the room that's left, so some always is.
fn Span.at_lean(self, lean: F64) -> F64 {
  least_room = @high * (1.0 - floor_slack) / 4.0
  (@middle() + lean * (@high - @middle())).clamp(@low + least_room, @high - least_room)
}

// The frequency is in cycles per sample.
pub data Point { frequency: F64, limits: Span, target: Span }

pub fn Point.room_above(self) -> F64 { @limits.high - @target.high }
pub fn Point.room_below(self) -> F64 { @target.low - @limits.low }

pub fn Point.ripple_above(self, amplitude: F64) -> F64 {
  (amplitude - @target.high) / @room_above()
}

pub fn Point.ripple_below(self, amplitude: F64) -> F64 { (@target.low - amplitude) / @room_below() }

pub fn Point.ripple(self, amplitude: F64) -> F64 {
  max(@ripple_above(amplitude), @ripple_below(amplitude))
}

pub type Length = Int where it >= 1

// The free taps run from the middle of the filter to its end. With unity, the middle one isn't
// free: it's whatever brings the sum to 1, so every design has that gain at 0 Hz.
// waves[k][i] is what a 1 in the kth free pair of taps adds to the amplitude at points[i].
pub type Corridor {
  pub readonly length: Length,
  pub readonly points: List<Point>,
  pub readonly waves: List<List<F64>>,
  pub readonly base: List<F64>,  // the amplitude at each point when every free tap is 0
  aim: Aim,
  added: List<F64>,  // the frequencies of points beyond the usual ones
}

pub fn Corridor.new(aim: Aim, length: Length, added: [F64] = []) -> Corridor {
  claim result.length == length and result.is_unity() == aim.mask.is_unity

  points = grid(aim, length, added)
  var waves = List.filled_by((length + 1) / 2, pair => {
    distance = F64(pair) + if length % 2 == 0 { 0.5 } else { 0.0 }
    tap_count = if distance == 0.0 { 1.0 } else { 2.0 }
    points.map(point => tap_count * (tau * point.frequency * distance).cos())
  })

  var base = List.filled(points.size, 0.0)
  if aim.mask.is_unity {
    // What a pair of taps adds to the sum, the middle gives up.
    add_scaled(edit base, 1.0 / F64(middle_count(length)), waves.remove(0))
    for edit wave in waves { add_scaled(edit wave, -2.0, base) }
  }

  Corridor { length, points, waves, base, aim, added }
}

pub fn Corridor.is_unity(self) -> Bool { @aim.mask.is_unity }

// All the taps from the middle outward, given the free ones.
pub fn Corridor.half_of(self, free: [F64]) -> List<F64> {
  if not @is_unity() { return free }
  [(1.0 - 2.0 * free.sum()) / F64(middle_count(@length))] + free
}

pub fn Corridor.at_length(self, length: Length) -> Corridor { Corridor(@aim, length, @added) }

// Whether a band applies at this point. Elsewhere its limits are only the design's own.
pub fn Corridor.is_in_band(self, point: Point) -> Bool {
  mask = @aim.mask
  mask.bands.any(band => band.from / mask.rate <= point.frequency <= band.to / mask.rate)
}

// The amplitude at each point, of the filter that has these free taps.
pub fn Corridor.response(self, free: [F64]) -> List<F64> {
  var response = @effect_of(free)
  if @is_unity() { add_scaled(edit response, 1.0, @base) }
  response
}

// What a change to the free taps adds to the amplitude at each point.
pub fn Corridor.effect_of(self, change: [F64]) -> List<F64> {
  require change.size == @waves.size

  var effect = List.filled(@points.size, 0.0)
  for pair, tap in change {
    if tap != 0.0 { add_scaled(edit effect, tap, @waves[pair]) }
  }

  effect
}

pub fn Corridor.worst_ripple(self, response: [F64]) -> F64 {
  require response.size == @points.size

  var worst = 0.0
  for i, point in @points { worst = max(worst, point.ripple(response[i])) }
  worst
}

// The same corridor, with a point on each crest and trough of this filter. Where the amplitude
// swings far but has little room, as under a ceiling that spans a passband and its slopes, a crest
// between two points can be over the limit though both are well under it.
pub fn Corridor.with_crests_of(self, free: [F64]) -> Corridor {
  claim result.length == @length and result.is_unity() == @is_unity()

  response = @response(free)
  var added = @added
  if @aim.mask.has_slope() {
    // A swing comes nearest to a sloping limit on its flank, and not at its top.
    added.append(@crests(i => @points[i].ripple_above(response[i])))
    added.append(@crests(i => @points[i].ripple_below(response[i])))
  } else {
    added.append(@crests(i => response[i]))
    added.append(@crests(i => -response[i]))
  }

  Corridor(@aim, @length, added)
}

// The frequencies at which a height peaks, given that height at each point's index.
fn Corridor.crests(self, height: fn(Int) -> F64) -> List<F64> {
  var crests = List<F64>()
  for i in 1..@points.size - 1 {
    (rise, fall) = (height(i) - height(i - 1), height(i) - height(i + 1))
    if rise <= 0.0 or fall <= 0.0 { continue }

    // The top of the parabola through this point and its neighbors.
    middle = @points[i].frequency
    (before, after) = (middle - @points[i - 1].frequency, @points[i + 1].frequency - middle)
    lean = rise * after.powi(2) - fall * before.powi(2)
    crests.push(middle + lean / (2.0 * (rise * after + fall * before)))
  }

  crests
}

// Every band's edges, and the points between them, including any that were added.
fn grid(aim: Aim, length: Length, added: [F64]) -> List<Point> {
  var edges: List<F64> = [0.0, aim.mask.rate / 2.0]
  for band in aim.mask.bands { edges.extend([band.from, band.to]) }
  edges.sort_by(edge => edge)
  edges.dedup()

  var points: List<Point> = [edge_point(aim, edges[0])]
  for i in 1..edges.size {
    left = points[points.size - 1]
    right = edge_point(aim, edges[i])
    stretch = Stretch(aim, edges[i - 1], edges[i])
    frequencies = frequencies_between(left, right, length, added + stretch.ratio_steps())
    points.append(
      if stretch.bands.any(band => band.has_slope()) {
        stretch.sloped_points(left, right, frequencies)
      } else {
        stretch.flat_points(left, right, frequencies)
      }
    )
    points.push(right)
  }

  // With unity, no tap can move the amplitude at 0 Hz, and the mask is known to allow it.
  if aim.mask.is_unity { points[1..].map(reaching_unity) } else { points }
}

// Near 0 Hz the amplitude can't be far from 1. If that's close to a limit and the target stayed in
// the middle, the ripple would be near 1 at any length, and no band would keep room for rounding.
// So the target leans to 1 there, and comes away as an amplitude can: with the frequency squared.
fn reaching_unity(point: Point) -> Point {
  Point { frequency, limits, target } = point
  lean = limits.lean_of(1.0)

  // Where 1 is outside the limits, it draws the target less the further off it is.
  pull = if lean.abs() <= 1.0 { lean } else { 1.0 / lean }
  leaning = limits.at_lean(pull / (1.0 + (frequency / unity_reach).powi(2)))
  Point { ..point, target: Span { low: min(target.low, leaning), high: max(target.high, leaning) } }
}

fn edge_point(aim: Aim, edge: F64) -> Point {
  limits = Stretch(aim, edge, edge).limits_at(edge)
  target = Span { low: limits.middle(), high: limits.middle() }
  Point { frequency: edge / aim.mask.rate, limits, target }
}

fn frequencies_between(left: Point, right: Point, length: Length, added: [F64]) -> List<F64> {
  width = right.frequency - left.frequency
  wanted = (2.0 * width * F64(steps_per_tap) * F64(length)).ceil()
  steps = max(wanted.to_int() else panic("a width is under 1"), min_steps_between_edges)
  var frequencies = List.filled_by(steps - 1, i => {
    // Ripples narrow toward a band's edges, so the points do too.
    fraction = (1.0 - (pi * F64(i + 1) / F64(steps)).cos()) / 2.0
    left.frequency + width * fraction
  })

  frequencies.append(added.filter(frequency => left.frequency < frequency < right.frequency))
  frequencies.sort_by(frequency => frequency)
  frequencies
}

// A range in hertz, and the bands that cover all of it.
type Stretch { aim: read Aim, from: Hertz, to: Hertz, bands: List<read Band> }

fn Stretch.new(aim: Aim, from: Hertz, to: Hertz) -> Stretch {
  var bands = List<read Band>()
  for band in aim.mask.bands {
    if band.covers(from) and band.covers(to) { bands.push(band) }
  }

  Stretch { aim, from, to, bands }
}

// Near 0 Hz, a log slope can turn faster than the usual points would show.
fn Stretch.ratio_steps(self) -> List<F64> {
  if not @bands.any(band => band.has_log_slope()) { return [] }
  ratio_grid(@from, @to, min_steps_between_edges).map(hertz => hertz / @aim.mask.rate)
}

// The amplitudes that all of its bands allow.
fn Stretch.limits_at(self, hertz: F64) -> Span {
  var high = @aim.gap_ceiling, low = -F64.infinity()
  for band in @bands {
    high = min(high, amplitude_of(min(band.ceiling_at(hertz), @aim.cap)))
    if band.floor_at(hertz) is some(floor) { low = max(low, amplitude_of(floor) * floor_slack) }
  }

  Span { low: max(low, -high), high }
}

// The target reaches to those of both edges. If it jumped where two bands meet, no filter could
// follow it, and the ripple would stay near 1 at any length.
fn Stretch.flat_points(self, left: Point, right: Point, frequencies: [F64]) -> List<Point> {
  limits = @limits_at(@from)
  target = Span {
    low: min(limits.middle(), min(left.target.low, right.target.low)),
    high: max(limits.middle(), max(left.target.high, right.target.high)),
  }

  frequencies.map(frequency => Point { frequency, limits, target })
}

// Further along, an edge's target may be outside the limits. So here the target leans as far as
// that one at the edge, and less and less away from it, which leaves more room for rounding.
fn Stretch.sloped_points(self, left: Point, right: Point, frequencies: [F64]) -> List<Point> {
  left_lean = @limits_at(@from).lean_of(left.target.middle())
  right_lean = @limits_at(@to).lean_of(right.target.middle())
  frequencies.map(frequency => {
    hertz = (frequency * @aim.mask.rate).clamp(@from, @to)  // It can round to just outside.
    limits = @limits_at(hertz)
    progress = (hertz - @from) / (@to - @from)
    (from_left, from_right) = (left_lean * (1.0 - progress), right_lean * progress)
    target = Span {
      low: limits.at_lean(min(0.0, min(from_left, from_right))),
      high: limits.at_lean(max(0.0, max(from_left, from_right))),
    }

    Point { frequency, limits, target }
  })
}
