// The integer points of a space in which some directions cost far more than others.
//
// Rounding each coordinate by itself can land far from the cheapest point. So this first finds
// short, nearly perpendicular steps (LLL reduction), and rounds along those (Babai's nearest
// plane).
import math { dot }
import ./linear { add_scaled }

// Two steps trade places if that cuts the first one's squared length to this fraction.
const swap_threshold = 0.9

// Two of these and a tap add up within an Int.
pub type Offset = Int where -(1 << 61) <= it <= 1 << 61

// An integer point that's close to the goal, and steps that lead from there to any other.
pub data Guide { near_point: List<Offset>, steps: List<List<Offset>> }

// The cost of an offset x from the goal is the sum of costs[i][j] * x[i] * x[j]. Each row of
// `costs` may end at the diagonal. Returns none only if that cost isn't clearly positive, or the
// goal is out of range.
pub fn guide_to(costs: [List<F64>], goal: [F64]) -> Guide? {
  // With hundreds of coordinates, rounding errors can grow from each step to the next until they're
  // all that's left. Steps of one coordinate are then the best there are.
  Lattice.reduced(costs, goal).guide() else Lattice(costs, goal).guide()
}

type Lattice {
  steps: List<List<F64>>,  // They hold whole numbers.
  // The steps where cost is squared length. Each image is 0 after its own index.
  images: List<List<F64>>,
  goal_image: List<F64>,
}

// Each step moves one coordinate by 1.
fn Lattice.new(costs: [List<F64>], goal: [F64]) -> Lattice {
  require costs.size == goal.size

  images = cholesky(costs)
  var goal_image = List.filled(goal.size, 0.0)
  for i, image in images { add_scaled(edit goal_image, goal[i], image) }

  var steps = List.filled(goal.size, List.filled(goal.size, 0.0))
  for i in 0..goal.size { steps[i][i] = 1.0 }

  Lattice { steps, images, goal_image }
}

fn Lattice.reduced(costs: [List<F64>], goal: [F64]) -> Lattice {
  var lattice = Lattice(costs, goal)
  lattice.reduce()
  lattice
}

fn Lattice.guide(self) -> Guide? {
  var steps = List<List<Offset>>()
  for step in @steps { steps.push(try offsets_of(step)) }
  Guide { near_point: try offsets_of(@near_point()), steps }
}

fn offsets_of(whole_numbers: [F64]) -> List<Offset>? {
  var offsets = List<Offset>()
  for number in whole_numbers { offsets.push(try Offset.of(try number.to_int())) }
  offsets
}

fn Lattice.near_point(self) -> List<F64> {
  var point = List.filled(@steps.size, 0.0), remaining = copy @goal_image
  for i, image in reverse @images {
    count = (remaining[i] / image[i]).round()
    add_scaled(edit remaining, -count, image)
    add_scaled(edit point, count, @steps[i])
  }

  point
}

fn cholesky(costs: [List<F64>]) -> List<List<F64>> {
  var rows = List<List<F64>>()
  for i, cost in costs {
    var row = List.filled(costs.size, 0.0)
    for j, earlier in rows {
      row[j] = (cost[j] - dot(row[..j], earlier[..j])) / earlier[j]
    }

    row[i] = (cost[i] - dot(row[..i], row[..i])).sqrt()
    rows.push(row)
  }

  rows
}

fn Lattice.reduce(edit self) {
  var at = 1
  while at < @steps.size {
    @shorten(at)
    swapped_length = @images[at][at - 1].hypot(@images[at][at])
    if swapped_length.powi(2) < swap_threshold * @images[at - 1][at - 1].powi(2) {
      @swap_with_previous(at)
      at = max(at - 1, 1)
    } else {
      at += 1
    }
  }
}

// Takes whole multiples of the earlier steps away from this one.
fn Lattice.shorten(edit self, at: Int) {
  for earlier in reverse 0..at {
    count = (@images[at][earlier] / @images[earlier][earlier]).round()
    if count == 0.0 { continue }
    @images.edit_two(at, earlier, (image, other) => add_scaled(edit image, -count, other))
    @steps.edit_two(at, earlier, (step, other) => add_scaled(edit step, -count, other))
  }
}

fn Lattice.swap_with_previous(edit self, at: Int) {
  @steps.swap(at - 1, at)
  @images.swap(at - 1, at)

  // Turn the whole space, so that each image is 0 after its own index again.
  (x, y) = (@images[at - 1][at - 1], @images[at - 1][at])
  length = x.hypot(y)
  for edit image in @images[at - 1..] { rotate(edit image[at - 1..], x / length, y / length) }
  rotate(edit @goal_image[at - 1..], x / length, y / length)
}

// Rotates the first two coordinates.
fn rotate(edit vector: [F64], cosine: F64, sine: F64) {
  (x, y) = (vector[0], vector[1])
  vector[0] = cosine * x + sine * y
  vector[1] = cosine * y - sine * x
}
