test "rounding keeps to a narrow valley" {
  // The cost is 1000 * (x + y)^2 + x^2 + y^2, so (1, 0) costs 40 where (0, 0) costs 640.
  lattice = Lattice.reduced([[1001.0], [1000.0, 1001.0]], [0.45, 0.35])
  expect lattice.steps[0] == [-1.0, 1.0]
  expect lattice.near_point() == [1.0, 0.0]
}

test "the reduced steps still reach every integer point" (skew: [[i8; 5]; 5], goal: [i8; 5]) {
  var costs = skew.map(a => skew.map(b => dot(a.map(x => F64(x)), b.map(x => F64(x)))))
  for i in 0..5 { costs[i][i] += 1.0 }
  point = goal.map(x => F64(x))
  expect Lattice.reduced(costs, point).near_point() == point
}

test "a guide is made of the reduced steps, where they're in range" {
  expect guide_to([[1001.0], [1000.0, 1001.0]], [0.45, 0.35]) is some(guide)
    and guide.steps[0] == [-1, 1]
    and guide.near_point == [1, 0]
}

test "steps that outgrow their range give way to steps of one coordinate" {
  // The cost is (x + 2^70 * y)^2 + (2^50 * y)^2, so the second reduced step is (-2^70, 1).
  costs: List<List<F64>> = [[1.0], [1.0.ldexp(70), 1.0.ldexp(140) + 1.0.ldexp(100)]]
  expect guide_to(costs, [0.75, 0.0]) == Guide { near_point: [1, 0], steps: [[1, 0], [0, 1]] }
}

test "any numbers at all get a whole guide or none" (costs: [[F64; 4]; 4], goal: [F64; 4]) {
  if guide_to(costs.map(row => copy row[..]), goal) is some(guide) {
    expect guide.near_point.size == 4 and guide.steps.size == 4
  }
}
