test "rounding keeps to a narrow valley" {
  // The cost is 1000 * (x + y)^2 + x^2 + y^2, so (1, 0) costs 40 where (0, 0) costs 640.
  lattice = Lattice.reduced([[1001.0], [1000.0, 1001.0]], [0.45, 0.35])
  expect lattice.steps[0] == [-1.0, 1.0]
  expect lattice.near_point() == [1.0, 0.0]
}

test "the reduced steps still reach every integer point" (skew: [[i8; 5]; 5], goal: [i8; 5]) {
  var costs = skew.map(a => skew.map(b => dot(a.map(x => F64(x)), b.map(x => F64(x)))))
  for i in 0..5 { costs[i][i] += 1.0 }
  point = goal.map(x => F64(x))
  expect Lattice.reduced(costs, point).near_point() == point
}
