import ./filter { Filter }
import ./samples { lowpass, staircase }

test "where bands overlap or touch, the tightest limits apply" {
  expect limits_over(staircase(), 15.0, 15.0).low.is_near(0.98855, 1e-5)
  expect limits_over(staircase(), 15.0, 18.0).low.is_near(0.89125, 1e-5)
  expect limits_over(staircase(), 18.0, 25.0).low.is_near(-1.01158, 1e-5)
  expect limits_over(staircase(), 32.0, 32.0) == Span { low: -0.001, high: 0.001 }
}

expect limits_over(lowpass(), 8000.0, 12000.0).high.is_near(2.02316, 1e-5)

test "the grid rises from 0 to half the rate, with a ripple of 1 on each limit" {
  points = Corridor(staircase(), each(1, 30)).points
  expect points[0].frequency == 0.0 and points[points.size - 1].frequency == 0.5
  expect every i in 1..points.size { points[i - 1].frequency < points[i].frequency }
  expect points.all(point => point.ripple(point.limits.low) == 1.0)
  expect points.all(point => point.ripple(point.limits.high) == 1.0)
}

test "the response agrees with the published filter's gain" (half: [i8; 4]) {
  corridor = Corridor(lowpass(), each(7, 8))
  filter = Filter.mirrored(half.map(tap => Int(tap)), corridor.length, 8, 0)
  response = corridor.response(half.map(tap => F64(tap)))
  for i, point in corridor.points {
    expect response[i].abs().is_near(amplitude_of(filter.gain(point.frequency)), 1e-9)
  }
}
