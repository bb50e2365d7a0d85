import ./mask { Mask }
import ./samples {
  ShortLength, lowpass, passband, random_mask, random_sloped_mask, random_unity_mask, staircase,
  stopband,
}

test "bisection finds the length that trying each in turn does" {
  mask = random_mask(u64(each(0..30)))
  var survey = Survey(Aim.as_written(mask))
  lengths = List.filled_by(50, i => i + 1)
  expect survey.shortest_fit(50)
    == lengths.first_where(length => ideal_of(survey.aim, length).ripple <= 1.0)
}

fn highpass() -> Mask {
  Mask(2.0, [stopband(0.0, 0.4, -40.0), passband(0.56, 1.0, -1.0, 1.0)])
}

// This is what keeps a run quick when its limit is too low.
test "where no gap is held, a limit is ruled out just when it's under the shortest fit" {
  var survey =
    Survey(Aim.as_written(each(lowpass(), highpass(), staircase(), lowpass().with_unity())))
  shortest = survey.shortest_fit(255) else panic("these masks fit")
  for limit in 1..shortest + 3 { expect survey.rules_out(limit) == (limit < shortest) }
}

test "a limit that only the hold keeps from fitting isn't ruled out, and a lower one is" {
  var survey =
    Survey(Aim.as_written(Mask(2.0, [passband(0.3, 0.32, -1.0, 1.0), stopband(0.34, 0.36, -40.0)])))
  expect survey.shortest_fit(82) is none
  expect not survey.rules_out(each(13, 36, 82))
  expect survey.rules_out(each(1..=12))
}

test "a limit that's far too low for a deep stopband is ruled out" {
  (gain, edge) = (each(0.0, 30.0, 60.0), each(0.2, 0.4, 0.6))
  passes = passband(0.0, edge, gain - 0.1, gain + 0.1)
  var survey = Survey(Aim.as_written(Mask(2.0, [passes, stopband(edge + 0.03, 1.0, -200.0)])))
  expect survey.rules_out(each(5, 20))
}

test "a limit is never ruled out if something fits, held or not" (seed: u64, limit: ShortLength) {
  mask = each(random_mask(seed), random_sloped_mask(seed), random_unity_mask(seed))
  var survey = Survey(Aim.as_written(mask)), unheld = Survey(Aim.with_gaps_open(mask))
  if survey.rules_out(limit) {
    expect survey.shortest_fit(limit) is none and unheld.shortest_fit(limit) is none
  }
}
