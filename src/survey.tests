import ./samples { random_mask }

test "bisection finds the length that trying each in turn does" {
  mask = random_mask(u64(each(0..30)))
  var survey = Survey(mask)
  lengths = List.filled_by(50, i => i + 1)
  expect survey.shortest_fit(50)
    == lengths.first_where(length => ideal_of(mask, length).ripple <= 1.0)
}
