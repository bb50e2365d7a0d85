// Linear algebra on lists of floats.
import math { dot }

pub fn add_scaled(edit sum: [F64], factor: F64, term: [F64]) {
  require sum.size == term.size

  for i in 0..sum.size { sum[i] += factor * term[i] }
}

// Gaussian elimination. Each row is an equation, with its right side last. Returns none if they
// have no single solution.
pub fn solve(take rows: List<List<F64>>) -> List<F64>? {
  size = rows.size
  for column in 0..size {
    largest = rows[column..].find_max_by(row => row[column].abs()) else panic("a row is left")
    rows.swap(column, column + largest)
    for below in column + 1..size {
      rows.edit_two(column, below, (pivot, row) => {
        factor = -row[column] / pivot[column]
        add_scaled(edit row[column..], factor, pivot[column..])
      })
    }
  }

  var solution = List.filled(size, 0.0)
  for i, row in reverse rows {
    solution[i] = (row[size] - dot(row[i + 1..size], solution[i + 1..])) / row[i]
  }

  if solution.all(value => value.is_finite()) { solution } else { none }
}
