// Linear algebra on lists of floats.

pub fn add_scaled(edit sum: [F64], factor: F64, term: [F64]) {
  require sum.size == term.size

  for i in 0..sum.size { sum[i] += factor * term[i] }
}
