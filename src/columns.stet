// Arithmetic on columns, which have a number for each sample.

pub fn dot(a: [F64], b: [F64]) -> F64 {
  require a.size == b.size

  var total = 0.0
  for at in 0..a.size { total += a[at] * b[at] }
  total
}

// Takes from the column all that a multiple of `other` can account for, and returns that multiple.
// Working on what's left keeps the digits that the normal equations would lose.
pub fn remove_multiple(edit column: [F64], other: [F64]) -> F64 {
  require column.size == other.size

  square = dot(other, other)
  multiple = if square > 0.0 { dot(column, other) / square } else { 0.0 }
  for at in 0..column.size { column[at] -= multiple * other[at] }
  multiple
}
