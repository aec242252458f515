// Arithmetic on columns, which have a number for each sample.
import math { dot }

// Takes from the column all that a multiple of `other` can account for, and returns that multiple.
// Working on what's left keeps the digits that the normal equations would lose.
pub fn remove_multiple(edit column: [F64], other: [F64]) -> F64 {
  require column.size == other.size

  square = dot(other, other)
  multiple = if square > 0.0 { dot(column, other) / square } else { 0.0 }
  for at in 0..column.size { column[at] -= multiple * other[at] }
  multiple
}

// The squared length of the part of a column that the others can't account for. If together they're
// the columns of J, it's the reciprocal of this one's entry on the diagonal of the inverse of J'J.
pub fn own_square(own: [F64], others: [List<F64>]) -> F64 {
  var left = copy others
  left.push(copy own)
  for at in 1..left.size {
    for earlier in 0..at {
      left.edit_two(earlier, at, (other, column) => { _ = remove_multiple(edit column, other) })
    }
  }

  dot(left[others.size], left[others.size])
}
