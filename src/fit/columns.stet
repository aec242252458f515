// Arithmetic on columns, which have a number for each sample.
import math { dot }

// Takes from the column all that a multiple of `other` can account for, and returns that multiple.
// Working on what's left keeps the digits that the normal equations would lose.
pub fn remove_multiple(edit column: [F64], other: [F64]) -> F64 {
  require column.size == other.size

  square = dot(other, other)
  multiple = if square > 0.0 { dot(column, other) / square } else { 0.0 }
  for at in 0..column.size { column[at] -= multiple * other[at] }
  multiple
}

// The squared length of the part of one column that the others can't account for. If they're the
// columns of J, it's the reciprocal of that column's entry on the diagonal of the inverse of J'J.
pub fn own_square(all: [List<F64>], own: Size) -> F64 {
  var left = copy all
  left.swap(own, all.size - 1)
  for at in 1..left.size {
    for earlier in 0..at {
      left.edit_two(earlier, at, (other, column) => { _ = remove_multiple(edit column, other) })
    }
  }

  dot(left[all.size - 1], left[all.size - 1])
}
