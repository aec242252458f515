// Helpers that compare a branch with the reference.
import ./grid { Branch, Point, first_cell, last_cell }
import ./reference
import ./wide { Wide }

// The points where `evaluate` is too far from the reference, each with its relative error. The
// bound is written out here, so that loosening the program's own figure can't loosen the tests.
pub fn misses(points: [Point], evaluate: fn(Point) -> F64) -> List<(Point, F64)> {
  points
    .map(point => (point, Wide(evaluate(point)).relative_error(reference.value(point))))
    .filter(((_, error)) => not (error <= 1e-12))
}

// Both ends of every cell of an axis, and a few numbers far down in the first cell.
fn cell_ends() -> List<F64> {
  var ends: List<F64> = [5e-324, 1e-300, 1e-150, 1e-12]
  for cell in first_cell..=last_cell {
    ends.extend([grid.cell_start(cell), grid.cell_end(cell).nextafter(0.0)])
  }

  ends
}

// The four corners of every cell that has this branch.
pub fn corners(branch: Branch) -> List<Point> {
  cell_ends()
    .filter(u => u > 0.0)
    .flat_map(u => cell_ends().map(r_over_b => Point { u, r_over_b }))
    .filter(point => point.branch() == branch)
}
