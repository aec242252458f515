// Helpers that compare a branch with the reference.
import ./grid { Branch, Point, first_cell, last_cell }
import ./mirror
import ./reference
import ./rows { Row }
import ./well
import ./wide { Wide }

// The points where `evaluate` is too far from the reference, each with its relative error. The
// bound is written out here, so that loosening the program's own figure can't loosen the tests.
pub fn misses(points: [Point], evaluate: fn(Point) -> F64) -> List<(Point, F64)> {
  points
    .map(point => (point, Wide(evaluate(point)).relative_error(reference.value(point))))
    .filter(((_, error)) => not (error <= 1e-12))
}

// Both ends of every cell of an axis, and a few numbers far down in the first cell.
fn cell_ends() -> List<F64> {
  var ends: List<F64> = [5e-324, 1e-300, 1e-150, 1e-12]
  for cell in first_cell..=last_cell {
    ends.extend([grid.cell_start(cell), grid.cell_end(cell).nextafter(0.0)])
  }

  ends
}

// The four corners of every cell that has this branch.
pub fn corners(branch: Branch) -> List<Point> {
  cell_ends()
    .filter(u => u > 0.0)
    .flat_map(u => cell_ends().map(r_over_b => Point { u, r_over_b }))
    .filter(point => point.branch() == branch)
}

// The greatest u at which W is taken to be steady, if there is one. It's found by asking, so the
// tests follow a threshold that moves.
fn last_settled(r_over_b: F64) -> Point? {
  var low = u64(0), high = grid.axis_end.bits()
  while high - low > 1 {
    middle = (low + high) / 2
    v = Point { u: F64.from_bits(middle), r_over_b }.v()
    if mirror.has_settled(r_over_b, v) { low = middle } else { high = middle }
  }

  if low == 0 { none } else { Point { u: F64.from_bits(low), r_over_b } }
}

// The points where W is first taken to be steady, across the whole of a branch's range of r/B.
// There are `per_cell` in each cell, and one for each power of 2 in the first.
pub fn settling_points(branch: Branch, per_cell: Int) -> List<Point> {
  var leakages = List.filled_by(1074 + first_cell, k => F64(1).ldexp(k - 1074))
  for cell in first_cell..=last_cell {
    for k in 0..per_cell { leakages.push((1.0 + F64(k) / F64(per_cell)).ldexp(cell)) }
    leakages.push(grid.cell_end(cell).nextafter(0.0))
  }

  points = leakages.filter_map(last_settled).filter(point => point.branch() == branch)
  if points.size < 3 * per_cell { panic("each branch settles in three cells or more") }
  points
}

// Those points, and the ones on the other side of the threshold.
pub fn around_settling(branch: Branch) -> List<Point> {
  settling_points(branch, 8)
    .flat_map(point => [point, Point { ..point, u: point.u.nextafter(grid.axis_end) }])
}

// The points, at the threshold or later, where taking the steady value could change a bit of W.
// `parts` gives 2 K0(r/B) and W(v, r/B). Subtracting up to 2^-54 of a number leaves it as it is,
// and this asks for a quarter of that, to allow for the points in between.
pub fn settled_too_soon(branch: Branch, parts: fn(Row<1>) -> (F64, F64)) -> List<Point> {
  settling_points(branch, 64)
    .flat_map(point => {
      [1.0, 1.001, 1.05, 1.3, 2.0, 1e3, 1e300].map(delay => Point {
        ..point,
        u: max(point.u / delay, 5e-324),
      })
    })
    .filter(point => {
      (whole, tail) = parts(Row<1>.of(_ => point))
      not (tail.abs() <= whole.ldexp(-56) and well.value(point) == whole - tail)
    })
}
