import random
import ./accuracy

test "an empty sweep has no batches" {
  expect split([]) == []
  expect values([]) == []
}

test "a sweep that comes back to a branch starts a new batch" {
  points = [40.0, 32.0, 31.0, 2.0, 1.0, 0.1, 50.0].map(u => grid.point(u, 0.1))
  expect split(points) == [
    Batch { branch: :asymptotic, start: 0, end: 2 },
    Batch { branch: :quadrature, start: 2, end: 4 },
    Batch { branch: :series, start: 4, end: 6 },
    Batch { branch: :asymptotic, start: 6, end: 7 },
  ]
}

// Sorting by branch makes long batches, whose rows mix points from both sides of the mirror.
test "an observation has the same value in any sweep as it has by itself" (
  seed: u32,
  size: u8,
  is_sorted: Bool,
) {
  var rng = random.new(seed)
  var points = List.filled_by(size, _ => {
    grid.point((8.99 - 14.0 * rng.float()).exp2(), (8.99 - 14.0 * rng.float()).exp2())
  })

  if is_sorted { points.sort_by(point => Int(point.branch())) }
  expect values(points) == points.map(point => well.value(point))
}

test "extreme observations don't disturb their neighbors" {
  points = accuracy.corners(each(Branch.all))
  expect values(points) == points.map(point => well.value(point))
}

// A well's readings share 2 K0(r/B), and the late ones are just that. The wells overlap in a row.
test "readings have the same values in a pumping test as they have by themselves" (seed: u32) {
  var rng = random.new(seed), points = List<Point>()
  for _ in 0..3 {
    r_over_b = if rng.below(8) == 0 { 0.0 } else { (8.99 - 14.0 * rng.float()).exp2() }
    first_u = min(max(r_over_b * r_over_b, 1e-3) / (r_over_b + 1.0) / 4.0, 500.0)
    for k in 0..rng.below(150) { points.push(grid.point(first_u * 0.95.powi(k), r_over_b)) }
  }

  if rng.below(2) == 0 { points.reverse() }
  expect values(points) == points.map(point => well.value(point))
}

test "a long batch ends just where its branch does" {
  (size, u) = (each(1..70), each(1.9999999999999998, 2.0, 32.0))
  other = if u < 32.0 { grid.point(u, 16.0) } else { grid.point(31.0, 15.0) }
  points = List.filled(size, grid.point(u, 0.0)) + List.filled(20, other)
  expect split(points).map(batch => batch.end) == [size, size + 20]
}
