import random
import ./accuracy

test "an empty sweep has no batches" {
  expect split([]) == []
  expect values([]) == []
}

test "a sweep that comes back to a branch starts a new batch" {
  points = [40.0, 32.0, 31.0, 2.0, 1.0, 0.1, 50.0].map(u => grid.point(u, 0.1))
  expect split(points) == [
    Batch { branch: :asymptotic, start: 0, end: 2 },
    Batch { branch: :quadrature, start: 2, end: 4 },
    Batch { branch: :series, start: 4, end: 6 },
    Batch { branch: :asymptotic, start: 6, end: 7 },
  ]
}

// Sorting by branch makes long batches, whose rows mix points from both sides of the mirror.
test "an observation has the same value in any sweep as it has by itself" (
  seed: u32,
  size: u8,
  is_sorted: Bool,
) {
  var rng = random.new(seed)
  var points = List.filled_by(size, _ => {
    grid.point((8.99 - 14.0 * rng.float()).exp2(), (8.99 - 14.0 * rng.float()).exp2())
  })

  if is_sorted { points.sort_by(point => Int(point.branch())) }
  expect values(points) == points.map(point => well.value(point))
}

test "extreme observations don't disturb their neighbors" {
  points = accuracy.corners(each(Branch.all))
  expect values(points) == points.map(point => well.value(point))
}
