import ../report/timed_sweeps
import ../well_function/batching
import ./plain

fn is_plain(points: [Point], values: [F64]) -> Bool {
  text(points, values)[..] == plain.listing(points, values).bytes
}

test "any results are listed as the plain version lists them" (rows: List<(Point, F64)>) {
  expect is_plain(rows.map(row => row.0), rows.map(row => row.1))
}

test "pumping tests are listed alike, as r/B changes from well to well" {
  points = timed_sweeps.sweeps().flatten()
  expect is_plain(points, batching.values(points))
}

test "the longest lines fit, in a block of any size" {
  count = each(0, 1, 63, 64, 65, 128)
  long = 1.2345678901234567e-6
  r_over_b = each(long, 0.0, -0.0)
  expect is_plain(List.filled(count, Point { u: long, r_over_b }), List.filled(count, -long))
}
