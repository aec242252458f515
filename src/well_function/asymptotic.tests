import ./accuracy { around_settling, corners, misses, settled_too_soon }
import ./grid { Point }
import ./well

fn value(point: Point) -> F64 { well.value_by(:asymptotic, point) }

test "the scaled tail agrees with the library's erfc" {
  x = F64(each(0..=92)) / 4.0  // Quarters have exact squares.
  expected = pi.sqrt() * (x * x).exp() * x.erfc()
  expect (scaled_gaussian_tails([x])[0] / expected).is_near(1.0, 2e-15)
}

test "the expansion is accurate at the corners of its cells" {
  expect misses(corners(:asymptotic), value) == []
}

test "the expansion is accurate on both sides of each choice that it makes" {
  r_over_b = each(16.0, 100.0, 511.999)
  v = each(r_over_b / 2.0, r_over_b + largest_excess) * each(1.0 - 1e-12, 1.0, 1.0 + 1e-12)
  expect misses([grid.point(r_over_b * r_over_b / (4.0 * v), r_over_b)], value) == []
}

test "taking the steady value changes no bit of the expansion, from its threshold on" {
  expect settled_too_soon(:asymptotic, row => (wholes(row.r_over_b)[0], tails(row)[0])) == []
}

test "the expansion is accurate on both sides of that threshold" {
  set_time_limit(120s)
  expect misses(around_settling(:asymptotic), value) == []
}
