import ./accuracy { corners, misses }

test "the series is accurate at the corners of its cells" {
  expect misses(corners(:series), value) == []
}

test "the series is accurate on both sides of each choice that it makes" {
  v = each(1.0, power_series_end, largest_v) * each(1.0 - 1e-12, 1.0 + 1e-12)
  r_over_b = each(1e-100, 0.01, 1.0, 1.999)
  point = grid.point(r_over_b * r_over_b / (4.0 * v), r_over_b)
  expect misses([point], value) == []
}
