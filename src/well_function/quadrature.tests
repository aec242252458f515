import ./accuracy { around_settling, corners, misses, settled_too_soon }
import ./grid { Point }
import ./well

fn value(point: Point) -> F64 { well.value_by(:quadrature, point) }

test "the rule is exact for every power up to twice its number of nodes" {
  power = each(0..2 * node_count)
  total = nodes.sum(node => node.weight * node.position.powi(power))
  expect total.is_near(1.0 / F64(power + 1), 1e-15)
}

test "the quadrature is accurate at the corners of its cells" {
  expect misses(corners(:quadrature), value) == []
}

test "the quadrature is accurate on both sides of each choice that it makes" {
  r_over_b = each(2.0, 4.0, 15.999)
  v = each(r_over_b / 2.0, largest_v) * each(1.0 - 1e-12, 1.0, 1.0 + 1e-12)
  expect misses([grid.point(r_over_b * r_over_b / (4.0 * v), r_over_b)], value) == []
}

test "taking the steady value changes no bit of the quadrature, from its threshold on" {
  expect settled_too_soon(:quadrature, row => (wholes(row.r_over_b)[0], tails(row)[0])) == []
}

test "the quadrature is accurate on both sides of that threshold" {
  set_time_limit(120s)
  expect misses(around_settling(:quadrature), value) == []
}
