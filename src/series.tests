import random
import ./accuracy { corners, misses }
import ./grid { Point }
import ./well

fn value(point: Point) -> F64 { well.value_by(:series, point) }

test "the series is accurate at the corners of its cells" {
  expect misses(corners(:series), value) == []
}

test "the series is accurate on both sides of each choice that it makes" {
  v = each(1.0, power_series_end, largest_v) * each(1.0 - 1e-12, 1.0 + 1e-12)
  r_over_b = each(1e-100, 0.01, 1.0, 1.999)
  point = grid.point(r_over_b * r_over_b / (4.0 * v), r_over_b)
  expect misses([point], value) == []
}

// The series for one point, with all of its terms.
fn plain_value(point: Point) -> F64 {
  v = point.v()
  (x, ratio) = if v > 1.0 { (min(v, largest_v), point.u) } else { (point.u, v) }
  decay = exp(-x)
  var integral = if x <= power_series_end {
    x.mul_add(polynomial(e1_coefficients, -x), -euler_gamma) - ln(x)
  } else {
    decay * polynomial(numerator, x) / polynomial(denominator, x)
  }

  var weight = 1.0, total = integral
  for n in 1..terms {
    inverse = 1.0 / F64(n)
    integral = integral.mul_add(-x * inverse, decay * inverse)
    weight *= -ratio * inverse
    total = weight.mul_add(integral, total)
  }

  half = point.r_over_b / 2.0
  k0 = polynomial(k0_coefficients, half * half)
    - ln(half) * polynomial(i0_coefficients, half * half)
  if v > 1.0 { 2.0 * k0 - total } else { total }
}

test "dropping negligible terms changes no bit" (seed: u32) {
  var rng = random.new(seed)
  points = List.filled_by(100, _ => {
    grid.point((0.99 - 20.0 * rng.float()).exp2(), (0.99 - 10.0 * rng.float()).exp2())
  })

  expect points.filter(point => value(point) != plain_value(point)) == []
}

test "the series gives the plain version's values at the corners of its cells" {
  expect corners(:series).filter(point => value(point) != plain_value(point)) == []
}
