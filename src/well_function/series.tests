import random
import ./accuracy { around_settling, corners, misses, settled_too_soon }
import ./grid { Point }
import ./well

fn value(point: Point) -> F64 { well.value_by(:series, point) }

test "the series is accurate at the corners of its cells" {
  expect misses(corners(:series), value) == []
}

test "the series is accurate on both sides of each choice that it makes" {
  v = each(1.0, power_series_end, largest_v) * each(1.0 - 1e-12, 1.0 + 1e-12)
  r_over_b = each(1e-100, 0.01, 1.0, 1.999)
  point = grid.point(r_over_b * r_over_b / (4.0 * v), r_over_b)
  expect misses([point], value) == []
}

// The series for one point, with all of its terms.
fn plain_value(point: Point) -> F64 {
  v = point.v()
  (x, ratio) = if v > 1.0 { (min(v, largest_v), point.u) } else { (point.u, v) }
  decay = exp(-x)
  var integral = if x <= power_series_end {
    x.mul_add(polynomial(e1_coefficients, -x), -euler_gamma) - ln(x)
  } else {
    decay * polynomial(numerator, x) / polynomial(denominator, x)
  }

  var weight = 1.0, total = integral
  for n in 1..terms {
    inverse = 1.0 / F64(n)
    integral = integral.mul_add(-x * inverse, decay * inverse)
    weight *= -ratio * inverse
    total = weight.mul_add(integral, total)
  }

  half = point.r_over_b / 2.0
  k0 = polynomial(k0_coefficients, half * half)
    - ln(half) * polynomial(i0_coefficients, half * half)
  if v > 1.0 { 2.0 * k0 - total } else { total }
}

test "dropping negligible terms changes no bit" (seed: u32) {
  var rng = random.new(seed)
  points = List.filled_by(100, _ => {
    grid.point((0.99 - 20.0 * rng.float()).exp2(), (0.99 - 10.0 * rng.float()).exp2())
  })

  expect points.filter(point => value(point) != plain_value(point)) == []
}

test "dropping a term changes no bit, at the greatest ratio for which it's dropped" {
  ratio = negligible_ratios[each(first_asked..terms)] * each(1.0 - 1e-15, 1.0 + 1e-15)
  starts = List.filled_by(600, k => (6.0 - F64(k) / 20.0).exp2()) + [1e-30, 1e-300]

  // The ratio is v at early times, and u at late ones.
  points = starts.flat_map(start => {
    r_over_b = 2.0 * (start * ratio).sqrt()
    [Point { u: start, r_over_b }, Point { u: ratio, r_over_b }]
  })

  own = points.filter(point => point.branch() == :series)
  expect own.size > 900
  expect own.filter(point => value(point) != plain_value(point)) == []
}

test "the series gives the plain version's values at the corners of its cells" {
  expect corners(:series).filter(point => value(point) != plain_value(point)) == []
}

test "taking the steady value changes no bit of the series, from its threshold on" {
  expect settled_too_soon(:series, row => (wholes(row.r_over_b)[0], tails(row)[0])) == []
}

test "the series is accurate on both sides of that threshold" {
  set_time_limit(120s)
  expect misses(around_settling(:series), value) == []
}
