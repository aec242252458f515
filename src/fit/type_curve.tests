import ../well_function/reference

const origin = Place { ln_r: 0.0, ln_t: 0.0 }

fn value_at(ln_u: F64, ln_r_over_b: F64) -> F64 {
  Shape { ln_a: ln_u, ln_b: ln_r_over_b }.curve([origin]).values[0]
}

test "each place has the W of its own u and r/B, or 0 from 512 on" {
  shape = Shape { ln_a: F64(1e-3).ln(), ln_b: F64(0.01).ln() }
  places = [(10.0, 2.0), (10.0, 1.9e-4), (10.0, 2e-4), (51300.0, 1e9), (51100.0, 1e9)].map(
    ((r, t)) => Place { ln_r: r.ln(), ln_t: t.ln() }
  )
  expected = [
    well.value(Point { u: 0.05, r_over_b: 0.1 }),
    0.0,
    well.value(Point { u: 500.0, r_over_b: 0.1 }),
    0.0,
    well.value(Point { u: 1.0, r_over_b: 511.0 }),
  ]

  for at, value in shape.curve(places).values {
    expect value.is_near(expected[at], 1e-11 * expected[at])
  }

  expect shape.curve(places).values == places.map(place => shape.value(place))
}

const euler_gamma = 0.5772156649015329

test "W goes on past the range of a double, to the Theis curve and to steady drawdown" {
  far = each(-650.0, -701.0, -5000.0, -1e9)
  close = 1e-14 * far.abs()
  expect value_at(far, ln_zero).is_near(-euler_gamma - far, close)
  expect value_at(ln_zero, far).is_near(2.0 * (F64(2).ln() - euler_gamma - far), close)
  expect value_at(far, 0.0).is_near(2.0 * 0.42102443824070834, 1e-14)

  // Here v is 1, and Ein(1) comes off the Theis curve.
  expect value_at(far, (far + F64(4).ln()) / 2.0)
    .is_near(-euler_gamma - far - 0.7965995992970531, close)
}

// A central difference of the reference, which has digits to spare.
fn slope_between(below: Point, above: Point, step: F64) -> F64 {
  reference.value(above).minus(reference.value(below)).high / (2.0 * step)
}

test "the slopes are those of the reference" {
  (u, r_over_b) = (each(1e-9, 0.01, 3.0, 200.0), each(1e-7, 0.005, 0.3, 2.0, 400.0))
  shape = Shape { ln_a: u.ln(), ln_b: r_over_b.ln() }
  curve = shape.curve([origin])
  slopes_by_a = curve.slopes_by_a()

  (down, up) = (F64(-1e-7).exp(), F64(1e-7).exp())
  by_a = slope_between(Point { u: u * down, r_over_b }, Point { u: u * up, r_over_b }, 1e-7)
  by_b = slope_between(
    Point { u, r_over_b: r_over_b * down },
    Point { u, r_over_b: r_over_b * up },
    1e-7,
  )
  expect slopes_by_a[0].is_near(by_a, 1e-8 * by_a.abs() + 1e-16 * curve.values[0])
  expect curve.slopes_by_b(slopes_by_a)[0]
    .is_near(by_b, 1e-5 * by_b.abs() + 1e-16 * curve.values[0])
}
