import ./samples { made_from, two_wells }
import ./type_curve { Place, Shape, ln_zero }

// The largest drawdown is 1.
fn samples_of(shape: Shape) -> List<Sample> {
  places = two_wells(8, apart: Place { ln_r: 0.3, ln_t: 0.5 })
  peak = shape.curve(places).values.max() else panic("there are places")
  made_from(shape, places, amplitude: 1.0 / peak)
}

fn steady_shape(ln_b: F64) -> Shape { Shape { ln_a: ln_zero, ln_b } }

test "the search finds a leaky shape in any part of the domain" {
  (ln_a, ln_b) =
    each((-1.0, -2.0), (-20.0, -10.0), (4.0, 3.0), (6.5, -1.0), (-3.0, 0.0), (-900.0, -451.0))
  found = search(samples_of(Shape { ln_a, ln_b })).leaky[0].shape
  expect found.ln_a.is_near(ln_a, 1e-5) and found.ln_b.is_near(ln_b, 1e-5)
}

test "the search finds a Theis curve, and steady drawdown" {
  far = each(-300.0, -3.0, 2.0)
  expect search(samples_of(Shape { ln_a: far, ln_b: ln_zero })).theis[0].shape.ln_a
    .is_near(far, 1e-8)
  expect search(samples_of(steady_shape(far))).steady[0].shape.ln_b.is_near(far, 1e-8)
}

test "a constant drawdown is reached, though it's only a limit" {
  found = search(samples_of(steady_shape(0.0)).map(sample => Sample { ..sample, drawdown: 1.0 }))
  expect found.steady[0].sum < 1e-26 and found.theis[0].sum < 1e-26
}

test "a scan of bins leads to the same least sums as a scan of every sample" {
  (ln_a, ln_b) = each((-1.0, -2.0), (-2.0, -8.0), (-5.0, -0.5), (3.0, 2.0))
  var all = samples_of(Shape { ln_a, ln_b })
  for at, edit sample in all { sample.drawdown += 1e-7 * F64(at * at).sin() }
  (whole, binned) = (search(all), search(all, most_scanned: 6))
  for (a, b) in [
    (whole.steady, binned.steady),
    (whole.theis, binned.theis),
    (whole.leaky, binned.leaky),
  ] {
    expect a[0].sum.is_near(b[0].sum, 1e-7 * a[0].sum)
  }
}
