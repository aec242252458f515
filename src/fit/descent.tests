import ./samples { Sample, made_from, two_wells }
import ./type_curve { Place, ln_zero }

fn samples_of(shape: Shape) -> List<Sample> {
  made_from(shape, two_wells(10, apart: Place { ln_r: 1.0, ln_t: 1.0 }), amplitude: 0.1)
}

const leaky = Shape { ln_a: -1.0, ln_b: -2.0 }

test "a descent finds the shape and the amplitude that the samples were made from" {
  samples = Samples(samples_of(leaky))
  found = descend(samples, Shape { ln_a: each(-4.0, 1.0), ln_b: each(-5.0, -1.5) })
  expect found.shape.ln_a.is_near(-1.0, 1e-12) and found.shape.ln_b.is_near(-2.0, 1e-12)
  expect found.amplitude.is_near(0.1, 1e-13) and found.sum < 1e-28
}

test "a Theis curve stays one, and so does steady drawdown" {
  theis = descend(Samples(samples_of(Shape { ..leaky, ln_b: ln_zero })), Shape {
    ln_a: 2.0,
    ln_b: ln_zero,
  })

  expect theis.shape.ln_a.is_near(-1.0, 1e-12) and theis.shape.ln_b == ln_zero

  steady = descend(Samples(samples_of(Shape { ..leaky, ln_a: ln_zero })), Shape {
    ln_a: ln_zero,
    ln_b: 0.0,
  })

  expect steady.shape.ln_a == ln_zero and steady.shape.ln_b.is_near(-2.0, 1e-12)
}

test "a descent on scattered samples ends with no gain left" {
  var all = samples_of(leaky)
  for at, edit sample in all { sample.drawdown += 0.01 * F64(at * at).sin() }
  samples = Samples(all)
  expect gain_left(samples, samples.evaluate(leaky)) > 1e-6
  expect gain_left(samples, samples.evaluate(descend(samples, leaky).shape)) < 1e-18
}

test "the amplitude is never negative, and a curve that's 0 everywhere fits nothing" {
  rising = Samples(samples_of(leaky).map(sample => Sample { ..sample, drawdown: -0.5 }))
  expect descend(rising, leaky) == Trial { shape: leaky, amplitude: 0.0, sum: 5.0 }

  beyond = Shape { ..leaky, ln_a: 20.0 }
  expect descend(rising, beyond) == Trial { shape: beyond, amplitude: 0.0, sum: 5.0 }
}

// Only two of these drawdowns are above a millionth of the largest, so a whole curve of shapes
// nearly fits.
test "a descent follows a narrow valley that bends, all the way" {
  places = [(1.435, 5.969), (3.244, 0.1114), (2.3, 1.485), (8.816, 2.183)].map(((r, t)) => Place {
    ln_r: r.ln(),
    ln_t: t.ln(),
  })

  samples = Samples(made_from(Shape { ln_a: -1.53, ln_b: 0.4 }, places, amplitude: 1.0))
  end = descend(samples, Shape { ln_a: -2.0, ln_b: each(0.45, -1.0) })
  expect end.sum < 1e-20 and gain_left(samples, samples.evaluate(end.shape)) < 1e-28
}
