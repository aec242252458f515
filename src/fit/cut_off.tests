import ./samples { sample_at }

// Some of them are at the same place, and the rest are a millionth apart.
type Crowd = List<(u8, i8)> where it.size > 0

fn offset(step: u8) -> F64 { 1e-6 * F64(step % 16) }

fn expect_best(all: [Sample], found: Shape, others: [Shape]) {
  (samples, squares) = (Samples(all), all.sum(it => it.drawdown.powi(2)))
  for other in others {
    // The curve that the cuts are weighed by is 2% less steep, over at most 1% of its height.
    expect samples.evaluate(found).trial.sum <= samples.evaluate(other).trial.sum + 1e-3 * squares
  }
}

test "no other cut between wells fits steady drawdown better" (crowd: Crowd) {
  all = crowd.map(((step, s)) => sample_at(3.0 + offset(step), 0.0, F64(s) / 128.0))
  cuts = all.map(it => Shape { ln_a: ln_zero, ln_b: F64(511.9999).ln() - it.place.ln_r })
  expect_best(all, steady(all), cuts)
}

test "no other cut between times fits better at its b" (crowd: Crowd) {
  ln_b = each(ln_zero, 0.0, 3.0)
  all = crowd.map(((step, s)) => sample_at(3.0, offset(step), F64(s) / 128.0))
  cuts = all.map(it => Shape { ln_a: F64(511.9999).ln() - it.place.ln_lag(), ln_b })
  expect_best(all, at_b(all, ln_b), cuts)
}

test "the end of a well's log gets a drawdown to itself, though a farther well has less lag" {
  all = [
    (0.0, 0.0, 0.0),
    (1e-4, 0.1, 0.0),
    (1e-4, 0.1001, 1.0),
    (2e-4, 0.2, 0.0),
    (1.0, 0.2, 0.0),
  ].map(((ln_r, ln_t, s)) => sample_at(ln_r, ln_t, s))

  // The farthest well never leads.
  found = ln_bs_beyond_wells(all)
  expect found.size == 3
  expect Samples(all).evaluate(at_b(all, found[0])).trial.sum < 1e-30
}
