import ./samples { sample_at }

type Few = Int where 1 <= it <= 8

test "every sample counts once in the means" (numbers: List<(i8, i8, i8)>, most: Few) {
  all = numbers.map(((r, t, s)) => sample_at(F64(r), F64(t), F64(s)))
  few = condense(all, most)
  expect few.size <= most
  expect few.sum(it => it.weight.powi(2)).is_near(F64(all.size), 1e-9)
  expect few.sum(it => it.weight.powi(2) * it.drawdown).is_near(all.sum(it => it.drawdown), 1e-9)
  expect few
    .sum(it => it.weight.powi(2) * it.place.ln_t)
    .is_near(all.sum(it => it.place.ln_t), 1e-9)
}

test "a lone reading is kept beside a logger's thousand" {
  lone = sample_at(2.0, 1.0, 0.25)
  logged = List.filled_by(1000, k => sample_at(0.0, F64(k + 1).ln(), 1.0))
  few = condense(logged + [lone], 32)
  expect few.size > 20 and few.last() == lone
}

test "two wells that are close together are kept apart" {
  logged = List.filled_by(1000, k => sample_at(0.01 * F64(k % 2), F64(k + 1).ln(), F64(k % 2)))
  expect condense(logged, 32).all(sample => sample.drawdown == 0.0 or sample.drawdown == 1.0)
}

test "a spike at the end of any well that leads isn't averaged away" {
  // The far well's log goes on for long enough to have the least lag.
  logged = [(0.0, 1.0), (1.0, 20.0)].flat_map(((ln_r, interval)) => {
    List.filled_by(1000, k => sample_at(ln_r, (interval * F64(k + 1)).ln(), F64(k / 999)))
  })

  expect condense(logged, 256).count(sample => sample.drawdown == 1.0) == 2
}
