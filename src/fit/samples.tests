test "a sample is as far behind as its lag exceeds that of any that's no farther" (
  numbers: List<(i8, i8)>,
) {
  all = numbers.map(((r, t)) => Sample {
    place: Place { ln_r: F64(r % 4), ln_t: F64(t) },
    drawdown: 0.0,
  })

  expected = all.map(it => {
    no_farther = all.filter(other => other.place.ln_r <= it.place.ln_r)
    no_farther.map(other => it.place.ln_lag() - other.place.ln_lag()).max() else 0.0
  })

  expect behind_the_lead(all) == expected
}
