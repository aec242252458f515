pub fn sample_at(ln_r: F64, ln_t: F64, drawdown: F64) -> Sample {
  Sample { place: Place { ln_r, ln_t }, drawdown }
}

// Two wells, each read at `count` times. `apart` has the steps between wells, and between times.
pub fn two_wells(count: Size, apart: Place) -> List<Place> {
  List.filled_by(2 * count, k => {
    Place { ln_r: apart.ln_r * F64(k / count), ln_t: apart.ln_t * F64(k % count) }
  })
}

// Samples that lie exactly on the shape's curve, with drawdowns of `amplitude` times W.
pub fn made_from(shape: Shape, places: [Place], amplitude: F64) -> List<Sample> {
  values = shape.curve(places).values
  List.filled_by(places.size, at => Sample { place: places[at], drawdown: amplitude * values[at] })
}

test "a sample is as far behind as its lag exceeds that of any that's no farther" (
  numbers: List<(i8, i8)>,
) {
  all = numbers.map(((r, t)) => sample_at(F64(r % 4), F64(t), 0.0))

  expected = all.map(it => {
    no_farther = all.filter(other => other.place.ln_r <= it.place.ln_r)
    no_farther.map(other => it.place.ln_lag() - other.place.ln_lag()).max() else 0.0
  })

  expect behind_the_lead(all) == expected
}
