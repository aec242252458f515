// Lays out the scan: which shapes to try, so that no dip that the readings can show is stepped
// over.
import ../well_function/grid { axis_end }
import ./type_curve { Place, Shape, ln_zero }

// A scan begins just before the last drawdown is cut off to 0.
const ln_last = axis_end.ln() - 1e-9

// As ln a or ln b falls by x, the curve comes within about 1 / x of a constant drawdown. The scans
// of one value follow it all the way, and the leaky one leaves the rest to its descents.
const farthest = 1e15
const farthest_leaky = 1e4

const usual_step = 0.25

pub fn steady_shapes(places: [Place]) -> List<Shape> {
  b_ticks(places, farthest).map(ln_b => Shape { ln_a: ln_zero, ln_b })
}

// The values of ln b at which to scan for leaky curves.
pub fn leaky_ln_bs(places: [Place]) -> List<F64> { b_ticks(places, farthest_leaky) }

fn b_ticks(places: [Place], length: F64) -> List<F64> {
  top = ln_last - least(places, place => place.ln_r)
  ticks(top, top - length, usual_step, places.map(place => -place.ln_r))
}

// Once the first reading's v is this far past the nearest well's r/B, every drawdown is steady to
// within exp(-20) of the largest. A fit only heeds a millionth of that, so a lower a shows no more.
const all_steady_excess = 20.0

// The shapes with this b, from where the drawdown has barely arrived to where it's all steady.
pub fn shapes_at_b(places: [Place], ln_b: F64) -> List<Shape> {
  // At this ln a, a reading's v is 1, and leakage begins to tell.
  leaks = places.map(place => 2.0 * ln_b + place.ln_t - F64(4).ln())
  arrivals = places.map(place => -place.ln_lag())

  top = ln_last - least(places, place => place.ln_lag())
  all_steady = ln_a_near_steady(places, ln_b, all_steady_excess)

  // At a large r/B, the drawdown rises within about 1 / sqrt(r/B) of ln t.
  step = min(usual_step, 0.6 / nearest_r_over_b(places, ln_b).sqrt())
  ticks(top, max(all_steady, top - farthest), step, arrivals + leaks)
    .map(ln_a => Shape { ln_a, ln_b })
}

// The ln a at which the first reading's v is `excess` more than the nearest well's r/B.
pub fn ln_a_near_steady(places: [Place], ln_b: F64, excess: F64) -> F64 {
  v = nearest_r_over_b(places, ln_b) + excess
  2.0 * ln_b + least(places, place => place.ln_t) - (4.0 * v).ln()
}

// The ln b at which the last reading has this v.
pub fn ln_b_at_last_v(places: [Place], ln_a: F64, v: F64) -> F64 {
  (ln_a + (4.0 * v).ln() + least(places, place => -place.ln_t)) / 2.0
}

fn nearest_r_over_b(places: [Place], ln_b: F64) -> F64 {
  min((ln_b + least(places, place => place.ln_r)).exp(), axis_end)
}

// A mark is where a reading's u, v or r/B is 1, and W only turns within this far of one.
const turning_width = 7.0

// The numbers from `top` down to `bottom`. They're `step` apart near a mark, and spread out
// geometrically away from them all.
fn ticks(top: F64, bottom: F64, step: F64, marks: [F64]) -> List<F64> {
  var found: List<F64> = [top], at = top
  while at > bottom {
    distance = least(marks, mark => (mark - at).abs())

    // Far enough out, a double can't take so short a step.
    at = max(at - max(max(step, (distance - turning_width) / 3.0), 1e-12 * at.abs()), bottom)
    found.push(at)
  }

  found
}

fn least<T>(items: [T], measure: fn(T) -> F64) -> F64 {
  var found = F64.infinity()
  for item in items { found = min(found, measure(item)) }
  found
}
