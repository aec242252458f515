// The type curve that a fit lays over the readings: W at each place and time, and its slopes.
//
// All is in logarithms, so that no choice of units can overflow, and so that the Theis curve and
// steady drawdown are just the two ends of the leaky one.
import ./grid { Point, axis_end }
import ./sweep
import ./well

// Where and when a reading was taken, after pumping began.
pub data Place { ln_r: F64, ln_t: F64 }

// ln(r^2 / t), which is all that the Theis curve knows of a place.
pub fn Place.ln_lag(self) -> F64 { 2.0 * @ln_r - @ln_t }

// u = a r^2 / t and r/B = b r. So a is S / 4T, and b is 1 / B.
pub data Shape { ln_a: F64, ln_b: F64 }

// For `ln_a` this gives steady drawdown, and for `ln_b` the Theis curve. It can't be both.
pub const ln_zero = -F64.infinity()

// Do they differ by more than these margins? Two shapes at the same limit don't differ in it.
pub fn Shape.is_apart(self, other: Shape, in_ln_a: F64, in_ln_b: F64) -> Bool {
  (@ln_a - other.ln_a).abs() > in_ln_a or (@ln_b - other.ln_b).abs() > in_ln_b
}

// W is `lift` more than it is at the point. The lift is 0 unless u is below 1e-304.
data Lifted { point: Point, lift: F64 }

const least_ln_u = -700.0
const tiny_ln_r_over_b = -100.0

// Returns none where the drawdown counts as 0.
//
// While u and r/B are both tiny, multiplying u and (r/B)^2 by k just takes ln k from W. And if u is
// tiny and r/B isn't, the drawdown is steady, and any tiny u will do.
fn Shape.locate(self, place: Place) -> Lifted? {
  (ln_u, ln_r_over_b) = (@ln_a + place.ln_lag(), @ln_b + place.ln_r)
  lift = max(min(least_ln_u - ln_u, 2.0 * (tiny_ln_r_over_b - ln_r_over_b)), 0.0)
  (u, r_over_b) = (max(ln_u, least_ln_u).exp(), (ln_r_over_b + lift / 2.0).exp())
  if u >= axis_end or r_over_b >= axis_end { return none }
  Lifted { point: Point { u, r_over_b }, lift }
}

// W at the place, or 0 if u or r/B is 512 or more.
pub fn Shape.value(self, place: Place) -> F64 {
  if @locate(place) is some(lifted) { well.value(lifted.point) + lifted.lift } else { 0.0 }
}

// This is evaluated for a place that has no point, and its value is dropped.
const stand_in = Point { u: 1.0, r_over_b: 0.0 }

// The same for many places, and much quicker.
pub fn Shape.values(self, places: [Place]) -> List<F64> {
  located = places.map(place => @locate(place))
  found = sweep.values(located.map(lifted => lifted?.point else stand_in))
  List.filled_by(places.size, at => {
    if located[at] is some(lifted) { found[at] + lifted.lift } else { 0.0 }
  })
}

// The slopes of W by ln a and by ln b, at each place.
pub data Slopes { by_a: List<F64>, by_b: List<F64> }

// `values` are this shape's own, at these places.
pub fn Shape.slopes(self, places: [Place], values: [F64]) -> Slopes {
  require values.size == places.size

  located = places.map(place => @locate(place))
  nudged = sweep.values(located.map(lifted => nudge(lifted?.point else stand_in)))
  var by_a = List.filled(places.size, 0.0), by_b = List.filled(places.size, 0.0)
  for at in 0..places.size {
    Lifted { point, lift } = located[at] else continue
    (by_a[at], by_b[at]) = slopes_at(point, values[at] - lift, nudged[at])
  }

  Slopes { by_a, by_b }
}

// The step in ln(r/B) that the slope is measured over. It's downward, so it stays in the domain.
fn step_at(point: Point) -> F64 { 2e-5 / (1.0 + point.r_over_b) }

fn nudge(point: Point) -> Point {
  step = step_at(point)
  Point { ..point, r_over_b: point.r_over_b * (1.0 - step + step * step / 2.0) }
}

// Below this v, a difference of W would be mostly rounding, and the series' first term is better.
const faint_v = 1e-5

// From W at the point and at its nudge. The slope by ln(r/B) has no closed form, but the flow
// equation gives the curvature, which makes a one-sided difference as good as a central one.
fn slopes_at(point: Point, value: F64, nudged: F64) -> (F64, F64) {
  (v, step) = (min(point.v(), F64.max_value()), step_at(point))
  decay = (-point.u - v).exp()
  if v < faint_v { return (-decay, -2.0 * v * (decay - point.u * value)) }

  curvature = point.r_over_b * point.r_over_b * value - 4.0 * (v * decay)
  (-decay, (value - nudged) / step + curvature * step / 2.0)
}
