// The type curve that a fit lays over the readings: W at each place and time, and its slopes.
//
// All is in logarithms, so that no choice of units can overflow, and so that the Theis curve and
// steady drawdown are just the two ends of the leaky one.
import ../well_function/batching
import ../well_function/elementary { exp }
import ../well_function/grid { Point, axis_end }
import ../well_function/well

// Where and when a reading was taken, after pumping began.
pub data Place { ln_r: F64, ln_t: F64 }

// ln(r^2 / t), which is all that the Theis curve knows of a place.
pub fn Place.ln_lag(self) -> F64 { 2.0 * @ln_r - @ln_t }

// u = a r^2 / t and r/B = b r. So a is S / 4T, and b is 1 / B.
pub data Shape { ln_a: F64, ln_b: F64 }

// For `ln_a` this gives steady drawdown, and for `ln_b` the Theis curve. It can't be both.
pub const ln_zero = -F64.infinity()

pub fn Shape.leaks(self) -> Bool { @ln_b != ln_zero }

// Do they differ by more than these margins? Two shapes at the same limit don't differ in it.
pub fn Shape.is_apart(self, other: Shape, in_ln_a: F64, in_ln_b: F64) -> Bool {
  (@ln_a - other.ln_a).abs() > in_ln_a or (@ln_b - other.ln_b).abs() > in_ln_b
}

// W is `lift` more than it is at this u and r/B. The lift is 0 unless u is below 1e-304.
data Lifted { u: F64, r_over_b: F64, lift: F64 }

// These are the ends of what `exp` takes.
const least_ln = -700.0
const greatest_ln = 700.0

const tiny_ln_r_over_b = -100.0

// While u and r/B are both tiny, multiplying u and (r/B)^2 by k just takes ln k from W. And if u is
// tiny and r/B isn't, the drawdown is steady, and any tiny u will do.
inline fn Shape.locate(self, place: Place) -> Lifted {
  (ln_u, ln_r_over_b) = (@ln_a + place.ln_lag(), @ln_b + place.ln_r)
  lift = max(min(least_ln - ln_u, 2.0 * (tiny_ln_r_over_b - ln_r_over_b)), 0.0)
  lifted_ln = ln_r_over_b + lift / 2.0
  r_over_b = exp(lifted_ln.clamp(least_ln, greatest_ln))
  Lifted {
    u: exp(ln_u.clamp(least_ln, greatest_ln)),
    r_over_b: if lifted_ln > least_ln { r_over_b } else { 0.0 },
    lift,
  }
}

// Elsewhere, the drawdown counts as 0.
inline fn Lifted.counts(self) -> Bool { @u < axis_end and @r_over_b < axis_end }

// One that doesn't count is given a point that's quick to evaluate, and its value is dropped.
inline fn Lifted.point(self) -> Point {
  if @counts() { Point { u: @u, r_over_b: @r_over_b } } else { Point { u: 1.0, r_over_b: 0.0 } }
}

// W at the place, or 0 if u or r/B is 512 or more.
pub fn Shape.value(self, place: Place) -> F64 {
  lifted = @locate(place)
  if lifted.counts() { well.value(lifted.point()) + lifted.lift } else { 0.0 }
}

// The same for many places, and much quicker.
pub type Curve { located: List<Lifted>, pub readonly values: List<F64> }
  where values.size == located.size

pub fn Shape.curve(self, places: [Place]) -> Curve {
  // So the search and `--curve` both have the W that `at` gives.
  claim result.values.size == places.size
  claim every at, place in places { identical(result.values[at], @value(place)) }

  located = @locate_all(places)
  var values = batching.values(located.map(lifted => lifted.point()))
  for at, lifted in located {
    values[at] = if lifted.counts() { values[at] + lifted.lift } else { 0.0 }
  }

  Curve { located, values }
}

simd fn Shape.locate_all(self, places: [Place]) -> List<Lifted> {
  claim result.size == places.size
  claim every at, place in places { identical(result[at], @locate(place)) }

  var located = List.filled(places.size, Lifted { u: 0.0, r_over_b: 0.0, lift: 0.0 })
  for at in 0..places.size { located[at] = @locate(places[at]) }
  located
}

// W may be as small as 1e-281, so divide it by this before squaring it. It's never 0.
pub fn Curve.peak(self) -> F64 { max(@values.max() else 0.0, F64.smallest_normal()) }

// The slope of W by ln a, at each place.
pub simd fn Curve.slopes_by_a(self) -> List<F64> {
  var slopes = List.filled(@located.size, 0.0)
  for at in 0..@located.size {
    Lifted { u, r_over_b, .. } = @located[at]
    exponent = u + r_over_b / 2.0 * (r_over_b / 2.0 / u)
    is_felt = (u < axis_end) & (r_over_b < axis_end) & (exponent < greatest_ln)
    decay = exp(-min(exponent, greatest_ln))
    slopes[at] = if is_felt { -decay } else { 0.0 }
  }

  slopes
}

// The slope of W by ln b, at each place. It's worked out from the one by ln a.
pub fn Curve.slopes_by_b(self, by_a: [F64]) -> List<F64> {
  require by_a.size == @values.size

  nudged = batching.values(@located.map(lifted => nudge(lifted.point())))
  List.filled_by(by_a.size, at => {
    lifted = @located[at]
    if not lifted.counts() { return 0.0 }
    slope_by_b(lifted.point(), @values[at] - lifted.lift, nudged[at], -by_a[at])
  })
}

// The step in ln(r/B) that the slope is measured over. It's downward, so it stays in the domain.
fn step_at(point: Point) -> F64 { 2e-5 / (1.0 + point.r_over_b) }

fn nudge(point: Point) -> Point {
  step = step_at(point)
  Point { ..point, r_over_b: point.r_over_b * (1.0 - step + step * step / 2.0) }
}

// Below this v, a difference of W would be mostly rounding, and the series' first term is better.
const faint_v = 1e-5

// From W at the point and at its nudge, and exp(-u - v). The slope has no closed form, but the flow
// equation gives the curvature, which makes a one-sided difference as good as a central one.
inline fn slope_by_b(point: Point, value: F64, nudged: F64, decay: F64) -> F64 {
  (v, step) = (min(point.v(), F64.max_value()), step_at(point))
  if v < faint_v { return -2.0 * v * (decay - point.u * value) }

  curvature = point.r_over_b * point.r_over_b * value - 4.0 * (v * decay)
  (value - nudged) / step + curvature * step / 2.0
}
