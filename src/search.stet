// Finds the least sums of squares with no starting guess. It scans every shape that the readings
// can tell apart, in rows of one b, and descends from each dip in each row.
import parallel
import ./descent
import ./grid { axis_end }
import ./samples { Sample, Samples, Trial }
import ./type_curve { Place, Shape, ln_zero }

// Where the descents ended for each kind of fit, with the least sum first.
pub data Found { steady: Ends, theis: Ends, leaky: Ends }
pub type Ends = List<Trial> where it.size > 0

pub fn search(all: [Sample]) -> Found {
  require all.size > 0

  samples = Samples(all)
  places = samples.places
  steady = descend_from_dips(samples, b_ticks(places, farthest).map(ln_b => steady_shape(ln_b)))
  theis = descend_from_dips(samples, row(places, ln_zero))

  // A curve that's nearly steady has a narrow dip, which may lie between the usual rows.
  rows = b_ticks(places, farthest_row) + [steady[0].shape.ln_b]
  leaky = parallel.map(rows, ln_b => descend_from_dips(samples, row(places, ln_b))).flatten()
  Found { steady, theis, leaky: leaky.sorted_by(trial => trial.sum) }
}

fn steady_shape(ln_b: F64) -> Shape { Shape { ln_a: ln_zero, ln_b } }

fn descend_from_dips(samples: Samples, shapes: [Shape]) -> List<Trial> {
  sums = shapes.map(shape => samples.evaluate(shape).trial.sum)
  var ends = List<Trial>()
  for at, sum in sums {
    if (at == 0 or sum < sums[at - 1]) and (at == sums.size - 1 or sum <= sums[at + 1]) {
      ends.push(descent.descend(samples, shapes[at]))
    }
  }

  ends.sorted_by(trial => trial.sum)
}

// A scan begins just before the last drawdown is cut off to 0.
const ln_last = axis_end.ln() - 1e-9

// As ln a or ln b falls by x, the curve comes within about 1 / x of a constant drawdown. The scans
// of one value follow it all the way, and the leaky rows leave the rest to their descents.
const farthest = 1e15
const farthest_row = 1e4

const usual_step = 0.25

fn b_ticks(places: [Place], length: F64) -> List<F64> {
  top = ln_last - least(places, place => place.ln_r)
  ticks(top, top - length, usual_step, places.map(place => -place.ln_r))
}

// The shapes with this b, from where the drawdown has barely arrived to where it's all steady.
fn row(places: [Place], ln_b: F64) -> List<Shape> {
  // At this ln a, a reading's v is 1, and leakage begins to tell.
  leaks = places.map(place => 2.0 * ln_b + place.ln_t - F64(4).ln())
  arrivals = places.map(place => -place.ln_lag())
  nearest = min((ln_b + least(places, place => place.ln_r)).exp(), axis_end)

  top = ln_last - least(places, place => place.ln_lag())
  all_steady = least(leaks, ln_a => ln_a) - (nearest + 20.0).ln()

  // At a large r/B, the drawdown rises within about 1 / sqrt(r/B) of ln t.
  step = min(usual_step, 0.6 / nearest.sqrt())
  ticks(top, max(all_steady, top - farthest), step, arrivals + leaks)
    .map(ln_a => Shape { ln_a, ln_b })
}

// A mark is where a reading's u, v or r/B is 1, and W only turns within this far of one.
const reach = 7.0

// The numbers from `top` down to `bottom`. They're `step` apart near a mark, and spread out
// geometrically away from them all.
fn ticks(top: F64, bottom: F64, step: F64, marks: [F64]) -> List<F64> {
  var found: List<F64> = [top], at = top
  while at > bottom {
    distance = least(marks, mark => (mark - at).abs())

    // Far enough out, a double can't take so short a step.
    at = max(at - max(max(step, (distance - reach) / 3.0), 1e-12 * at.abs()), bottom)
    found.push(at)
  }

  found
}

fn least<T>(items: [T], measure: fn(T) -> F64) -> F64 {
  var found = F64.infinity()
  for item in items { found = min(found, measure(item)) }
  found
}
