// Finds the least sums of squares with no starting guess. It scans every shape that the readings
// can tell apart, one b at a time, and descends from each dip at each b. To those ends it adds
// the best shapes that lean on the cut-off at 512.
import parallel
import ../well_function/grid { axis_end }
import ./bins
import ./cut_off
import ./descent
import ./samples { Sample, Samples, Trial }
import ./type_curve { Place, Shape, ln_zero }

// Where the search ended for each kind of fit, with the least sum first.
pub data Found { steady: Ends, theis: Ends, leaky: Ends }
pub type Ends = List<Trial> where it.size > 0

// With more than `most_scanned` samples, the scan is of their means in bins. That only suggests
// where to start, and the sums that are returned are always those of all the samples.
pub fn search(all: [Sample], most_scanned: bins.Most = 256) -> Found {
  require all.size > 0

  (samples, cut_ln_bs) = (Samples(all), cut_off.ln_bs_beyond_wells(all))
  smooth = if all.size <= most_scanned {
    scan(samples, cut_ln_bs)
  } else {
    refine(samples, scan(Samples(bins.condense(all, most_scanned)), cut_ln_bs))
  }

  Found {
    steady: with_shapes(samples, smooth.steady, [cut_off.steady(all)]),
    theis: with_shapes(samples, smooth.theis, [cut_off.at_b(all, ln_zero)]),
    leaky: with_shapes(samples, smooth.leaky, cut_ln_bs.map(ln_b => cut_off.at_b(all, ln_b))),
  }
}

fn with_shapes(samples: Samples, ends: [Trial], shapes: [Shape]) -> List<Trial> {
  best_first(ends + shapes.map(shape => samples.evaluate(shape).trial))
}

fn scan(samples: Samples, cut_ln_bs: [F64]) -> Found {
  places = samples.places
  steady = descend_from_dips(samples, b_ticks(places, farthest).map(ln_b => steady_shape(ln_b)))
  theis = descend_from_dips(samples, shapes_at_b(places, ln_zero))

  // A curve that's nearly steady has a narrow dip, which may lie between the usual values of b.
  ln_bs = b_ticks(places, farthest_leaky) + [steady[0].shape.ln_b] + cut_ln_bs
  leaky =
    parallel.map(ln_bs, ln_b => descend_from_dips(samples, shapes_at_b(places, ln_b))).flatten()
  Found { steady, theis, leaky: best_first(leaky) }
}

fn refine(samples: Samples, rough: Found) -> Found {
  (steady, theis) = parallel.both_complete(
    () => race_from(samples, distinct_starts(rough.steady)),
    () => race_from(samples, distinct_starts(rough.theis)),
  )

  // No descent can leave a limit, where nothing slopes. So one that ended there is started again
  // just inside it, in case the bins hid a faint leakage or the last of the rise.
  limits = rough.steady + rough.theis
  inside = rough.leaky.filter(end => not is_level_with(end, limits))
  starts = distinct_starts(inside) + [
    barely_leaky(theis[0].shape, samples.places),
    barely_unsteady(steady[0].shape, samples.places),
  ]

  leaky = race_from(samples, starts)

  // The bins may also have hidden a Theis curve that the best leaky one has come close to.
  unleaked = race_from(samples, [Shape { ..leaky[0].shape, ln_b: ln_zero }])
  Found { steady, theis: best_first(theis + unleaked), leaky }
}

fn is_level_with(end: Trial, limits: [Trial]) -> Bool {
  limits.any(limit => end.sum.is_near(limit.sum, 1e-9 * limit.sum))
}

const most_starts = 4

// The best of the ends, less those that are at the same place as a better one.
fn distinct_starts(ends: [Trial]) -> List<Shape> {
  var starts = List<Shape>()
  for end in ends {
    if starts.size < most_starts and starts.all(start => start.is_apart(end.shape, 0.01, 0.01)) {
      starts.push(end.shape)
    }
  }

  starts
}

// The last reading's v is 0.01.
fn barely_leaky(theis: Shape, places: [Place]) -> Shape {
  Shape { ..theis, ln_b: (theis.ln_a + F64(0.04).ln() + least(places, place => -place.ln_t)) / 2.0 }
}

// The first reading's v is 2 more than the nearest well's r/B.
fn barely_unsteady(steady: Shape, places: [Place]) -> Shape {
  Shape {
    ..steady,
    ln_a: ln_a_at_first_v(places, steady.ln_b, nearest_r_over_b(places, steady.ln_b) + 2.0),
  }
}

fn ln_a_at_first_v(places: [Place], ln_b: F64, v: F64) -> F64 {
  2.0 * ln_b + least(places, place => place.ln_t) - (4.0 * v).ln()
}

fn nearest_r_over_b(places: [Place], ln_b: F64) -> F64 {
  min((ln_b + least(places, place => place.ln_r)).exp(), axis_end)
}

fn steady_shape(ln_b: F64) -> Shape { Shape { ln_a: ln_zero, ln_b } }

fn descend_from_dips(samples: Samples, shapes: [Shape]) -> List<Trial> {
  sums = shapes.map(shape => samples.evaluate(shape).trial.sum)
  var dips = List<Shape>()
  for at, sum in sums {
    if (at == 0 or sum < sums[at - 1]) and (at == sums.size - 1 or sum <= sums[at + 1]) {
      dips.push(shapes[at])
    }
  }

  descend_from(samples, dips)
}

fn descend_from(samples: Samples, starts: [Shape]) -> List<Trial> {
  best_first(parallel.map(starts, start => descent.descend(samples, start)))
}

// Most descents end within their first lap.
const steps_in_lap = 20
const most_laps = 10

// A step over a long log is slow, and a descent may crawl for hundreds of them, in the wrong valley
// or along the cut-off. So only the one that's ahead after a lap goes on, and only while it gains.
fn race_from(samples: Samples, starts: [Shape]) -> List<Trial> {
  var ends =
    best_first(parallel.map(starts, start => descent.descend(samples, start, steps_in_lap)))
  for _ in 1..most_laps {
    next = descent.descend(samples, ends[0].shape, steps_in_lap)
    has_stalled = is_level_with(next, ends[..1])
    if next.sum < ends[0].sum { ends[0] = next }
    if has_stalled { break }
  }

  ends
}

fn best_first(ends: [Trial]) -> List<Trial> { ends.sorted_by(trial => trial.sum) }

// A scan begins just before the last drawdown is cut off to 0.
const ln_last = axis_end.ln() - 1e-9

// As ln a or ln b falls by x, the curve comes within about 1 / x of a constant drawdown. The scans
// of one value follow it all the way, and the leaky one leaves the rest to its descents.
const farthest = 1e15
const farthest_leaky = 1e4

const usual_step = 0.25

fn b_ticks(places: [Place], length: F64) -> List<F64> {
  top = ln_last - least(places, place => place.ln_r)
  ticks(top, top - length, usual_step, places.map(place => -place.ln_r))
}

// The shapes with this b, from where the drawdown has barely arrived to where it's all steady.
fn shapes_at_b(places: [Place], ln_b: F64) -> List<Shape> {
  // At this ln a, a reading's v is 1, and leakage begins to tell.
  leaks = places.map(place => 2.0 * ln_b + place.ln_t - F64(4).ln())
  arrivals = places.map(place => -place.ln_lag())
  nearest = nearest_r_over_b(places, ln_b)

  top = ln_last - least(places, place => place.ln_lag())
  all_steady = ln_a_at_first_v(places, ln_b, nearest + 20.0)

  // At a large r/B, the drawdown rises within about 1 / sqrt(r/B) of ln t.
  step = min(usual_step, 0.6 / nearest.sqrt())
  ticks(top, max(all_steady, top - farthest), step, arrivals + leaks)
    .map(ln_a => Shape { ln_a, ln_b })
}

// A mark is where a reading's u, v or r/B is 1, and W only turns within this far of one.
const turning_width = 7.0

// The numbers from `top` down to `bottom`. They're `step` apart near a mark, and spread out
// geometrically away from them all.
fn ticks(top: F64, bottom: F64, step: F64, marks: [F64]) -> List<F64> {
  var found: List<F64> = [top], at = top
  while at > bottom {
    distance = least(marks, mark => (mark - at).abs())

    // Far enough out, a double can't take so short a step.
    at = max(at - max(max(step, (distance - turning_width) / 3.0), 1e-12 * at.abs()), bottom)
    found.push(at)
  }

  found
}

fn least<T>(items: [T], measure: fn(T) -> F64) -> F64 {
  var found = F64.infinity()
  for item in items { found = min(found, measure(item)) }
  found
}
