// Finds the least sums of squares with no starting guess. It scans every shape that the readings
// can tell apart, one b at a time, and descends from each dip at each b. To those ends it adds
// the best shapes that lean on the cut-off at 512.
import parallel
import ./bins
import ./cut_off
import ./descent
import ./samples { Sample, Samples, Trial }
import ./scan_grid
import ./type_curve { Place, Shape, ln_zero }

// Where the search ended for each kind of fit, with the least sum first.
pub data Found { steady: Ends, theis: Ends, leaky: Ends }
pub type Ends = List<Trial> where it.size > 0

// With more than `most_scanned` samples, the scan is of their means in bins. That only suggests
// where to start, and the sums that are returned are always those of all the samples.
pub fn search(all: [Sample], most_scanned: bins.Most = 256) -> Found {
  require all.size > 0

  (samples, cut_ln_bs) = (Samples(all), cut_off.ln_bs_beyond_wells(all))
  smooth = if all.size <= most_scanned {
    scan(samples, cut_ln_bs)
  } else {
    refine(samples, scan(Samples(bins.condense(all, most_scanned)), cut_ln_bs))
  }

  Found {
    steady: with_shapes(samples, smooth.steady, [cut_off.steady(all)]),
    theis: with_shapes(samples, smooth.theis, [cut_off.at_b(all, ln_zero)]),
    leaky: with_shapes(samples, smooth.leaky, cut_ln_bs.map(ln_b => cut_off.at_b(all, ln_b))),
  }
}

fn with_shapes(samples: Samples, ends: [Trial], shapes: [Shape]) -> List<Trial> {
  best_first(ends + shapes.map(shape => samples.evaluate(shape).trial))
}

fn scan(samples: Samples, cut_ln_bs: [F64]) -> Found {
  places = samples.places
  steady = descend_from_dips(samples, scan_grid.steady_shapes(places))
  theis = descend_from_dips(samples, scan_grid.shapes_at_b(places, ln_zero))

  // A curve that's nearly steady has a narrow dip, which may lie between the usual values of b.
  ln_bs = scan_grid.leaky_ln_bs(places) + [steady[0].shape.ln_b] + cut_ln_bs
  leaky = parallel
    .map(ln_bs, ln_b => descend_from_dips(samples, scan_grid.shapes_at_b(places, ln_b)))
    .flatten()
  Found { steady, theis, leaky: best_first(leaky) }
}

fn refine(samples: Samples, rough: Found) -> Found {
  (steady, theis) = parallel.both_complete(
    () => race_from(samples, distinct_starts(rough.steady)),
    () => race_from(samples, distinct_starts(rough.theis)),
  )

  // No descent can leave a limit, where nothing slopes. So one that ended there is started again
  // just inside it, in case the bins hid a faint leakage or the last of the rise.
  limits = rough.steady + rough.theis
  inside = rough.leaky.filter(end => not is_level_with(end, limits))
  starts = distinct_starts(inside) + [
    barely_leaky(theis[0].shape, samples.places),
    barely_unsteady(steady[0].shape, samples.places),
  ]

  leaky = race_from(samples, starts)

  // The bins may also have hidden a Theis curve that the best leaky one has come close to.
  unleaked = race_from(samples, [Shape { ..leaky[0].shape, ln_b: ln_zero }])
  Found { steady, theis: best_first(theis + unleaked), leaky }
}

fn is_level_with(end: Trial, limits: [Trial]) -> Bool {
  limits.any(limit => end.sum.is_near(limit.sum, 1e-9 * limit.sum))
}

const most_starts = 4

// The best of the ends, less those that are at the same place as a better one.
fn distinct_starts(ends: [Trial]) -> List<Shape> {
  var starts = List<Shape>()
  for end in ends {
    if starts.size < most_starts and starts.all(start => start.is_apart(end.shape, 0.01, 0.01)) {
      starts.push(end.shape)
    }
  }

  starts
}

// The last reading's v is 0.01.
fn barely_leaky(theis: Shape, places: [Place]) -> Shape {
  Shape { ..theis, ln_b: scan_grid.ln_b_at_last_v(places, theis.ln_a, 0.01) }
}

// The first reading's v is 2 more than the nearest well's r/B.
fn barely_unsteady(steady: Shape, places: [Place]) -> Shape {
  Shape { ..steady, ln_a: scan_grid.ln_a_near_steady(places, steady.ln_b, excess: 2.0) }
}

fn descend_from_dips(samples: Samples, shapes: [Shape]) -> List<Trial> {
  sums = shapes.map(shape => samples.evaluate(shape).trial.sum)
  var dips = List<Shape>()
  for at, sum in sums {
    if (at == 0 or sum < sums[at - 1]) and (at == sums.size - 1 or sum <= sums[at + 1]) {
      dips.push(shapes[at])
    }
  }

  descend_from(samples, dips)
}

fn descend_from(samples: Samples, starts: [Shape]) -> List<Trial> {
  best_first(parallel.map(starts, start => descent.descend(samples, start)))
}

// Most descents end within their first lap.
const steps_in_lap = 20
const most_laps = 10

// A step over a long log is slow, and a descent may crawl for hundreds of them, in the wrong valley
// or along the cut-off. So only the one that's ahead after a lap goes on, and only while it gains.
fn race_from(samples: Samples, starts: [Shape]) -> List<Trial> {
  var ends =
    best_first(parallel.map(starts, start => descent.descend(samples, start, steps_in_lap)))
  for _ in 1..most_laps {
    next = descent.descend(samples, ends[0].shape, steps_in_lap)
    has_stalled = is_level_with(next, ends[..1])
    if next.sum < ends[0].sum { ends[0] = next }
    if has_stalled { break }
  }

  ends
}

fn best_first(ends: [Trial]) -> List<Trial> { ends.sorted_by(trial => trial.sum) }
