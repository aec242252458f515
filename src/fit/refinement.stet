// Turns the candidates from a long log's bins into candidates from all of its samples.
import parallel
import ./candidates { Candidates, best_first }
import ./descent
import ./samples { Samples, Trial }
import ./scan_grid
import ./type_curve { Place, Shape, ln_zero }

// The rough candidates only say where to start. The sums that are returned are those of `samples`.
pub fn refine(samples: Samples, rough: Candidates) -> Candidates {
  (steady, theis) = parallel.both_complete(
    () => race_from(samples, distinct_starts(rough.steady)),
    () => race_from(samples, distinct_starts(rough.theis)),
  )

  // No descent can leave a limit, where nothing slopes. So one that ended there is started again
  // just inside it, in case the bins hid a faint leakage or the last of the rise.
  limits = rough.steady + rough.theis
  inside = rough.leaky.filter(end => not is_level_with(end, limits))
  starts = distinct_starts(inside) + [
    barely_leaky(theis[0].shape, samples.places),
    barely_unsteady(steady[0].shape, samples.places),
  ]

  leaky = race_from(samples, starts)

  // The bins may also have hidden a Theis curve that the best leaky one has come close to.
  unleaked = race_from(samples, [Shape { ..leaky[0].shape, ln_b: ln_zero }])
  Candidates { steady, theis: best_first(theis + unleaked), leaky }
}

// Sums that differ by less than this fraction count as the same. It's far above their rounding. Yet
// even for 100,000 readings it's only 1e-4 of the variance, which is as much as a fit may have left
// to gain.
const level_fraction = 1e-9

fn is_level_with(end: Trial, limits: [Trial]) -> Bool {
  limits.any(limit => end.sum.is_near(limit.sum, level_fraction * limit.sum))
}

const most_starts = 4

// The best of the ends, less those that are at the same place as a better one.
fn distinct_starts(ends: [Trial]) -> List<Shape> {
  var starts = List<Shape>()
  for end in ends {
    if starts.size < most_starts and starts.all(start => start.is_apart(end.shape, 0.01, 0.01)) {
      starts.push(end.shape)
    }
  }

  starts
}

// The last reading's v is 0.01.
fn barely_leaky(theis: Shape, places: [Place]) -> Shape {
  Shape { ..theis, ln_b: scan_grid.ln_b_at_last_v(places, theis.ln_a, 0.01) }
}

// The first reading's v is 2 more than the nearest well's r/B.
fn barely_unsteady(steady: Shape, places: [Place]) -> Shape {
  Shape { ..steady, ln_a: scan_grid.ln_a_near_steady(places, steady.ln_b, excess: 2.0) }
}

// Most descents end within their first lap.
const steps_in_lap = 20
const most_laps = 10

// A step over a long log is slow, and a descent may crawl for hundreds of them, in the wrong valley
// or along the cut-off. So only the one that's ahead after a lap goes on, and only while it gains.
fn race_from(samples: Samples, starts: [Shape]) -> List<Trial> {
  var ends = descent.descend_from_each(samples, starts, steps_in_lap)
  for _ in 1..most_laps {
    next = descent.descend(samples, ends[0].shape, steps_in_lap)
    has_stalled = is_level_with(next, ends[..1])
    if next.sum < ends[0].sum { ends[0] = next }
    if has_stalled { break }
  }

  ends
}
