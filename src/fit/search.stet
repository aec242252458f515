// Finds the least sums of squares with no starting guess. It scans every shape that the readings
// can tell apart, one b at a time, and descends from each dip at each b. To those ends it adds
// the best shapes that lean on the cut-off at 512.
import parallel
import ./bins
import ./candidates { Candidates, best_first }
import ./cut_off
import ./descent
import ./refinement
import ./samples { Sample, Samples, Trial }
import ./scan_grid
import ./type_curve { Shape, ln_zero }

// With more than `most_scanned` samples, the scan is of their means in bins. That only suggests
// where to start, and the sums that are returned are always those of all the samples.
pub fn search(all: [Sample], most_scanned: bins.Most = 256) -> Candidates {
  require all.size > 0

  (samples, cut_ln_bs) = (Samples(all), cut_off.ln_bs_beyond_wells(all))
  smooth = if all.size <= most_scanned {
    scan(samples, cut_ln_bs)
  } else {
    refinement.refine(samples, scan(Samples(bins.condense(all, most_scanned)), cut_ln_bs))
  }

  Candidates {
    steady: with_shapes(samples, smooth.steady, [cut_off.steady(all)]),
    theis: with_shapes(samples, smooth.theis, [cut_off.at_b(all, ln_zero)]),
    leaky: with_shapes(samples, smooth.leaky, cut_ln_bs.map(ln_b => cut_off.at_b(all, ln_b))),
  }
}

fn with_shapes(samples: Samples, ends: [Trial], shapes: [Shape]) -> List<Trial> {
  best_first(ends + shapes.map(shape => samples.evaluate(shape).trial))
}

fn scan(samples: Samples, cut_ln_bs: [F64]) -> Candidates {
  places = samples.places
  steady = descend_from_dips(samples, scan_grid.steady_shapes(places))
  theis = descend_from_dips(samples, scan_grid.shapes_at_b(places, ln_zero))

  // A curve that's nearly steady has a narrow dip, which may lie between the usual values of b.
  ln_bs = scan_grid.leaky_ln_bs(places) + [steady[0].shape.ln_b] + cut_ln_bs
  leaky = parallel
    .map(ln_bs, ln_b => descend_from_dips(samples, scan_grid.shapes_at_b(places, ln_b)))
    .flatten()
  Candidates { steady, theis, leaky: best_first(leaky) }
}

fn descend_from_dips(samples: Samples, shapes: [Shape]) -> List<Trial> {
  sums = shapes.map(shape => samples.evaluate(shape).trial.sum)
  var dips = List<Shape>()
  for at, sum in sums {
    if (at == 0 or sum < sums[at - 1]) and (at == sums.size - 1 or sum <= sums[at + 1]) {
      dips.push(shapes[at])
    }
  }

  descent.descend_from_each(samples, dips)
}
