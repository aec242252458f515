// Finds the least sums of squares with no starting guess. Each candidate is one of these:
// - The end of a descent from a dip in the scan. For a long log, the scan is of its bins, and the
//   best ends are then refined on all of its samples.
// - A cut, which is a shape that leans on the cut-off at 512, where no descent would find it.
import ./bins
import ./candidates { Candidates }
import ./cut_off
import ./refinement
import ./samples { Sample, Samples }
import ./scan
import ./scan_grid

// The sums that are returned are those of all the samples, even if their bins were scanned.
pub fn search(all: [Sample], most_scanned: bins.Most = 256) -> Candidates {
  require all.size > 0

  (samples, cuts) = (Samples(all), cut_off.best_cuts(all))
  is_long = all.size > most_scanned
  scanned = if is_long { Samples(bins.condense(all, most_scanned)) } else { copy samples }
  (steady, theis) = (scan.steady(scanned), scan.theis(scanned))

  // A narrow dip may lie between the grid's values of b, if its curve is nearly steady or is cut
  // off just beyond a well.
  ln_bs =
    scan_grid.leaky_ln_bs(scanned.places) + [steady[0].shape.ln_b] + cuts.leaky.map(cut => cut.ln_b)
  from_dips = Candidates { steady, theis, leaky: scan.leaky(scanned, ln_bs) }

  descended = if is_long { refinement.refine(samples, from_dips) } else { from_dips }
  descended.merged(cuts.tried_on(samples))
}
