// Tries each shape of the scan's grid, and descends from every dip in the sums.
import parallel
import ./candidates { Ranked, best_first }
import ./descent
import ./samples { Samples, Trial }
import ./scan_grid
import ./type_curve { Shape, ln_zero }

pub fn steady(samples: Samples) -> Ranked {
  descend_from_dips(samples, scan_grid.steady_shapes(samples.places))
}

pub fn theis(samples: Samples) -> Ranked { at_b(samples, ln_zero) }

pub fn leaky(samples: Samples, ln_bs: [F64]) -> Ranked {
  best_first(parallel.map(ln_bs, ln_b => at_b(samples, ln_b)).flatten())
}

fn at_b(samples: Samples, ln_b: F64) -> List<Trial> {
  descend_from_dips(samples, scan_grid.shapes_at_b(samples.places, ln_b))
}

fn descend_from_dips(samples: Samples, shapes: [Shape]) -> List<Trial> {
  sums = shapes.map(shape => samples.evaluate(shape).trial.sum)
  var dips = List<Shape>()
  for at, sum in sums {
    if (at == 0 or sum < sums[at - 1]) and (at == sums.size - 1 or sum <= sums[at + 1]) {
      dips.push(shapes[at])
    }
  }

  descent.descend_from_each(samples, dips)
}
