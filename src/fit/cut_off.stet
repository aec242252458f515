// Finds the best shapes that lean on the cut-off: the drawdown counts as 0 once u or r/B is 512.
//
// Where samples are too close together for the steepest curve to tell apart, the cut-off still can.
// The sum jumps as it passes each of them, so no descent finds the best place for it.
import ../well_function/grid { axis_end }
import ./candidates { Candidates, best_first }
import ./samples { Sample, Samples }
import ./type_curve { Shape, ln_zero }

// The best cut for each kind of curve. There's a leaky one for each of several wells.
pub data Cuts { steady: Shape, theis: Shape, leaky: List<Shape> }

pub fn best_cuts(all: [Sample]) -> Cuts {
  Cuts {
    steady: steady(all),
    theis: at_b(all, ln_zero),
    leaky: ln_bs_beyond_wells(all).map(ln_b => at_b(all, ln_b)),
  }
}

pub fn Cuts.tried_on(self, samples: Samples) -> Candidates {
  Candidates {
    steady: [samples.evaluate(@steady).trial],
    theis: [samples.evaluate(@theis).trial],
    leaky: best_first(@leaky.map(shape => samples.evaluate(shape).trial)),
  }
}

// Further than this from the first sample, the steepest curve has all but died away by itself.
const steepest_span = 0.02

// Logarithms that are closer than this may differ only by rounding.
const least_gap = 1e-11

// Steady drawdown, cut off just beyond one of the nearest wells.
fn steady(all: [Sample]) -> Shape {
  best_cut(all, sample => sample.place.ln_r, ln_b => Shape { ln_a: ln_zero, ln_b })
}

// A shape with this b, cut off just beyond one of the least lags among the wells that it reaches.
fn at_b(all: [Sample], ln_b: F64) -> Shape {
  reached = all.filter(sample => ln_b + sample.place.ln_r < axis_end.ln())
  best_cut(reached, sample => sample.place.ln_lag(), ln_a => Shape { ln_a, ln_b })
}

// This is a budget for time. Each well costs a pass over all the samples and one more b to scan,
// and every reading could be a well of its own. The higher a well ends, the more its cut can take
// off the sum, so the lowest are the ones to leave out.
const most_wells = 16

// The values of ln b that cut off all beyond a well whose log ends in the lead, so that a leaky
// curve can give that end a drawdown to itself. The wells that end highest come first.
fn ln_bs_beyond_wells(all: [Sample]) -> List<F64> {
  behind = samples.behind_the_lead(all)
  var ends = List<Sample>(), found = List<F64>()
  for at, sample in all {
    if behind[at] <= steepest_span { ends.push(sample) }
  }

  for end in ends.sorted_by(sample => -sample.drawdown) {
    if found.size < most_wells { found.push_unique(just_beyond(end.place.ln_r)) }
  }

  found
}

// The ln a or ln b whose cut-off is just beyond this ln lag or ln r.
fn just_beyond(position: F64) -> F64 { axis_end.ln() - position - least_gap / 2.0 }

// Over so short a span, the curve hardly changes but for where it's cut off. So one curve's
// running sums tell what each cut would take off the sum of squares.
fn best_cut(all: [Sample], position: fn(Sample) -> F64, shape_at: fn(F64) -> Shape) -> Shape {
  first = all.map(sample => position(sample)).min() else 0.0
  near = all
    .filter(sample => position(sample) <= first + steepest_span)
    .sorted_by(sample => position(sample))
  curve = shape_at(just_beyond(first + steepest_span)).curve(near.map(sample => sample.place))
  peak = curve.peak()

  var overlap = 0.0, squares = 0.0, best_gain = 0.0, best = first
  for at, sample in near {
    value = sample.weight * curve.values[at] / peak
    overlap += value * sample.weight * sample.drawdown
    squares += value * value
    is_gap = near.get(at + 1).map(next => position(next) - position(sample) > least_gap) else true
    if is_gap and overlap > 0.0 and overlap * overlap / squares > best_gain {
      (best_gain, best) = (overlap * overlap / squares, position(sample))
    }
  }

  shape_at(just_beyond(best))
}
