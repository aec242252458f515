// The readings as a fit works on them, and how well one shape of curve fits them.
import math { dot }
import ./type_curve { Curve, Place, Shape }

// A sample may be the mean of several readings, and its weight is the square root of their number.
// Drawdowns are in a unit that keeps them from -1 to 1.
pub data Sample { place: Place, drawdown: F64, weight: F64 = 1.0 }

// How far each sample's ln lag is above the least of those that are at least as near. A curve falls
// with both r and the lag, so only a sample that's 0 behind can have a drawdown to itself.
pub fn behind_the_lead(all: [Sample]) -> List<F64> {
  nearest_first =
    List.filled_by(all.size, at => at).sorted_by(at => (all[at].place.ln_r, all[at].place.ln_lag()))
  var behind = List.filled(all.size, 0.0), lead = F64.infinity()
  for at in nearest_first {
    lead = min(lead, all[at].place.ln_lag())
    behind[at] = all[at].place.ln_lag() - lead
  }

  behind
}

pub type Samples {
  pub readonly places: List<Place>,
  weights: List<F64>,
  drawdowns: List<F64>,  // Times their weights
} where weights.size == places.size, drawdowns.size == places.size

pub fn Samples.new(all: [Sample]) -> Samples {
  Samples {
    places: all.map(sample => sample.place),
    weights: all.map(sample => sample.weight),
    drawdowns: all.map(sample => sample.weight * sample.drawdown),
  }
}

// A shape, the multiple of its W that fits best, and the sum of squared differences that's left.
// The amplitude is Q / 4 pi T, so it's 0 where the best multiple would be negative.
pub data Trial { shape: Shape, amplitude: F64, sum: F64 }

// The columns are weighted.
pub data Evaluation { trial: Trial, curve: Curve, fitted: List<F64>, residuals: List<F64> }

pub fn Samples.evaluate(self, shape: Shape) -> Evaluation {
  curve = shape.curve(@places)
  peak = curve.peak()
  var fitted = @weighted(curve.values, 1.0 / peak)
  overlap = dot(fitted, @drawdowns)
  height = if overlap > 0.0 { overlap / dot(fitted, fitted) } else { 0.0 }
  for edit drawdown in fitted { drawdown *= height }

  residuals = List.filled_by(fitted.size, at => @drawdowns[at] - fitted[at])
  trial = Trial { shape, amplitude: height / peak, sum: dot(residuals, residuals) }
  Evaluation { trial, curve, fitted, residuals }
}

// The slopes of the fitted column at a fixed amplitude: by ln a, and by ln b if that moves.
pub fn Samples.slopes(self, evaluation: Evaluation, moves_b: Bool) -> (List<F64>, List<F64>?) {
  (curve, amplitude) = (evaluation.curve, evaluation.trial.amplitude)
  by_a = curve.slopes_by_a()
  by_b: List<F64>? = if moves_b { @weighted(curve.slopes_by_b(by_a), amplitude) } else { none }
  (@weighted(by_a, amplitude), by_b)
}

fn Samples.weighted(self, column: [F64], factor: F64) -> List<F64> {
  List.filled_by(@weights.size, at => column[at] * factor * @weights[at])
}
