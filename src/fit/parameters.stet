// Turns the best curve into the aquifer's T, S and B, each with its standard error.
import ./columns
import ./samples { Evaluation, Samples }
import ./type_curve { Shape }

pub data Parameters {
  transmissivity: Estimate,
  storativity: Estimate,
  leakage_factor: Estimate?,  // A Theis curve has none.
}

// The relative error is the standard error of the logarithm. One that's undefined is infinite.
pub data Estimate { ln_value: F64, relative_error: F64 }

// T is given, since it alone depends on the pumping rate and on the unit of drawdown.
pub fn estimate(
  samples: Samples,
  best: Evaluation,
  ln_transmissivity: F64,
  variance: F64,
) -> Parameters {
  shape = best.trial.shape
  (ln_t, ln_s) = (ln_transmissivity, F64(4).ln() + ln_transmissivity + shape.ln_a)

  // The amplitude goes as 1 / T, a as S / T, and b as 1 / B. A column's sign makes no difference.
  (by_s, any_by_b) = samples.slopes(best, moves_b: shape.leaks())
  by_t = List.filled_by(by_s.size, at => best.fitted[at] + by_s[at])
  match any_by_b {
    none => Parameters {
      transmissivity: Estimate(ln_t, variance, by_t, others: [by_s]),
      storativity: Estimate(ln_s, variance, by_s, others: [by_t]),
      leakage_factor: none,
    }
    some(by_b) => Parameters {
      transmissivity: Estimate(ln_t, variance, by_t, others: [by_b, by_s]),
      storativity: Estimate(ln_s, variance, by_s, others: [by_t, by_b]),
      leakage_factor: Estimate(-shape.ln_b, variance, by_b, others: [by_t, by_s]),
    }
  }
}

// Takes the slopes of the fitted drawdowns by this value's logarithm, and by those of the others.
fn Estimate.new(ln_value: F64, variance: F64, slopes: [F64], others: [List<F64>]) -> Estimate {
  Estimate { ln_value, relative_error: (variance / columns.own_square(slopes, others)).sqrt() }
}

// Is every standard error defined, and no more than its value?
pub fn Parameters.are_certain(self) -> Bool {
  @transmissivity.relative_error <= 1.0
    and @storativity.relative_error <= 1.0
    and @leakage_error() <= 1.0
}

// Do two shapes differ by more than the standard errors? The error in a is up to those of S and T
// together.
pub fn Parameters.tell_apart(self, one: Shape, other: Shape) -> Bool {
  in_ln_a = @transmissivity.relative_error + @storativity.relative_error
  one.is_apart(other, in_ln_a, @leakage_error())
}

// A Theis curve's b is exactly 0.
fn Parameters.leakage_error(self) -> F64 { @leakage_factor?.relative_error else 0.0 }
