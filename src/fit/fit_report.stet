// Lays out a fit.
import ./fit { Fit }
import ./four_digits
import ./parameters { Estimate, Parameters }
import ./readings { Reading }

pub fn summary(found: Fit) -> Text {
  Parameters { transmissivity, storativity, leakage_factor } = found.parameters
  resistance =
    leakage_factor.map(b => four_digits.from_ln(2.0 * b.ln_value - transmissivity.ln_value))
  """
    readings {found.count}
    T {with_error(transmissivity)}
    S {with_error(storativity)}
    B {leakage_factor.map(b => with_error(b)) else "none"}
    c {resistance else "none"}
    rms {four_digits.from_ln(found.ln_rms)}

    """
}

fn with_error(estimate: Estimate) -> Text {
  Estimate { ln_value, relative_error } = estimate
  "{four_digits.from_ln(ln_value)} {four_digits.from_ln(ln_value + relative_error.ln())}"
}

// A line for each reading: r, t, s, the fitted drawdown, and s minus that.
pub fn curve(found: Fit, all: [Reading], from_depths: Bool) -> Text {
  all.map(reading => curve_line(found, reading, from_depths)).join("")
}

fn curve_line(found: Fit, reading: Reading, from_depths: Bool) -> Text {
  Reading { distance, time, drawdown } = reading
  ln_fitted = found.ln_drawdown(reading)

  // A drawdown that was worked out is a result, and one that was given keeps all of its digits.
  s = if from_depths { four_digits.text(drawdown) } else { "{drawdown}" }
  "{distance} {time} {s} {four_digits.from_ln(ln_fitted)} {difference(drawdown, ln_fitted)}\n"
}

fn difference(drawdown: F64, ln_fitted: F64) -> Text {
  plain = drawdown - ln_fitted.exp()
  if plain.is_finite() { return four_digits.text(plain) }

  // Two drawdowns near the largest double can differ by more than it.
  four_digits.text(drawdown / 1e20 - (ln_fitted - F64(1e20).ln()).exp(), decades: 20)
}
