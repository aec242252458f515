// Lays out a fit.
import ./figures
import ./fit { Estimate, Fit }

pub fn summary(found: Fit) -> Text {
  leakage_factor = found.leakage_factor
  resistance =
    leakage_factor.map(b => figures.from_ln(2.0 * b.ln_value - found.transmissivity.ln_value))
  """
    readings {found.count}
    T {with_error(found.transmissivity)}
    S {with_error(found.storativity)}
    B {leakage_factor.map(b => with_error(b)) else "none"}
    c {resistance else "none"}
    rms {figures.from_ln(found.ln_rms)}

    """
}

fn with_error(estimate: Estimate) -> Text {
  Estimate { ln_value, relative_error } = estimate
  "{figures.from_ln(ln_value)} {figures.from_ln(ln_value + relative_error.ln())}"
}
