// Spells a fit's results to four significant digits, as in 1.675e3 and -2.000e-3.
import printf

// Spells x times 10^decades.
pub fn text(x: F64, decades: Int = 0) -> Text {
  require x.is_finite()

  if x == 0.0 { return "0" }
  spelled = printf.format_double(x, 'e', 3)
  (digits, written) = spelled.cut('e')
  exponent = written?.to_int() else panic("a finite number has an exponent")
  "{digits}e{exponent + decades}"
}

const ln_10 = F64(10).ln()

// Spells the number that has this logarithm, even if it's outside the range of a double.
pub fn from_ln(ln: F64) -> Text {
  if ln == -F64.infinity() { return "0" }
  decades = (ln / ln_10).floor()
  text((ln - decades * ln_10).exp(), decades.to_int() else panic("a result's logarithm is finite"))
}
