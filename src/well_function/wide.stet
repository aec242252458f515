// Double-double arithmetic: a number is the unrounded sum of two F64s, which gives about 31 digits.
// The reference is computed in it, and so are the powers of ten.

// `high` is the number rounded to an F64, and `low` is what that rounding left out.
pub data Wide { high: F64, low: F64 = 0.0 }

const ln_2 = Wide { high: 0.6931471805599453, low: 2.3190468138462996e-17 }

pub fn Wide.new(x: F64) -> Wide { Wide { high: x } }

// Knuth's two-sum, which is exact for operands in either order.
fn exact_sum(a: F64, b: F64) -> Wide {
  high = a + b
  from_b = high - a
  Wide { high, low: (a - (high - from_b)) + (b - from_b) }
}

pub fn Wide.negated(self) -> Wide { Wide { high: -@high, low: -@low } }

pub fn Wide.plus(self, other: Wide) -> Wide {
  highs = exact_sum(@high, other.high)
  lows = exact_sum(@low, other.low)
  partial = exact_sum(highs.high, highs.low + lows.high)
  exact_sum(partial.high, partial.low + lows.low)
}

pub fn Wide.minus(self, other: Wide) -> Wide { @plus(other.negated()) }

pub fn Wide.times(self, other: Wide) -> Wide {
  high = @high * other.high
  rounding = @high.mul_add(other.high, -high)
  exact_sum(high, rounding + (@high * other.low + @low * other.high))
}

pub fn Wide.over(self, divisor: Wide) -> Wide {
  first = @high / divisor.high
  remainder = @minus(divisor.times(Wide(first)))
  exact_sum(first, remainder.high / divisor.high)
}

// Multiplies by 2^power.
pub fn Wide.scaled(self, power: Int) -> Wide {
  Wide { high: @high.ldexp(power), low: @low.ldexp(power) }
}

// Enough for 32 digits of exp(x), where |x| is at most ln(2) / 2.
const taylor_terms = 23
const inverse_factorials = list_inverse_factorials()

fn list_inverse_factorials() -> List<Wide> {
  var terms: List<Wide> = [Wide(1.0)]
  for n in 1..taylor_terms { terms.push(terms[n - 1].over(Wide(F64(n)))) }
  terms
}

pub fn Wide.exp(self) -> Wide {
  doublings = (@high / ln_2.high).round().to_int() else panic("exp's argument is finite")
  rest = @minus(ln_2.times(Wide(F64(doublings))))
  var sum = Wide(0.0)
  for coefficient in reverse inverse_factorials { sum = sum.times(rest).plus(coefficient) }
  sum.scaled(doublings)
}

pub fn ln(x: F64) -> Wide {
  require x > 0.0

  // Splitting off the exponent keeps exp(-guess) in range, even if x is subnormal.
  (fraction, exponent) = x.frexp()
  guess = Wide(fraction.ln())

  // One step of Newton's method doubles the guess's 16 digits.
  correction = Wide(fraction).times(guess.negated().exp()).minus(Wide(1.0))
  guess.plus(correction).plus(ln_2.times(Wide(F64(exponent))))
}

// How far this number is from `truth`, as a fraction of it.
pub fn Wide.relative_error(self, truth: Wide) -> F64 { (@minus(truth).high / truth.high).abs() }
