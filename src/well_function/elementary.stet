// Elementary functions with no lookup and no jump, so that a loop which calls them is vectorized.

// The sum of coefficients[k] x^k. The even and odd terms are summed side by side, which halves the
// chain of operations that wait for each other.
pub inline fn polynomial<n>(coefficients: [F64; n], x: F64) -> F64 {
  require n >= 2, n % 2 == 0

  square = x * x
  var even = coefficients[n - 2], odd = coefficients[n - 1]
  for k in reverse 0..n / 2 - 1 {
    even = even.mul_add(square, coefficients[2 * k])
    odd = odd.mul_add(square, coefficients[2 * k + 1])
  }

  odd.mul_add(x, even)
}

// Fills a table of coefficients.
pub fn tabulate<T: Plain, n>(entry: fn(Int) -> T) -> [T; n] {
  var entries = [entry(0); n]
  for k in 1..n { entries[k] = entry(k) }
  entries
}

pub fn factorial(n: Int) -> F64 {
  var product = 1.0
  for k in 2..=n { product *= F64(k) }
  product
}

const ln_2 = 0.6931471805599453
const ln_2_remainder = 2.3190468138462996e-17
const fraction_bits = 52
const exponent_bias = 1023

// Adding this rounds a small number to an integer, which then stands in the sum's low bits.
pub const two_to_52 = 4503599627370496.0

const exp_coefficients: [F64; 14] = tabulate(k => 1.0 / factorial(k))

// For x from -700 to 700.
pub inline fn exp(x: F64) -> F64 {
  biased = x.mul_add(1.0 / ln_2, two_to_52 + F64(exponent_bias))
  doublings = biased - (two_to_52 + F64(exponent_bias))
  rest = doublings.mul_add(-ln_2_remainder, doublings.mul_add(-ln_2, x))
  polynomial(exp_coefficients, rest) * F64.from_bits(biased.bits() <<% fraction_bits)
}

// The series of ln((1 + z) / (1 - z)) / z, in powers of z^2.
const ln_coefficients: [F64; 10] = tabulate(k => 2.0 / F64(2 * k + 1))
const root_half = F64(0.5).sqrt()

// For x above 0 and below 1e290, even if it's subnormal.
pub inline fn ln(x: F64) -> F64 {
  // The number is made normal, and split into a power of 2 and a fraction from sqrt(1/2) to
  // sqrt(2).
  bits = (x * two_to_52).bits()
  biased = (bits +% (F64(1).bits() - root_half.bits())) >> fraction_bits
  fraction = F64.from_bits(bits -% ((biased -% exponent_bias) <<% fraction_bits))
  doublings =
    F64.from_bits(two_to_52.bits() | biased) - (two_to_52 + F64(exponent_bias + fraction_bits))
  z = (fraction - 1.0) / (fraction + 1.0)
  doublings.mul_add(ln_2, z * polynomial(ln_coefficients, z * z))
}
