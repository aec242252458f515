// The convergent series, for u and r/B up to about 2. With v = (r/B)^2 / 4u, it is
//
//     W(u, r/B) = sum over n of (-v)^n / n! E_(n+1)(u).
//
// That's only quick while v is small. Otherwise it's summed with u and v exchanged, which gives
// W(v, r/B), and the mirror identity W(u, r/B) = 2 K0(r/B) - W(v, r/B) does the rest.
import ./elementary { exp, factorial, ln, polynomial, tabulate }
import ./mirror { Steady }
import ./rows { Row, any_lane }

part scalar/series

const euler_gamma = 0.5772156649015329

// The ratio is at most 1, so the first term that's left out is 3e-15 at most.
const terms = 16

// W(v, r/B) is below 1e-29 from here on, and is lost in rounding beside 2 K0(r/B).
const largest_v = 64.0

// Evaluates n points side by side. No lane affects another's value.
pub inline fn values<n>(row: Row<n>, edit steady: Steady) -> [F64; n] {
  proved require row.is_sound() and is_own(steady)
  claim is_own(steady)
  claim every lane in 0..n {
    identical(result[lane], scalar_value(row.u[lane], row.r_over_b[lane], row.v[lane]))
  }

  steady.reflect(row, tails(row), lane => row.v[lane] > 1.0, () => wholes(row.r_over_b))
}

// W while v is small, and otherwise W(v, r/B).
inline fn tails<n>(row: Row<n>) -> [F64; n] {
  claim every lane in 0..n {
    identical(result[lane], scalar_tail(row.u[lane], row.v[lane]))
  }

  var start = [0.0; n], ratio = [0.0; n]
  for lane in 0..n {
    v = row.v[lane]
    start[lane] = if v <= 1.0 { row.u[lane] } else { min(v, largest_v) }
    ratio[lane] = if v <= 1.0 { v } else { row.u[lane] }
  }

  sums(start, ratio)
}

// A lane drops a term whose weight is below 2^-58, as it and the later ones would leave every bit
// of the sum as it is. These are the ratios that give each term that weight.
const negligible_ratios: [F64; terms] =
  tabulate(k => factorial(k).ldexp(-58).pow(1.0 / F64(max(k, 1))))

// It's only worth asking at every other term, from this odd one on.
const first_asked = 5

inline fn is_kept(k: Int, ratio: F64) -> Bool {
  require 0 <= k < terms

  k < first_asked or ratio > negligible_ratios[k - 1 + k % 2]
}

// Each E_(k+1) comes from the one before. That multiplies an error by start / k, but the weights
// fall faster, since start times ratio is (r/B)^2 / 4 at most.
inline fn sums<n>(start: [F64; n], ratio: [F64; n]) -> [F64; n] {
  claim every lane in 0..n {
    identical(result[lane], scalar_sum(start[lane], ratio[lane], terms).total)
  }

  var decay = [0.0; n], weight = [1.0; n]
  for lane in 0..n { decay[lane] = exp(-start[lane]) }
  var integral = exponential_integrals(start, decay), total = integral
  for k in 1..terms {
    invariant every lane in 0..n {
      scalar_sum(start[lane], ratio[lane], k).is_at(integral[lane], weight[lane], total[lane])
    }

    if k >= first_asked and k % 2 == 1 and not any_lane<n>(lane => is_kept(k, ratio[lane])) {
      prove every lane in 0..n {
        identical(total[lane], scalar_sum(start[lane], ratio[lane], terms).total)
      } by {
        later_terms_are_dropped(start[lane], ratio[lane], k, terms)
      }

      break
    }

    inverse = 1.0 / F64(k)
    for lane in 0..n {
      integral[lane] = integral[lane].mul_add(-start[lane] * inverse, decay[lane] * inverse)
      weight[lane] *= -ratio[lane] * inverse
      added = weight[lane].mul_add(integral[lane], total[lane])
      total[lane] = if is_kept(k, ratio[lane]) { added } else { total[lane] }
    }
  }

  total
}

// E1's power series gives way to its continued fraction here, before it has lost many digits.
const power_series_end = 4.0

// The power series of (E1(x) + ln x + gamma) / x, in powers of -x.
const e1_coefficients: [F64; 30] = tabulate(k => 1.0 / (F64(k + 1) * factorial(k + 1)))

const fraction_size = 20
type Polynomial = [F64; fraction_size]

// The continued fraction exp(x) E1(x) = 1 / (x + 1 - 1 / (x + 3 - 4 / (x + 5 - ...))), multiplied
// out so that it takes one division. Every coefficient is positive, so nothing cancels.
const numerator = convergent(0.0, 1.0, 0.0)
const denominator = convergent(1.0, 1.0, 1.0)

// Runs the fraction's recurrence from the polynomials `zeroth` and `constant + slope x`.
fn convergent(zeroth: F64, constant: F64, slope: F64) -> Polynomial {
  var earlier = [0.0; fraction_size], current = [0.0; fraction_size]
  (earlier[0], current[0], current[1]) = (zeroth, constant, slope)
  for n in 1..fraction_size - 1 {
    next: Polynomial = tabulate(k => {
      times_x = if k > 0 { current[k - 1] } else { 0.0 }
      times_x + F64(2 * n + 1) * current[k] - F64(n * n) * earlier[k]
    })

    (earlier, current) = (current, next)
  }

  current
}

// E1(x), given exp(-x). Above 2 only its absolute error is small, which is all that the mirror
// identity needs.
inline fn exponential_integrals<n>(x: [F64; n], decay: [F64; n]) -> [F64; n] {
  claim every lane in 0..n { identical(result[lane], scalar_e1(x[lane], decay[lane])) }

  var out = [0.0; n]
  if any_lane<n>(lane => not (x[lane] > power_series_end)) {
    for lane in 0..n {
      out[lane] = x[lane].mul_add(polynomial(e1_coefficients, -x[lane]), -euler_gamma) - ln(x[lane])
    }
  }

  if any_lane<n>(lane => x[lane] > power_series_end) {
    for lane in 0..n {
      fraction = decay[lane] * polynomial(numerator, x[lane]) / polynomial(denominator, x[lane])
      out[lane] = if x[lane] > power_series_end { fraction } else { out[lane] }
    }
  }

  out
}

// The two power series in K0, in powers of (r/B)^2 / 4.
const i0_coefficients: [F64; 12] = tabulate(k => 1.0 / factorial(k).powi(2))
const k0_coefficients: [F64; 12] = tabulate(k => digamma(k + 1) * i0_coefficients[k])

fn digamma(n: Int) -> F64 {
  var total = -euler_gamma
  for k in 1..n { total += 1.0 / F64(k) }
  total
}

// 2 K0(r/B).
inline fn wholes<n>(r_over_b: [F64; n]) -> [F64; n] {
  claim every lane in 0..n { identical(result[lane], scalar_whole(r_over_b[lane])) }

  var out = [0.0; n]
  for lane in 0..n {
    half = r_over_b[lane] / 2.0
    square = half * half
    out[lane] =
      2.0 * (polynomial(k0_coefficients, square) - ln(half) * polynomial(i0_coefficients, square))
  }

  out
}
