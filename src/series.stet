// The convergent series, for u and r/B up to about 2. With v = (r/B)^2 / 4u, it is
//
//     W(u, r/B) = sum over n of (-v)^n / n! E_(n+1)(u).
//
// That's only quick while v is small. Otherwise it's summed with u and v exchanged, which gives
// W(v, r/B), and the mirror identity W(u, r/B) = 2 K0(r/B) - W(v, r/B) does the rest.
import ./elementary { exp, factorial, ln, polynomial, tabulate }
import ./grid { Point }

const euler_gamma = 0.5772156649015329

// The ratio is at most 1, so the first term that's left out is 3e-15 at most.
const terms = 16

// W(v, r/B) is below 1e-29 from here on, and is lost in rounding beside 2 K0(r/B).
const largest_v = 64.0

pub inline fn value(point: Point) -> F64 {
  v = point.v()
  is_mirrored = v > 1.0
  start = if is_mirrored { min(v, largest_v) } else { point.u }
  tail = sum(start, if is_mirrored { point.u } else { v })
  if is_mirrored { 2.0 * bessel_k0(point.r_over_b) - tail } else { tail }
}

// Each E_(n+1) comes from the one before. That multiplies an error by start / n, but the weights
// fall faster, since start times ratio is (r/B)^2 / 4 at most.
inline fn sum(start: F64, ratio: F64) -> F64 {
  decay = exp(-start)
  var integral = exponential_integral(start, decay), weight = 1.0, total = integral
  for n in 1..terms {
    inverse = 1.0 / F64(n)
    integral = integral.mul_add(-start * inverse, decay * inverse)
    weight *= -ratio * inverse
    total = weight.mul_add(integral, total)
  }

  total
}

// E1's power series gives way to its continued fraction here, before it has lost many digits.
const power_series_end = 4.0

// The power series of (E1(x) + ln x + gamma) / x, in powers of -x.
const e1_coefficients: [F64; 30] = tabulate(k => 1.0 / (F64(k + 1) * factorial(k + 1)))

const fraction_size = 20
type Polynomial = [F64; fraction_size]

// The continued fraction exp(x) E1(x) = 1 / (x + 1 - 1 / (x + 3 - 4 / (x + 5 - ...))), multiplied
// out so that it takes one division. Every coefficient is positive, so nothing cancels.
const numerator = convergent(0.0, 1.0, 0.0)
const denominator = convergent(1.0, 1.0, 1.0)

// Runs the fraction's recurrence from the polynomials `zeroth` and `constant + slope x`.
fn convergent(zeroth: F64, constant: F64, slope: F64) -> Polynomial {
  var earlier = [0.0; fraction_size], current = [0.0; fraction_size]
  (earlier[0], current[0], current[1]) = (zeroth, constant, slope)
  for n in 1..fraction_size - 1 {
    next: Polynomial = tabulate(k => {
      times_x = if k > 0 { current[k - 1] } else { 0.0 }
      times_x + F64(2 * n + 1) * current[k] - F64(n * n) * earlier[k]
    })

    (earlier, current) = (current, next)
  }

  current
}

// E1(x), given exp(-x). Above 2 only its absolute error is small, which is all that the mirror
// identity needs.
inline fn exponential_integral(x: F64, decay: F64) -> F64 {
  if x <= power_series_end {
    x.mul_add(polynomial(e1_coefficients, -x), -euler_gamma) - ln(x)
  } else {
    decay * polynomial(numerator, x) / polynomial(denominator, x)
  }
}

// The two power series in K0, in powers of (r/B)^2 / 4.
const i0_coefficients: [F64; 12] = tabulate(k => 1.0 / factorial(k).powi(2))
const k0_coefficients: [F64; 12] = tabulate(k => digamma(k + 1) * i0_coefficients[k])

fn digamma(n: Int) -> F64 {
  var total = -euler_gamma
  for k in 1..n { total += 1.0 / F64(k) }
  total
}

inline fn bessel_k0(x: F64) -> F64 {
  half = x / 2.0
  square = half * half
  polynomial(k0_coefficients, square) - ln(half) * polynomial(i0_coefficients, square)
}
