// The asymptotic expansion, for large u or large r/B. With a = (sqrt(u) - sqrt(v))^2 and
// b = (sqrt(u) + sqrt(v))^2, and for u >= v,
//
//     W(u, r/B) = exp(-u - v) * integral from 0 of exp(-w) / sqrt((w + a) (w + b)) dw.
//
// The usual expansion, in 1 / (u - v), fails near the line u = v. Here only the factor with b is
// expanded, and b is at least max(u, 2 r/B), so the expansion holds on that line too. On it, a is 0
// and this is the usual expansion of K0(r/B). For u < v, the mirror identity gives W.
import math { pi }
import ./elementary { exp, tabulate }
import ./mirror { Steady }
import ./rows { Row }

part scalar/asymptotic

// The expansion diverges. Its terms are least about here when b is 32, the least that it's given.
const terms = 30

// Once v is this far past r/B, the tail is lost in rounding beside 2 K0(r/B). Stopping v there also
// keeps u + v below 700, as `exp` needs.
const largest_excess = 64.0

// Evaluates n points side by side. No lane affects another's value.
pub inline fn values<n>(row: Row<n>, edit steady: Steady) -> [F64; n] {
  proved require row.is_sound() and is_own(steady)
  claim is_own(steady)
  claim every lane in 0..n {
    identical(result[lane], scalar_value(row.u[lane], row.r_over_b[lane], row.v[lane]))
  }

  steady.reflect(
    row,
    tails(row),
    lane => row.u[lane] < limit(row.r_over_b[lane], row.v[lane]),
    () => wholes(row.r_over_b),
  )
}

inline fn limit(r_over_b: F64, v: F64) -> F64 { min(v, r_over_b + largest_excess) }

// W, with the greater of u and v in the place of u.
inline fn tails<n>(row: Row<n>) -> [F64; n] {
  claim every lane in 0..n {
    identical(result[lane], scalar_tail(row.u[lane], limit(row.r_over_b[lane], row.v[lane])))
  }

  var v = [0.0; n], root_a = [0.0; n], root_b = [0.0; n]
  for lane in 0..n {
    v[lane] = limit(row.r_over_b[lane], row.v[lane])
    root_a[lane] = (row.u[lane].sqrt() - v[lane].sqrt()).abs()
    root_b[lane] = row.u[lane].sqrt() + v[lane].sqrt()
  }

  var out = expansions(root_a, root_b)
  for lane in 0..n { out[lane] = exp(-(row.u[lane] + v[lane])) * out[lane] }
  out
}

// 2 K0(r/B).
inline fn wholes<n>(r_over_b: [F64; n]) -> [F64; n] {
  claim every lane in 0..n { identical(result[lane], scalar_whole(r_over_b[lane])) }

  var root_b = [0.0; n]
  for lane in 0..n { root_b[lane] = (2.0 * r_over_b[lane]).sqrt() }
  var out = expansions([0.0; n], root_b)
  for lane in 0..n { out[lane] = 2.0 * exp(-r_over_b[lane]) * out[lane] }
  out
}

// The coefficients of the binomial series of 1 / sqrt(1 + x).
const binomials: [F64; terms] = tabulate(n => binomial(n))

fn binomial(n: Int) -> F64 {
  var product = 1.0
  for k in 0..n { product *= -(F64(k) + 0.5) / F64(k + 1) }
  product
}

// The integral above. Its kth term has the moment of exp(-w) (w / b)^k / sqrt(w + a). The moments'
// recurrence multiplies an error by a / b at each step, and that's never more than 1.
inline fn expansions<n>(root_a: [F64; n], root_b: [F64; n]) -> [F64; n] {
  claim every lane in 0..n {
    identical(result[lane], scalar_expansion(root_a[lane], root_b[lane]))
  }

  var earlier = scaled_gaussian_tails(root_a)
  var inverse_b = [0.0; n], ratio = [0.0; n], moment = [0.0; n], total = [0.0; n]
  for lane in 0..n {
    inverse_b[lane] = 1.0 / (root_b[lane] * root_b[lane])
    ratio[lane] = root_a[lane] * root_a[lane] * inverse_b[lane]
    moment[lane] =
      earlier[lane].mul_add(0.5, root_a[lane]) * inverse_b[lane] - ratio[lane] * earlier[lane]
    total[lane] = moment[lane].mul_add(binomials[1], earlier[lane])
  }

  for k in 1..terms - 1 {
    invariant every lane in 0..n {
      scalar_moments(root_a[lane], root_b[lane], k).are(earlier[lane], moment[lane], total[lane])
    }

    for lane in 0..n {
      carried = F64(k) * (ratio[lane] * inverse_b[lane]) * earlier[lane]
      factor = inverse_b[lane].mul_add(F64(k) + 0.5, -ratio[lane])
      earlier[lane] = moment[lane]
      moment[lane] = moment[lane].mul_add(factor, carried)
      total[lane] = moment[lane].mul_add(binomials[k + 1], total[lane])
    }
  }

  for lane in 0..n { total[lane] /= root_b[lane] }
  total
}

const step = 0.5
const node_count = 12
const squared_nodes: [F64; node_count] = tabulate(k => ((F64(k) + 0.5) * step).powi(2))
const weights: [F64; node_count] = tabulate(k => (-squared_nodes[k]).exp())

// sqrt(pi) exp(x^2) erfc(x), for x >= 0, by Matta and Reichel's midpoint rule. The second term
// corrects for the integrand's poles, and is below 1e-16 from pi / step on.
inline fn scaled_gaussian_tails<n>(x: [F64; n]) -> [F64; n] {
  claim every lane in 0..n { identical(result[lane], scalar_gaussian_tail(x[lane])) }

  var total = [0.0; n]
  for k in 0..node_count {
    invariant every lane in 0..n { identical(total[lane], scalar_midpoints(x[lane], k)) }

    for lane in 0..n {
      total[lane] += weights[k] / x[lane].mul_add(x[lane], squared_nodes[k])
    }
  }

  for lane in 0..n {
    near = min(x[lane], pi / step)
    poles = exp(near * near) / (1.0 + exp(2.0 * pi / step * near))
    total[lane] = 2.0 * pi.sqrt() * (step / pi * x[lane] * total[lane] + poles)
  }

  total
}
