// Gauss-Legendre quadrature, for the band between the series and the asymptotic expansion.
//
// Substituting s = sqrt(y) - (r/B) / (2 sqrt(y)) turns the integrand into a Gaussian times a factor
// that varies slowly, so that one fixed rule serves the whole band:
//
//     W(u, r/B) = 2 exp(-r/B) * integral from sqrt(u) - sqrt(v) of exp(-s^2) / sqrt(s^2 + 2 r/B) ds
//
// If the lower limit is negative, W is the integral over the whole line, 2 K0(r/B), less a tail.
import math { pi }
import ./elementary { exp, tabulate }
import ./mirror { Steady }
import ./rows { Row }

part scalar/quadrature

// The integral is cut off where the Gaussian has fallen to exp(-cutoff) of its first value.
const cutoff = 32.0

// From here on, the tail is below exp(-60) of 2 K0(r/B), and is lost in rounding beside it.
const largest_v = 80.0

// Evaluates n points side by side. No lane affects another's value.
pub inline fn values<n>(row: Row<n>, edit steady: Steady) -> [F64; n] {
  proved require row.is_sound() and is_own(steady)
  claim is_own(steady)
  claim every lane in 0..n {
    identical(result[lane], scalar_value(row.u[lane], row.r_over_b[lane], row.v[lane]))
  }

  steady.reflect(
    row,
    tails(row),
    lane => row.u[lane] < min(row.v[lane], largest_v),
    () => wholes(row.r_over_b),
  )
}

// W, with the greater of u and v in the place of u.
inline fn tails<n>(row: Row<n>) -> [F64; n] {
  claim every lane in 0..n {
    identical(
      result[lane],
      scalar_tail(row.u[lane], row.r_over_b[lane], min(row.v[lane], largest_v)),
    )
  }

  var v = [0.0; n], start = [0.0; n]
  for lane in 0..n {
    v[lane] = min(row.v[lane], largest_v)
    start[lane] = (row.u[lane].sqrt() - v[lane].sqrt()).abs()
  }

  var out = scaled_integrals(start, row.r_over_b)
  for lane in 0..n { out[lane] = 2.0 * exp(-(row.u[lane] + v[lane])) * out[lane] }
  out
}

// 2 K0(r/B).
inline fn wholes<n>(r_over_b: [F64; n]) -> [F64; n] {
  claim every lane in 0..n { identical(result[lane], scalar_whole(r_over_b[lane])) }

  var out = scaled_integrals([0.0; n], r_over_b)
  for lane in 0..n { out[lane] = 4.0 * exp(-r_over_b[lane]) * out[lane] }
  out
}

// The integral from `start` of exp(start^2 - s^2) / sqrt(s^2 + 2 r/B) ds.
inline fn scaled_integrals<n>(start: [F64; n], r_over_b: [F64; n]) -> [F64; n] {
  claim every lane in 0..n {
    identical(result[lane], scalar_integral(start[lane], r_over_b[lane], node_count))
  }

  var width = [0.0; n], total = [0.0; n]
  for lane in 0..n {
    width[lane] = (start[lane] * start[lane] + cutoff).sqrt() - start[lane]
  }

  for k, node in nodes {
    invariant every lane in 0..n {
      identical(total[lane], scalar_integral(start[lane], r_over_b[lane], k))
    }

    for lane in 0..n {
      offset = width[lane] * node.position
      s = start[lane] + offset
      height = exp(-offset * (s + start[lane])) / s.mul_add(s, 2.0 * r_over_b[lane]).sqrt()
      total[lane] = height.mul_add(width[lane] * node.weight, total[lane])
    }
  }

  total
}

// A node of the Gauss-Legendre rule on the interval from 0 to 1.
data Node { position: F64, weight: F64 }

const node_count = 20
const nodes: [Node; node_count] = tabulate(k => find_node(k))

// Finds the kth root of the Legendre polynomial by Newton's method, from Tricomi's estimate.
fn find_node(k: Int) -> Node {
  var x = (pi * (F64(k) + 0.75) / (F64(node_count) + 0.5)).cos()
  for _ in 0..6 {
    (height, slope) = legendre(x)
    x -= height / slope
  }

  (_, slope) = legendre(x)
  Node { position: (1.0 + x) / 2.0, weight: 1.0 / ((1.0 - x * x) * slope * slope) }
}

// The Legendre polynomial of degree `node_count`, and its derivative.
fn legendre(x: F64) -> (F64, F64) {
  var earlier = 1.0, current = x
  for n in 2..=node_count {
    (earlier, current) = (current, (F64(2 * n - 1) * x * current - F64(n - 1) * earlier) / F64(n))
  }

  (current, F64(node_count) * (x * current - earlier) / (x * x - 1.0))
}
