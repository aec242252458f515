// What the series does to one point, which each lane of a row is proved to match.
part of series

// Is the steady value this branch's, if there is one?
pub spec fn is_own(steady: Steady) -> Bool {
  not (steady.r_over_b > 0.0) or identical(steady.value, scalar_whole(steady.r_over_b))
}

pub spec fn scalar_value(u: F64, r_over_b: F64, v: F64) -> F64 {
  opaque

  tail = scalar_tail(u, v)
  mirror.scalar_reflect(scalar_whole(r_over_b), tail, v > 1.0, mirror.has_settled(r_over_b, v))
}

pub spec fn scalar_whole(r_over_b: F64) -> F64 {
  opaque

  half = r_over_b / 2.0
  square = half * half
  2.0 * (polynomial(k0_coefficients, square) - ln(half) * polynomial(i0_coefficients, square))
}

spec fn scalar_tail(u: F64, v: F64) -> F64 {
  opaque

  if v <= 1.0 {
    scalar_sum(u, v, terms).total
  } else {
    scalar_sum(min(v, largest_v), u, terms).total
  }
}

spec data Sum { integral: F64, weight: F64, total: F64 }

spec fn Sum.is_at(self, integral: F64, weight: F64, total: F64) -> Bool {
  identical(@integral, integral) and identical(@weight, weight) and identical(@total, total)
}

// The sum of the first `count` terms, and the two factors of the last.
spec fn scalar_sum(start: F64, ratio: F64, count: Int) -> Sum {
  decay = exp(-start)
  if not (1 < count <= terms) {
    return Sum { integral: scalar_e1(start, decay), weight: 1.0, total: scalar_e1(start, decay) }
  }

  (before, inverse) = (scalar_sum(start, ratio, count - 1), 1.0 / F64(count - 1))
  integral = before.integral.mul_add(-start * inverse, decay * inverse)
  weight = before.weight * (-ratio * inverse)
  Sum {
    integral,
    weight,
    total: if is_kept(count - 1, ratio) {
      weight.mul_add(integral, before.total)
    } else {
      before.total
    },
  }
}

proof fn later_terms_are_dropped(start: F64, ratio: F64, k: Int, count: Int) {
  require 1 <= k < terms, k <= count <= terms, not is_kept(k, ratio)
  claim identical(scalar_sum(start, ratio, count).total, scalar_sum(start, ratio, k).total)

  if count > k { later_terms_are_dropped(start, ratio, k, count - 1) }
}

spec fn scalar_e1(x: F64, decay: F64) -> F64 {
  opaque

  if x > power_series_end {
    return decay * polynomial(numerator, x) / polynomial(denominator, x)
  }

  x.mul_add(polynomial(e1_coefficients, -x), -euler_gamma) - ln(x)
}
