// What the asymptotic expansion does to one point, which each lane of a row is proved to match.
part of asymptotic

// Is the steady value this branch's, if there is one?
pub spec fn is_own(steady: Steady) -> Bool {
  not (steady.r_over_b > 0.0) or identical(steady.value, scalar_whole(steady.r_over_b))
}

pub spec fn scalar_value(u: F64, r_over_b: F64, v: F64) -> F64 {
  opaque

  limited = min(v, r_over_b + largest_excess)
  tail = scalar_tail(u, limited)
  mirror.scalar_reflect(scalar_whole(r_over_b), tail, u < limited, mirror.has_settled(r_over_b, v))
}

pub spec fn scalar_whole(r_over_b: F64) -> F64 {
  opaque

  2.0 * exp(-r_over_b) * scalar_expansion(0.0, (2.0 * r_over_b).sqrt())
}

spec fn scalar_tail(u: F64, v: F64) -> F64 {
  opaque

  exp(-(u + v)) * scalar_expansion((u.sqrt() - v.sqrt()).abs(), u.sqrt() + v.sqrt())
}

spec fn scalar_expansion(root_a: F64, root_b: F64) -> F64 {
  opaque

  scalar_moments(root_a, root_b, terms - 1).total / root_b
}

spec data Moments { earlier: F64, moment: F64, total: F64 }

spec fn Moments.are(self, earlier: F64, moment: F64, total: F64) -> Bool {
  identical(@earlier, earlier) and identical(@moment, moment) and identical(@total, total)
}

// Moments k - 1 and k, and the sum up to term k.
spec fn scalar_moments(root_a: F64, root_b: F64, k: Int) -> Moments {
  inverse_b = 1.0 / (root_b * root_b)
  ratio = root_a * root_a * inverse_b
  if not (1 < k < terms) {
    zeroth = scalar_gaussian_tail(root_a)
    first = zeroth.mul_add(0.5, root_a) * inverse_b - ratio * zeroth
    return Moments { earlier: zeroth, moment: first, total: first.mul_add(binomials[1], zeroth) }
  }

  before = scalar_moments(root_a, root_b, k - 1)
  carried = F64(k - 1) * (ratio * inverse_b) * before.earlier
  moment = before.moment.mul_add(inverse_b.mul_add(F64(k - 1) + 0.5, -ratio), carried)
  Moments { earlier: before.moment, moment, total: moment.mul_add(binomials[k], before.total) }
}

spec fn scalar_gaussian_tail(x: F64) -> F64 {
  opaque

  near = min(x, pi / step)
  poles = exp(near * near) / (1.0 + exp(2.0 * pi / step * near))
  2.0 * pi.sqrt() * (step / pi * x * scalar_midpoints(x, node_count) + poles)
}

// The sum over the first `count` nodes.
spec fn scalar_midpoints(x: F64, count: Int) -> F64 {
  if not (0 < count <= node_count) { return 0.0 }
  scalar_midpoints(x, count - 1) + weights[count - 1] / x.mul_add(x, squared_nodes[count - 1])
}
