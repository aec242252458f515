// What the quadrature does to one point, which each lane of a row is proved to match.
part of quadrature

// Is the steady value this branch's, if there is one?
pub spec fn is_own(steady: Steady) -> Bool {
  not (steady.r_over_b > 0.0) or identical(steady.value, scalar_whole(steady.r_over_b))
}

pub spec fn scalar_value(u: F64, r_over_b: F64, v: F64) -> F64 {
  opaque

  limited = min(v, largest_v)
  tail = scalar_tail(u, r_over_b, limited)
  mirror.scalar_reflect(scalar_whole(r_over_b), tail, u < limited, mirror.has_settled(r_over_b, v))
}

pub spec fn scalar_whole(r_over_b: F64) -> F64 {
  opaque

  4.0 * exp(-r_over_b) * scalar_integral(0.0, r_over_b, node_count)
}

spec fn scalar_tail(u: F64, r_over_b: F64, v: F64) -> F64 {
  opaque

  2.0 * exp(-(u + v)) * scalar_integral((u.sqrt() - v.sqrt()).abs(), r_over_b, node_count)
}

// The sum over the first `count` nodes.
spec fn scalar_integral(start: F64, r_over_b: F64, count: Int) -> F64 {
  if not (0 < count <= node_count) { return 0.0 }

  node = nodes[count - 1]
  width = (start * start + cutoff).sqrt() - start
  offset = width * node.position
  s = start + offset
  height = exp(-offset * (s + start)) / s.mul_add(s, 2.0 * r_over_b).sqrt()
  height.mul_add(width * node.weight, scalar_integral(start, r_over_b, count - 1))
}
