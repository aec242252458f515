// The combined evaluator of the Hantush leaky well function.
import ./asymptotic
import ./grid { Branch, Point }
import ./mirror { Steady }
import ./quadrature
import ./rows { Row }
import ./series

// The stated bound on the relative error, everywhere in the supported domain.
pub const tolerance = 1e-12

// W(u, r/B).
pub fn value(point: Point) -> F64 {
  claim identical(result, scalar_value(point.branch(), point))

  value_by(point.branch(), point)
}

// W(u, r/B) by one branch, which is only accurate in its own cells and just across their seams.
pub fn value_by(branch: Branch, point: Point) -> F64 {
  claim identical(result, scalar_value(branch, point))

  var steady = Steady()
  values(branch, Row<1>.of(_ => point), edit steady)[0]
}

// The same for a row of points. Whatever `steady` holds has to have come from the same branch.
pub inline fn values<n>(branch: Branch, row: Row<n>, edit steady: Steady) -> [F64; n] {
  proved require row.is_sound() and is_own(branch, steady)
  claim is_own(branch, steady)
  claim every lane in 0..n {
    identical(result[lane], lane_value(branch, row.u[lane], row.r_over_b[lane], row.v[lane]))
  }

  match branch {
    :series => series.values(row, edit steady)
    :quadrature => quadrature.values(row, edit steady)
    :asymptotic => asymptotic.values(row, edit steady)
  }
}

// What a branch makes of a point, with no other point in sight.
pub spec fn scalar_value(branch: Branch, point: Point) -> F64 {
  lane_value(branch, point.u, point.r_over_b, point.v())
}

pub spec fn lane_value(branch: Branch, u: F64, r_over_b: F64, v: F64) -> F64 {
  match branch {
    :series => series.scalar_value(u, r_over_b, v)
    :quadrature => quadrature.scalar_value(u, r_over_b, v)
    :asymptotic => asymptotic.scalar_value(u, r_over_b, v)
  }
}

pub spec fn is_own(branch: Branch, steady: Steady) -> Bool {
  match branch {
    :series => series.is_own(steady)
    :quadrature => quadrature.is_own(steady)
    :asymptotic => asymptotic.is_own(steady)
  }
}
