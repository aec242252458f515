// Points that are evaluated side by side, one in each lane of a vector.
import ./grid { Point }

pub data Row<n> { u: [F64; n], r_over_b: [F64; n], v: [F64; n] }

// As in any row of points, u is positive, and v is 0 where there's no leakage.
pub spec fn Row.is_sound<n>(self) -> Bool {
  every lane in 0..n {
    @u[lane] > 0.0 and (@r_over_b[lane] > 0.0 or @v[lane] == 0.0) and @r_over_b[lane] >= 0.0
  }
}

pub inline fn Row.of<n>(point_at: fn(Int) -> Point) -> Row<n> {
  var u = [0.0; n], r_over_b = [0.0; n], v = [0.0; n]
  for lane in 0..n {
    point = point_at(lane)
    (u[lane], r_over_b[lane], v[lane]) = (point.u, point.r_over_b, point.v())
  }

  Row { u, r_over_b, v }
}

// Tests every lane, and takes one branch for them all.
pub inline fn any_lane<n>(is_so: fn(Int) -> Bool) -> Bool {
  require n <= 16
  claim result == any lane in 0..n { is_so(lane) }

  var found: u16 = 0
  for lane in 0..n {
    invariant (found != 0) == any earlier in 0..lane { is_so(earlier) }

    found |= if is_so(lane) { u16(1) << lane } else { 0 }
  }

  found != 0
}
