// The mirror identity, W(u, r/B) = 2 K0(r/B) - W(v, r/B), which every branch uses at late times.
// 2 K0(r/B) is the steady drawdown that a well tends to, and is the same for all of its readings.
import ./rows { Row, any_lane }

// The last 2 K0(r/B) that a branch worked out. The branches' last digits differ, so they can't
// share one.
pub type Steady { pub readonly r_over_b: F64, pub readonly value: F64 }

pub fn Steady.new() -> Steady { Steady { r_over_b: -1.0, value: 0.0 } }

// W for one point, from 2 K0(r/B) and the tail, which is W(v, r/B) if the point is mirrored.
pub spec fn scalar_reflect(whole: F64, tail: F64, is_mirrored: Bool, is_settled: Bool) -> F64 {
  if is_settled { whole } else if is_mirrored { whole - tail } else { tail }
}

// Turns W(v, r/B) into W(u, r/B) in the mirrored lanes. `wholes` gives 2 K0(r/B).
pub inline fn Steady.reflect<n>(
  edit self,
  row: Row<n>,
  tails: [F64; n],
  is_mirrored: fn(Int) -> Bool,
  wholes: fn() -> [F64; n],
) -> [F64; n] {
  if not any_lane<n>(lane => is_mirrored(lane) | has_settled(row.r_over_b[lane], row.v[lane])) {
    return tails
  }

  var out = [@value; n]
  if any_lane<n>(lane => row.r_over_b[lane] != @r_over_b) {
    out = wholes()
    (@r_over_b, @value) = (row.r_over_b[n - 1], out[n - 1])
  }

  for lane in 0..n {
    unsettled = if is_mirrored(lane) { out[lane] - tails[lane] } else { tails[lane] }
    out[lane] = if has_settled(row.r_over_b[lane], row.v[lane]) { out[lane] } else { unsettled }
  }

  out
}

// Once v is this far past r/B, W(v, r/B) is below exp(-40) of 2 K0(r/B), and subtracting it changes
// no bit.
const settled_excess = 40.0

// Is W taken to be 2 K0(r/B)? A point is asked this even by itself, so that its value can't depend
// on whether its row is skipped.
pub inline fn has_settled(r_over_b: F64, v: F64) -> Bool { v >= r_over_b + settled_excess }

// Is W exactly `value` at every one of the points?
pub inline fn Steady.is_reached<n>(self, row: Row<n>) -> Bool {
  not any_lane<n>(lane => not has_settled(@r_over_b, row.v[lane]))
    and not any_lane<n>(lane => row.r_over_b[lane] != @r_over_b)
}
