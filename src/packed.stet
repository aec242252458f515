// Points that are being kept for later, with an r/B stored once for all that share it in a row.
import ./grid { Point }

pub type Packed { us: List<F64>, runs: List<Run> }

// A run begins where the one before it ends.
data Run { end: Size, r_over_b: F64 }

pub fn Packed.new(points: [Point]) -> Packed {
  var runs = List<Run>()
  for end in 1..=points.size {
    r_over_b = points[end - 1].r_over_b
    if end == points.size or points[end].r_over_b.bits() != r_over_b.bits() {
      runs.push(Run { end, r_over_b })
    }
  }

  runs.shrink_to_fit()
  Packed { us: points.map(point => point.u), runs }
}

pub simd fn Packed.points(self) -> List<Point> {
  var points = List<Point>()
  points.reserve(@us.size)
  for Run { end, r_over_b } in @runs {
    for u in @us[points.size..end] { points.push(Point { u, r_over_b }) }
  }

  points
}
