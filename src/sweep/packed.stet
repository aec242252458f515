// Points that are being kept for later, with an r/B stored once for all that share it in a row.
import ../well_function/grid { Point }

pub type Packed { us: List<F64>, runs: List<Run>, pub readonly original: ProofOnly<List<Point>> }
  claim @us.size == @original.size
  claim every at, point in @original { identical(@us[at], point.u) }
  claim covers(@runs, @original) and start_of(@runs, @runs.size) == @original.size

// A run begins where the one before it ends.
data Run { end: Size, r_over_b: F64 }

spec fn start_of(runs: [Run], k: Int) -> Int {
  if 0 < k <= runs.size { runs[k - 1].end } else { 0 }
}

// Each run lies within the points, and has their r/B.
spec fn covers(runs: [Run], points: [Point]) -> Bool {
  every k, run in runs {
    start_of(runs, k) <= run.end <= points.size
      and every at in start_of(runs, k)..run.end { identical(points[at].r_over_b, run.r_over_b) }
  }
}

pub fn Packed.new(points: [Point]) -> Packed {
  claim identical(result.original, points)

  var runs = List<Run>()
  for last in 0..points.size {
    invariant covers(runs, points) and start_of(runs, runs.size) <= last
    invariant if last == points.size {
      start_of(runs, runs.size) == last
    } else {
      every at in start_of(runs, runs.size)..last {
        identical(points[at].r_over_b, points[last].r_over_b)
      }
    }

    (end, r_over_b) = (last + 1, points[last].r_over_b)
    if end == points.size or points[end].r_over_b.bits() != r_over_b.bits() {
      runs.push(Run { end, r_over_b })
    }
  }

  runs.shrink_to_fit()
  Packed { us: points.map(point => point.u), runs, original: proof_only(points) }
}

pub simd fn Packed.points(self) -> List<Point> {
  // The points come back in order, with every bit as it was.
  claim identical(result, @original)
  claim never panics

  var points = List<Point>()
  points.reserve(@us.size)
  for k, Run { end, r_over_b } in @runs {
    invariant points.size == start_of(@runs, k)
    invariant every at, point in points { identical(point, @original[at]) }

    for u in @us[points.size..end] { points.push(Point { u, r_over_b }) }
  }

  points
}
