// Evaluates many observations at once. They're split into batches, so that each batch can run
// through one branch in vector registers.
import ./asymptotic
import ./grid { Branch, Point }
import ./quadrature
import ./series
import ./well

// The observations from `start` up to, but not including, `end`.
pub data Batch { branch: Branch, start: Size, end: Size }

// The positions of the observations that are met by going through the batches in turn.
spec fn visited(batches: [Batch]) -> [Int] {
  last = batches.last() else return []
  visited(batches[..batches.size - 1]) + range_list(last.start, last.end)
}

pub fn split(points: [Point]) -> List<Batch> {
  // Together the batches cover every observation exactly once, in its original order.
  claim visited(result) == range_list(0, points.size)

  // Each batch has some observations, and they all lie within its branch.
  claim every batch in result {
    batch.start < batch.end <= points.size
      and every at in batch.start..batch.end { points[at].branch() == batch.branch }
  }

  // A batch only ends where the branch changes.
  claim every i in 1..result.size { result[i - 1].branch != result[i].branch }
  claim terminates

  var batches = List<Batch>(), start = 0
  while start < points.size {
    branch = points[start].branch()
    var end = start + 1
    while end < points.size and points[end].branch() == branch { end += 1 }
    batches.push(Batch { branch, start, end })
    start = end
  }

  batches
}

// W at each point, in order. Each value is exactly what `well.value` gives.
pub fn values(points: [Point]) -> List<F64> {
  claim result.size == points.size

  var out = List.filled(points.size, 0.0)
  for Batch { branch, start, end } in split(points) {
    if end - start == 1 {
      out[start] = well.value_by(branch, points[start])  // This is quicker than a whole row.
    } else {
      fill(branch, points[start..end], edit out[start..end])
    }
  }

  out
}

// Writes W at each point to `out`, by a branch that has to be the points' own.
pub simd fn fill(branch: Branch, points: [Point], edit out: [F64]) {
  require out.size == points.size

  match branch {
    :series => for at, point in points { out[at] = series.value(point) }
    :quadrature => fill_rows(points, edit out, row => quadrature.values(row))
    :asymptotic => fill_rows(points, edit out, row => asymptotic.values(row))
  }
}

const lanes = 8

inline fn fill_rows(
  points: [Point],
  edit out: [F64],
  evaluate: fn([Point; lanes]) -> [F64; lanes],
) {
  require out.size == points.size

  for at in 0..points.size by lanes {
    count = min(lanes, points.size - at)
    var row = [points[at]; lanes]  // A short row's spare lanes repeat its first point.
    row[..count].copy_from(points[at..at + count])
    out[at..at + count].copy_from(evaluate(row)[..count])
  }
}
