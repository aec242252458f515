// Evaluates many observations at once. They're split into batches, so that each batch can run
// through one branch in vector registers.
import masks
import ./grid { Branch, Point }
import ./mirror { Steady }
import ./rows { Row }
import ./well

// The observations from `start` up to, but not including, `end`.
pub data Batch { branch: Branch, start: Size, end: Size }

// The positions of the observations that are met by going through the batches in turn.
spec fn visited(batches: [Batch]) -> [Int] {
  last = batches.last() else return []
  visited(batches[..batches.size - 1]) + range_list(last.start, last.end)
}

pub fn split(points: [Point]) -> List<Batch> {
  // Together the batches cover every observation exactly once, in its original order.
  claim visited(result) == range_list(0, points.size)

  // Each batch has some observations, and they all lie within its branch.
  claim every batch in result {
    batch.start < batch.end <= points.size
      and every at in batch.start..batch.end { points[at].branch() == batch.branch }
  }

  // A batch only ends where the branch changes.
  claim every i in 1..result.size { result[i - 1].branch != result[i].branch }
  claim terminates

  var batches = List<Batch>(), start = 0
  while start < points.size {
    branch = points[start].branch()
    var end = start + 1
    while end < points.size and points[end].branch() == branch {
      end += 1
      if end - start == stride { end = skip_strides(points, end, branch) }
    }

    batches.push(Batch { branch, start, end })
    start = end
  }

  batches
}

const stride = 16

// Goes on from `start` for as long as a whole stride of points lies within the branch.
simd fn skip_strides(points: [Point], start: Size, branch: Branch) -> Size {
  require start <= points.size
  claim start <= result <= points.size
  claim every at in start..result { points[at].branch() == branch }
  claim terminates

  // `Point.branch` finds a point's cells and then jumps, which is slow in vector registers. So its
  // thresholds are restated here as plain comparisons. If they ever differ from the grid's, so that
  // a point of another branch could be skipped, the claim above fails.
  (is_series, is_asymptotic) = (branch == :series, branch == :asymptotic)
  var end = start
  while end + stride <= points.size {
    strays = masks.bitmask_x16(lane => {
      Point { u, r_over_b } = points[end + lane]
      (((u < 2.0) & (r_over_b < 2.0)) != is_series)
        | (((u >= 32.0) | (r_over_b >= 16.0)) != is_asymptotic)
    })

    if strays != 0 { break }
    end += stride
  }

  end
}

// W at each point, in order.
pub fn values(points: [Point]) -> List<F64> {
  // Each observation has, in its own place, exactly the value that it has by itself.
  claim result.size == points.size
  claim every at, point in points { identical(result[at], well.value(point)) }

  var out = List.filled(points.size, 0.0)
  batches = split(points)
  for k, Batch { branch, start, end } in batches {
    invariant every at in visited(batches[..k]) {
      0 <= at < points.size
        and identical(out[at], well.scalar_value(points[at].branch(), points[at]))
    }

    if end - start <= 2 {
      // This is quicker than a whole row.
      for at in start..end { out[at] = well.value_by(branch, points[at]) }
    } else {
      fill(branch, points[start..end], edit out[start..end])
    }
  }

  out
}

// Writes W at each point to `out`, by the points' own branch.
pub simd fn fill(branch: Branch, points: [Point], edit out: [F64]) {
  require out.size == points.size
  proved require every point in points { point.branch() == branch }
  claim every at, point in points { identical(out[at], well.scalar_value(branch, point)) }

  match branch {
    :series => fill_rows<16>(:series, points, edit out)
    :quadrature => fill_rows<8>(:quadrature, points, edit out)
    :asymptotic => fill_rows<16>(:asymptotic, points, edit out)
  }
}

inline fn fill_rows<lanes>(branch: Branch, points: [Point], edit out: [F64]) {
  require out.size == points.size
  claim every at, point in points { identical(out[at], well.scalar_value(branch, point)) }

  var steady = Steady(), at: Size = 0
  while at + lanes <= points.size {
    invariant at <= points.size and well.is_own(branch, steady)
    invariant every done in 0..at {
      identical(out[done], well.scalar_value(branch, points[done]))
    }

    row = Row<lanes>.of(lane => points[at + lane])
    found = if steady.is_reached(row) {
      [steady.value; lanes]
    } else {
      well.values(branch, row, edit steady)
    }

    prove every lane in 0..lanes {
      identical(found[lane], well.scalar_value(branch, points[at + lane]))
    }

    for lane in 0..lanes { out[at + lane] = found[lane] }
    at += lanes
  }

  if at < points.size {
    // A short row's spare lanes repeat its last point.
    row = Row<lanes>.of(lane => points[min(at + lane, points.size - 1)])
    out[at..].copy_from(well.values(branch, row, edit steady)[..points.size - at])
  }
}
