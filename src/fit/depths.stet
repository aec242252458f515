// Turns depths to water into drawdowns, by subtracting each well's resting depth.
import ./readings { Reading, Row }

// A line that's well formed, but has no drawdown.
pub data NoDrawdown { number: Int, reason: Reason }

pub table Reason | message: LogLine {
  missing        | "its well's resting depth is missing, as no line has this r and t = 0"
  conflicting    | "its well already has a different resting depth"
  too_large      | "its drawdown is too large for a double"
}

pub NoDrawdown is Shown {
  fn text(self) -> LogLine { "line {@number}: {@reason.message}" }
}

// Is `rest` a resting depth of the well that `row` belongs to?
spec fn is_rest_of(rest: Row, row: Row) -> Bool {
  rest.time == 0.0 and rest.distance == row.distance
}

spec fn has_rest(rows: [Row], row: Row) -> Bool {
  any rest in rows { is_rest_of(rest, row) }
}

pub fn drawdowns(rows: [Row]) -> List<Reading> {
  // No reading is lost or moved.
  claim if succeeds {
    result.size == rows.size and every k in 0..rows.size {
      result[k].distance == rows[k].distance and result[k].time == rows[k].time
    }
  }

  // A drawdown is measured from its own well's resting depth, whichever line gives that.
  claim if succeeds {
    every k in 0..rows.size {
      has_rest(rows, rows[k]) and every rest in rows {
        if is_rest_of(rest, rows[k]) { result[k].drawdown == rows[k].level - rest.level }
      }
    }
  }

  // The first line of a well with no resting depth is named, whatever else is wrong.
  claim every k in 0..rows.size {
    if not has_rest(rows, rows[k]) and (every j in 0..k { has_rest(rows, rows[j]) }) {
      fails NoDrawdown { number, reason: :missing } and number == rows[k].number
    }
  }

  // A sheet is only refused for a fault that it has.
  claim if fails {
    any row in rows {
      not has_rest(rows, row) or any rest in rows {
        is_rest_of(rest, row)
          and (not (row.level - rest.level).is_finite()
            or (row.time == 0.0 and row.level != rest.level))
      }
    }
  }

  resting = resting_depths(rows)
  prove every row in rows { resting.has(well_of(row)) == has_rest(rows, row) } by {
    wells_are_distances()
  }

  proof wells_are_distances()
  for row in rows {
    if not resting.has(well_of(row)) { fail NoDrawdown { number: row.number, reason: :missing } }
  }

  rows.map(row => row.reading(drawdown(row, resting[well_of(row)])))
}

// A float can't be a key. But r is above 0, so two that are the same number have the same bits.
fn well_of(row: Row) -> u64 { row.distance.bits() }

proof fn wells_are_distances() {
  claim every a: Row, b: Row { (well_of(a) == well_of(b)) == (a.distance == b.distance) }
}

spec fn holds_rests(resting: Map<u64, F64>, rows: [Row]) -> Bool {
  (every row in rows {
    if row.time == 0.0 { resting.has(well_of(row)) }
  })
    and every well: u64 {
      if resting.has(well) {
        any row in rows {
          row.time == 0.0 and well_of(row) == well and identical(row.level, resting[well])
        }
      }
    }
}

// Each well's first depth at t = 0.
fn resting_depths(rows: [Row]) -> Map<u64, F64> {
  claim holds_rests(result, rows)

  var resting = Map<u64, F64>()
  for at, row in rows {
    invariant holds_rests(resting, rows[..at])

    if row.time == 0.0 and not resting.has(well_of(row)) { resting[well_of(row)] = row.level }
  }

  resting
}

fn drawdown(row: Row, resting_depth: F64) -> F64 {
  // If one of two resting depths were preferred, the order of the lines would change the fit.
  if row.time == 0.0 and row.level != resting_depth {
    fail NoDrawdown { number: row.number, reason: :conflicting }
  }

  difference = row.level - resting_depth
  if not difference.is_finite() { fail NoDrawdown { number: row.number, reason: :too_large } }
  difference
}
