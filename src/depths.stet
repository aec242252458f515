// Turns depths to water into drawdowns, by subtracting each well's resting depth.
import ./readings { Reading, Row }

// A line that's well formed, but has no drawdown.
pub data NoDrawdown { number: Int, reason: Reason }

pub table Reason | message: LogLine {
  missing        | "its well's resting depth is missing, as no line has this r and t = 0"
  conflicting    | "its well already has a different resting depth"
  too_large      | "its drawdown is too large for a double"
}

pub NoDrawdown is Shown {
  fn text(self) -> LogLine { "line {@number}: {@reason.message}" }
}

pub fn drawdowns(rows: [Row]) -> List<Reading> {
  resting = resting_depths(rows)
  for row in rows {
    if not resting.has(well_of(row)) { fail NoDrawdown { number: row.number, reason: :missing } }
  }

  rows.map(row => row.reading(drawdown(row, resting[well_of(row)])))
}

// A float can't be a key. But r is above 0, so two that are the same number have the same bits.
fn well_of(row: Row) -> u64 { row.distance.bits() }

// Each well's first depth at t = 0.
fn resting_depths(rows: [Row]) -> Map<u64, F64> {
  var resting = Map<u64, F64>()
  for row in rows {
    if row.time == 0.0 and not resting.has(well_of(row)) { resting[well_of(row)] = row.level }
  }

  resting
}

fn drawdown(row: Row, resting_depth: F64) -> F64 {
  // If one of two resting depths were preferred, the order of the lines would change the fit.
  if row.time == 0.0 and row.level != resting_depth {
    fail NoDrawdown { number: row.number, reason: :conflicting }
  }

  difference = row.level - resting_depth
  if not difference.is_finite() { fail NoDrawdown { number: row.number, reason: :too_large } }
  difference
}
