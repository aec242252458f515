import random

fn from_text(sheet: Str) -> List<F64> {
  drawdowns(readings.parse_entries(sheet)).map(reading => reading.drawdown)
}

test "each well has its own resting depth, which may be anywhere" {
  expect from_text("20 0 4\n150 1 7.5\n20 1 4.25\n150 0 8") == [0.0, -0.5, 0.25, 0.0]
  expect from_text("").is_empty()
}

test "r and t count as numbers, however they're spelled" {
  expect from_text("40 1 0.25\n40 2 0\n4e1 0 -0.5") == [0.75, 0.5, 0.0]
  expect from_text("20 -0 4\n20 1 5\n30 1e-999 1\n30 5e-324 3") == [0.0, 1.0, 0.0, 2.0]
}

test "a well has no resting depth unless a line has exactly its r, and exactly t = 0" {
  other = each("20.000000000000004 0 4", "20 5e-324 4", "")
  expect from_text("30 0 1\n20 1 5\n10 1 5\n20 2 6\n{other}") fails BadLine {
    number: 2,
    reason: :no_resting_depth,
  }
}

test "a resting depth may be repeated, but two that differ are refused" {
  expect from_text("20 0 4\n20 1 5\n20 0 4.0\n30 0 0\n30 0 -0") == [0.0, 1.0, 0.0, 0.0, 0.0]
  expect from_text("20 0 4\n20 1 5\n20 0 4\n20 0 4.001") fails BadLine {
    number: 4,
    reason: :other_resting_depth,
  }
}

test "a drawdown that's too large for a double is refused" {
  sheet = each("20 0 -1e308\n20 1 1e308", "20 0 1e308\n20 1 -1e308")
  expect from_text(sheet) fails BadLine { number: 2, reason: :huge_drawdown }
}

test "a missing resting depth is named before the other faults" {
  fault = each("20 0 4\n20 0 5", "20 0 -1e308\n20 1 1e308")
  expect from_text("{fault}\n30 1 1") fails BadLine { number: 3, reason: :no_resting_depth }
}

// Depths are in eighths, so that no sum is rounded.
type Well = Int where 0 <= it <= 2
data Pumped { well: Well, time: u8, eighths: i16 }

test "drawdowns come back from their depths, at any marks and in any order" (
  pumped: List<Pumped>,
  marks: [i32; 3],
  seed: u64,
) {
  var all = pumped.filter(it => it.time > 0), rng = random.new(seed)
  for well in 0..3 { all.push(Pumped { well, time: 0, eighths: 0 }) }
  rng.shuffle(edit all)

  var entries = List<Entry>(), expected = List<Reading>()
  for at, Pumped { well, time, eighths } in all {
    reading = Reading { distance: F64(well + 1), time: F64(time), drawdown: F64(eighths) / 8.0 }
    level = reading.drawdown + F64(marks[well]) / 8.0
    entries.push(Entry { number: at + 1, distance: reading.distance, time: reading.time, level })
    expected.push(reading)
  }

  expect drawdowns(entries) == expected
}
