// Turns depths to water into drawdowns, by subtracting each well's resting depth.
import ../bad_line { BadLine }
import ./readings { Reading, Entry }

// Is `rest` a resting depth of the well that `entry` belongs to?
spec fn is_rest_of(rest: Entry, entry: Entry) -> Bool {
  rest.time == 0.0 and rest.distance == entry.distance
}

spec fn has_rest(entries: [Entry], entry: Entry) -> Bool {
  any rest in entries { is_rest_of(rest, entry) }
}

pub fn drawdowns(entries: [Entry]) -> List<Reading> {
  // No reading is lost or moved.
  claim if succeeds {
    result.size == entries.size and every k in 0..entries.size {
      result[k].distance == entries[k].distance and result[k].time == entries[k].time
    }
  }

  // A drawdown is measured from its own well's resting depth, whichever line gives that.
  claim if succeeds {
    every k in 0..entries.size {
      has_rest(entries, entries[k]) and every rest in entries {
        if is_rest_of(rest, entries[k]) { result[k].drawdown == entries[k].level - rest.level }
      }
    }
  }

  // The first line of a well with no resting depth is named, whatever else is wrong.
  claim every k in 0..entries.size {
    if not has_rest(entries, entries[k]) and (every j in 0..k { has_rest(entries, entries[j]) }) {
      fails BadLine { number, reason: :no_resting_depth } and number == entries[k].number
    }
  }

  // A sheet is only refused for a fault that it has.
  claim if fails {
    any entry in entries {
      not has_rest(entries, entry) or any rest in entries {
        is_rest_of(rest, entry)
          and (not (entry.level - rest.level).is_finite()
            or (entry.time == 0.0 and entry.level != rest.level))
      }
    }
  }

  resting = resting_depths(entries)
  prove every entry in entries { resting.has(well_of(entry)) == has_rest(entries, entry) } by {
    wells_are_distances()
  }

  proof wells_are_distances()
  for entry in entries {
    if not resting.has(well_of(entry)) {
      fail BadLine { number: entry.number, reason: :no_resting_depth }
    }
  }

  entries.map(entry => entry.reading(drawdown(entry, resting[well_of(entry)])))
}

// A float can't be a key. But r is above 0, so two that are the same number have the same bits.
fn well_of(entry: Entry) -> u64 { entry.distance.bits() }

proof fn wells_are_distances() {
  claim every a: Entry, b: Entry { (well_of(a) == well_of(b)) == (a.distance == b.distance) }
}

spec fn holds_rests(resting: Map<u64, F64>, entries: [Entry]) -> Bool {
  (every entry in entries {
    if entry.time == 0.0 { resting.has(well_of(entry)) }
  })
    and every well: u64 {
      if resting.has(well) {
        any entry in entries {
          entry.time == 0.0 and well_of(entry) == well and identical(entry.level, resting[well])
        }
      }
    }
}

// Each well's first depth at t = 0.
fn resting_depths(entries: [Entry]) -> Map<u64, F64> {
  claim holds_rests(result, entries)

  var resting = Map<u64, F64>()
  for at, entry in entries {
    invariant holds_rests(resting, entries[..at])

    if entry.time == 0.0 and not resting.has(well_of(entry)) {
      resting[well_of(entry)] = entry.level
    }
  }

  resting
}

fn drawdown(entry: Entry, resting_depth: F64) -> F64 {
  // If one of two resting depths were preferred, the order of the lines would change the fit.
  if entry.time == 0.0 and entry.level != resting_depth {
    fail BadLine { number: entry.number, reason: :other_resting_depth }
  }

  difference = entry.level - resting_depth
  if not difference.is_finite() {
    fail BadLine { number: entry.number, reason: :huge_drawdown }
  }

  difference
}
