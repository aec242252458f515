// The sweeps that the report times: realistic ones, as pressure loggers record them in pumping
// tests.
import ../well_function/grid { Point }

// Lengths are in meters, and times in days.
data Aquifer {
  transmissivity: F64,
  storativity: F64,
  leakage_factor: F64,   // B
  distances: List<F64>,  // r, for each observation well
}

const aquifers: List<Aquifer> = [
  // Coarse sand under clay and peat
  Aquifer {
    transmissivity: 1700.0,
    storativity: 1.8e-3,
    leakage_factor: 750.0,
    distances: [30.0, 60.0, 120.0, 400.0],
  },
  // Thin sandstone under silt, which leaks much more
  Aquifer {
    transmissivity: 50.0,
    storativity: 1e-4,
    leakage_factor: 100.0,
    distances: [10.0, 50.0, 150.0, 300.0],
  },
]

const readings = 1000
const first_reading = 10.0 / 86400.0
const last_reading = 3.0

// One sweep for each observation well, with its readings evenly spaced in the logarithm of time.
pub fn sweeps() -> List<List<Point>> {
  aquifers.flat_map(aquifer => aquifer.distances.map(distance => aquifer.sweep(distance)))
}

fn Aquifer.sweep(self, distance: F64) -> List<Point> {
  List.filled_by(readings, k => {
    days = first_reading * (last_reading / first_reading).pow(F64(k) / F64(readings - 1))
    Point {
      u: distance * distance * @storativity / (4.0 * @transmissivity * days),
      r_over_b: distance / @leakage_factor,
    }
  })
}
