// Drawdown straight from its formula, Q/(4πT) × W(u, r/B). It shares only W with the code that fits
// it.
import math { pi }
import ../well_function/grid { Point }
import ../well_function/well
import ./readings { Reading }

// A confined aquifer has an infinite B.
pub data Aquifer { t: F64, s: F64, b: F64 }

pub fn Aquifer.drawdown(self, rate: F64, distance: F64, time: F64) -> F64 {
  if time == 0.0 { return 0.0 }
  (u, r_over_b) = (distance * distance * @s / (4.0 * @t * time), distance / @b)
  if u >= 512.0 or r_over_b >= 512.0 { return 0.0 }
  rate / (4.0 * pi * @t) * well.value(Point { u, r_over_b })
}

pub fn Aquifer.sum(self, rate: F64, readings: [Reading]) -> F64 {
  readings.sum(it => (it.drawdown - @drawdown(rate, it.distance, it.time)).powi(2))
}

// Each well is read at each time.
pub fn Aquifer.readings(self, rate: F64, distances: [F64], times: [F64]) -> List<Reading> {
  distances.flat_map(distance => {
    times.map(time => Reading { distance, time, drawdown: @drawdown(rate, distance, time) })
  })
}

// Times that are evenly spaced in their logarithm.
pub fn times(first: F64, last: F64, count: Size) -> List<F64> {
  List.filled_by(count, k => first * (last / first).pow(F64(k) / F64(count - 1)))
}

// Adds up to `size` either way to each drawdown.
pub fn scattered(readings: [Reading], size: F64) -> List<Reading> {
  List.filled_by(readings.size, at => {
    Reading { ..readings[at], drawdown: readings[at].drawdown + size * F64(at * at + 1).sin() }
  })
}
