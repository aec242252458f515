// Tests that a fit is the best of its kind, on drawn pumping tests and on long logs with spikes.
import ./aquifers { Aquifer, scattered, times }
import ./fit { aquifer_of, confined, fit, gives_back, rate, sand }
import ./readings { Reading }

// A pumping test, from a few small numbers. The nearest well is 10 away.
type Level = Int where 0 <= it <= 9
type Wells = Int where 1 <= it <= 3
data Setting { leakage: Level, first_u: Level, duration: Level, wells: Wells }

// r/B is 0, or from 0.001 to 25.
fn Setting.aquifer(self) -> Aquifer {
  Aquifer {
    t: 50.0,
    s: 2e-4,
    b: if @leakage == 0 { F64.infinity() } else { 0.4 * F64(3.5).powi(9 - @leakage) },
  }
}

// u begins at anything from 30 to 0.0001, and time goes on by a factor of 2 to 40,000.
fn Setting.readings(self) -> List<Reading> {
  first = 1e-4 / 30.0 * F64(4).powi(@first_u)
  distances = [10.0, 25.0, 11.0]
  @aquifer()
    .readings(rate, distances[..@wells], times(first, first * 2.0 * F64(3).powi(@duration), 6))
}

// Loggers' readings in up to three wells, of which one has a spike at or near its end.
type Few = Int where 0 <= it <= 2
data SpikedLog { wells: Wells, length: Level, leaks: Bool, spike: Spike }
data Spike { well: Few, before_end: Few, extra_width: Few, height: Level }

fn SpikedLog.distances(self) -> List<F64> { copy [30.0, 33.0, 75.0][..@wells] }

// Each well is read this many times, a minute apart. That makes 600 to 1,500 readings in all.
fn SpikedLog.minutes(self) -> Int { (600 + 100 * @length) / @wells }

fn day_of(minute: Int) -> F64 { F64(minute) / 1440.0 }

// The spike's squares come to between 0.9 and 3.2 times the log's own. That's where a curve through
// the spike and one through the rest are close rivals.
fn SpikedLog.readings(self) -> List<Reading> {
  aquifer = if @leaks { sand } else { confined }
  exact = aquifer.readings(rate, @distances(), List.filled_by(@minutes(), at => day_of(at + 1)))
  var readings = scattered(exact, 0.002)

  (end, width) =
    ((@spike.well % @wells + 1) * @minutes() - @spike.before_end, @spike.extra_width + 1)
  squares = exact.sum(it => it.drawdown.powi(2)) * 0.9 * F64(1.15).powi(@spike.height)
  for edit it in readings[end - width..end] { it.drawdown = (squares / F64(width)).sqrt() }
  readings
}

// Aquifers whose drawdown only arrives as a well's log ends. With a u just under 512, it's cut off
// before one of the last few readings.
fn SpikedLog.latecomers(self, leaks: Bool) -> List<Aquifer> {
  last = @minutes()
  arrivals = [1.0, 10.0, 100.0, 300.0].map(u => (u, last))
    + List.filled_by(6, back => (511.9999, last - back))
  r_over_bs: List<F64> = if leaks { [0.0, 10.0, 100.0, 511.9999] } else { [0.0] }
  @distances().flat_map(r => {
    r_over_bs.flat_map(r_over_b => {
      arrivals.map(((u, minute)) => Aquifer {
        t: 1.0,
        s: 4.0 * u * day_of(minute) / (r * r),
        b: r / r_over_b,
      })
    })
  })
}

fn largest(readings: [Reading]) -> F64 { readings.map(it => it.drawdown.abs()).max() else 0.0 }

// The least sum of any of these aquifers, each with its best T for the same S / T.
fn least_among(readings: [Reading], others: [Aquifer]) -> F64 {
  var least = F64.infinity()
  for other in others {
    made =
      readings.map(it => Reading { ..it, drawdown: other.drawdown(rate, it.distance, it.time) })
    peak = largest(made)  // Their squares may be too small for a double.
    pairs = List.filled_by(made.size, at => (readings[at].drawdown, made[at].drawdown / peak))
    scale = pairs.sum(((s, f)) => s * f) / pairs.sum(((_, f)) => f * f)
    if scale > 0.0 {
      least = min(least, pairs.sum(((s, f)) => (s - scale * f).powi(2)))
    }
  }

  least
}

// The least sum over a plain grid of S / T and B around an aquifer.
fn least_on_grid(readings: [Reading], near: Aquifer) -> F64 {
  factors = [0.01, 0.1, 0.3, 0.6, 0.9, 0.99, 0.9999, 1.0, 1.0001, 1.01, 1.1, 1.7, 3.0, 10.0, 100.0]
  others = factors.flat_map(for_s => {
    factors.map(for_b => Aquifer { ..near, s: near.s * for_s, b: near.b * for_b })
  })

  least_among(readings, others)
}

test "no aquifer gives readings that are taken for another's" (setting: Setting) {
  set_time_limit(120s)
  (aquifer, readings) = (setting.aquifer(), setting.readings())
  found = fit(rate, readings) catch _ { return }
  if found.parameters.leakage_factor is not none or setting.leakage == 0 {
    expect gives_back(found, aquifer, 0.01)
  } else {
    // Its leakage can't be told from none.
    expect aquifer_of(found).sum(rate, readings) <= 4.001e-12 * largest(readings).powi(2)
  }
}

test "no aquifer of its kind fits scattered readings better" (setting: Setting, noise: Level) {
  set_time_limit(120s)
  exact = setting.readings()
  readings = scattered(exact, largest(exact) * 0.2 / F64(2).powi(noise))
  found = fit(rate, readings) catch _ { return }
  reported = aquifer_of(found)
  made = if found.parameters.leakage_factor is none {
    Aquifer { ..setting.aquifer(), b: reported.b }
  } else {
    setting.aquifer()
  }

  least = min(least_on_grid(readings, reported), least_on_grid(readings, made))
  expect reported.sum(rate, readings) <= least * (1.0 + 1e-9)
}

test "no aquifer of its kind fits a long log better, whatever its spike" (log: SpikedLog) {
  set_time_limit(120s)
  readings = log.readings()
  found = fit(rate, readings) catch _ { return }
  least = least_among(readings, log.latecomers(leaks: found.parameters.leakage_factor is not none))
  expect aquifer_of(found).sum(rate, readings) <= least * (1.0 + 1e-9)
}

test "a long log whose spike is outweighed by the rest still gets a fit" {
  set_time_limit(120s)
  spike = Spike { well: 1, before_end: each(0, 2), extra_width: 0, height: 0 }
  log = SpikedLog { wells: each(1, 3), length: 6, leaks: false, spike }
  expect fit(rate, log.readings()).count == 1200
}

// The steepest curve still spreads over ten of these readings, but can be cut off before the two.
test "a log is refused if only the cut-off at 512 singles out its spike" {
  set_time_limit(120s)
  readings = List.filled_by(5000, at => {
    time = F64(at + 1)
    Reading {
      distance: 30.0,
      time,
      drawdown: if at < 4998 { 0.1 * (1.0 + time / 50.0).ln() } else { 24.0 },
    }
  })

  expect fit(1.0, readings) fails :uncertain
}
