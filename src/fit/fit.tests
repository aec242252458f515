import random
import ./aquifers { Aquifer, scattered, times }

const rate = 760.0
const sand = Aquifer { t: 1700.0, s: 1.8e-3, b: 750.0 }
const confined = Aquifer { ..sand, b: F64.infinity() }

fn two_wells(aquifer: Aquifer) -> List<Reading> {
  aquifer.readings(rate, [30.0, 120.0], times(0.002, 2.0, 8))
}

fn Fit.aquifer(self) -> Aquifer {
  b = @leakage_factor?.ln_value else F64.infinity()
  Aquifer { t: @transmissivity.ln_value.exp(), s: @storativity.ln_value.exp(), b: b.exp() }
}

// Is the value within this many of its standard errors?
fn Estimate.holds(self, value: F64, errors: F64) -> Bool {
  (@ln_value - value.ln()).abs() <= errors * @relative_error
}

fn Fit.gives_back(self, aquifer: Aquifer, errors: F64) -> Bool {
  @transmissivity.holds(aquifer.t, errors)
    and @storativity.holds(aquifer.s, errors)
    and (@leakage_factor.map(it => it.holds(aquifer.b, errors)) else (aquifer.b == F64.infinity()))
}

test "exact readings give back their aquifer, with B only if it leaks" {
  aquifer = each(sand, confined, Aquifer { ..sand, b: 2.0 }, Aquifer { ..sand, b: 1e5 })
  found = fit(rate, aquifer.readings(rate, [30.0, 32.0], times(1e-5, 2.0, 16)))
  expect found.count == 32 and found.gives_back(aquifer, 1e-3)
}

test "readings that can't determine an aquifer are refused, with the reason" {
  expect fit(rate, two_wells(sand)[..3]) fails :too_few
  expect fit(rate, sand.readings(rate, [30.0, 60.0], [0.0, 0.0])) fails :no_drawdown
  expect fit(rate, two_wells(sand)
    .map(it => Reading { ..it, drawdown: -it.drawdown })) fails :no_drawdown
  expect fit(rate, two_wells(sand).map(it => Reading { ..it, drawdown: 0.3 })) fails :steady
  expect fit(rate, sand.readings(rate, [30.0, 60.0], [50.0, 90.0])) fails :steady
  expect fit(rate, sand.readings(rate, [30.0], [0.1, 0.1, 0.1, 0.1])) fails :steady
  expect fit(
    rate,
    scattered(confined.readings(rate, [30.0], times(1.0, 3.0, 8)), 0.008),
  ) fails :uncertain
}

test "a drawdown only shows if it's above 0, after pumping began" {
  three = sand.readings(rate, [30.0], [0.002, 0.02, 0.2])
  (time, drawdown) = each((0.0, 0.001), (1e-7, 0.0), (1e-7, -0.0), (1e-7, -0.001))
  other = Reading { distance: 30.0, time, drawdown }
  expect fit(rate, three[..each(1..=3)] + [other, other, other]) fails :too_few_drawdowns
  expect fit(
    rate,
    three + [other, Reading { ..three[0], drawdown: three[0].drawdown + 1e-4 }],
  ).count == 5
}

test "a simpler fit is as good up to four leaky variances, and no further" {
  // The leaky variance is (3 + 1) / (7 - 3).
  test = Scaled { count: 7, unit: 1.0, pumped: [], unpumped_sum: 1.0 }
  expect choose(test, 7.0, 3.0, 3.0) fails :steady
  expect choose(test, 7.001, 7.0, 3.0) == :theis
  expect choose(test, 7.001, 7.001, 3.0) == :leaky

  exact = Scaled { ..test, unpumped_sum: 0.0 }
  expect choose(exact, 1.0, 3.99e-12, 0.0) == :theis
  expect choose(exact, 1.0, 4.01e-12, 0.0) == :leaky
}

test "every reading counts once in the rms, even if it's repeated or at t = 0" {
  plain = two_wells(sand)
  readings = scattered(plain + plain[..3] + sand.readings(rate, [30.0], [0.0, 0.0]), 0.004)
  found = fit(rate, readings)
  expect found.count == 21
  expect found.ln_rms.is_near((found.aquifer().sum(rate, readings) / 21.0).sqrt().ln(), 1e-10)
}

test "the order of the readings changes no bit of the fit" {
  plain = two_wells(sand)
  readings = scattered(plain[4..12] + plain[4..8], 0.002)
  var shuffled = copy readings, rng = random.new(u64(each(0..8)))
  rng.shuffle(edit shuffled)
  expect fit(rate, shuffled) == fit(rate, readings)
}

test "the fit is the same in any consistent units" {
  readings = scattered(two_wells(each(sand, confined)), 0.002)
  (meter, day) = each((3.28084, 86400.0), (1e100, 1e-5), (1e-170, 1e-290), (1e160, 1e300))
  converted = readings.map(it => {
    Reading { distance: it.distance * meter, time: it.time * day, drawdown: it.drawdown * meter }
  })

  (usual, found) = (fit(rate, readings), fit(rate * meter / day * meter * meter, converted))
  expect found.transmissivity.is_like(usual.transmissivity, 2.0 * meter.ln() - day.ln())
  expect found.storativity.is_like(usual.storativity, 0.0)
  expect found.ln_rms.is_near(usual.ln_rms + meter.ln(), 1e-9)
  match (found.leakage_factor, usual.leakage_factor) {
    (some(b), some(usual_b)) => expect b.is_like(usual_b, meter.ln())
    else => expect found.leakage_factor == usual.leakage_factor
  }
}

fn Estimate.is_like(self, other: Estimate, ln_unit: F64) -> Bool {
  @ln_value.is_near(other.ln_value + ln_unit, 1e-7)
    and @relative_error.is_near(other.relative_error, 1e-7)
}

test "the fitted drawdown at each reading is the formula's, for the aquifer that's reported" {
  early = sand.readings(rate, [120.0], [0.0, 1e-7, 1e-5])
  readings = scattered(two_wells(each(sand, confined)) + early, 0.002)
  found = fit(rate, readings)
  for reading in readings {
    expected = found.aquifer().drawdown(rate, reading.distance, reading.time)
    expect found.ln_drawdown(reading).exp().is_near(expected, 1e-11 * expected)
  }
}

test "readings that two aquifers fit exactly are refused" {
  aquifer = Aquifer { t: 1.0, s: 0.522, b: 4.3 }
  readings = [(2.86, 3.963), (2.964, 1.483), (1.436, 0.2135)].flat_map(
    ((r, t)) => aquifer.readings(1.0, [r], [t, t])
  )
  expect fit(1.0, readings) fails :no_best
}

test "a fit that would be better past the cut-off at 512 is refused" {
  // This is how a Theis curve would rise, if its u fell from 512.2.
  readings = times(1.0, 1.004, 12).map(time => {
    Reading { distance: 1.0, time, drawdown: time * (510.0 - 512.2 / time).exp() }
  })

  expect fit(1.0, readings) fails :no_best
}

test "a long test, which is scanned in bins, gives back its aquifer in any order" {
  set_time_limit(120s)
  aquifer = each(sand, confined)
  logged = aquifer.readings(rate, [30.0], List.filled_by(300, k => F64(k) / 100.0))
  readings = scattered(logged + aquifer.readings(rate, [31.0, 200.0], [0.01]), 0.001)
  found = fit(rate, readings)
  expect found.gives_back(aquifer, 3.0) and found == fit(rate, readings.reversed())
  expect found.ln_rms.is_near((found.aquifer().sum(rate, readings) / 302.0).sqrt().ln(), 1e-10)
}

// A pumping test, from a few small numbers. The nearest well is 10 away.
type Level = Int where 0 <= it <= 9
type Wells = Int where 1 <= it <= 3
data Setting { leakage: Level, first_u: Level, duration: Level, wells: Wells }

// r/B is 0, or from 0.001 to 25.
fn Setting.aquifer(self) -> Aquifer {
  Aquifer {
    t: 50.0,
    s: 2e-4,
    b: if @leakage == 0 { F64.infinity() } else { 0.4 * F64(3.5).powi(9 - @leakage) },
  }
}

// u begins at anything from 30 to 0.0001, and time goes on by a factor of 2 to 40,000.
fn Setting.readings(self) -> List<Reading> {
  first = 1e-4 / 30.0 * F64(4).powi(@first_u)
  distances = [10.0, 25.0, 11.0]
  @aquifer()
    .readings(rate, distances[..@wells], times(first, first * 2.0 * F64(3).powi(@duration), 6))
}

test "no aquifer gives readings that are taken for another's" (setting: Setting) {
  set_time_limit(120s)
  (aquifer, readings) = (setting.aquifer(), setting.readings())
  found = fit(rate, readings) catch _ { return }
  if found.leakage_factor is not none or setting.leakage == 0 {
    expect found.gives_back(aquifer, 0.01)
  } else {
    // Its leakage can't be told from none.
    expect found.aquifer().sum(rate, readings) <= 4.001e-12 * largest(readings).powi(2)
  }
}

fn largest(readings: [Reading]) -> F64 { readings.map(it => it.drawdown.abs()).max() else 0.0 }

// The least sum of any of these aquifers, each with its best T for the same S / T.
fn least_among(readings: [Reading], others: [Aquifer]) -> F64 {
  var least = F64.infinity()
  for other in others {
    made =
      readings.map(it => Reading { ..it, drawdown: other.drawdown(rate, it.distance, it.time) })
    peak = largest(made)  // Their squares may be too small for a double.
    pairs = List.filled_by(made.size, at => (readings[at].drawdown, made[at].drawdown / peak))
    scale = pairs.sum(((s, f)) => s * f) / pairs.sum(((_, f)) => f * f)
    if scale > 0.0 {
      least = min(least, pairs.sum(((s, f)) => (s - scale * f).powi(2)))
    }
  }

  least
}

// The least sum over a plain grid of S / T and B around an aquifer.
fn least_on_grid(readings: [Reading], near: Aquifer) -> F64 {
  factors = [0.01, 0.1, 0.3, 0.6, 0.9, 0.99, 0.9999, 1.0, 1.0001, 1.01, 1.1, 1.7, 3.0, 10.0, 100.0]
  others = factors.flat_map(for_s => {
    factors.map(for_b => Aquifer { ..near, s: near.s * for_s, b: near.b * for_b })
  })

  least_among(readings, others)
}

test "no aquifer of its kind fits scattered readings better" (setting: Setting, noise: Level) {
  set_time_limit(120s)
  exact = setting.readings()
  readings = scattered(exact, largest(exact) * 0.2 / F64(2).powi(noise))
  found = fit(rate, readings) catch _ { return }
  reported = found.aquifer()
  made = if found.leakage_factor is none {
    Aquifer { ..setting.aquifer(), b: reported.b }
  } else {
    setting.aquifer()
  }

  least = min(least_on_grid(readings, reported), least_on_grid(readings, made))
  expect reported.sum(rate, readings) <= least * (1.0 + 1e-9)
}

// Loggers' readings in up to three wells, of which one has a spike at or near its end.
type Few = Int where 0 <= it <= 2
data SpikedLog { wells: Wells, length: Level, leaks: Bool, spike: Spike }
data Spike { well: Few, before_end: Few, extra_width: Few, height: Level }

fn SpikedLog.distances(self) -> List<F64> { copy [30.0, 33.0, 75.0][..@wells] }

// Each well is read this many times, a minute apart. That makes 600 to 1,500 readings in all.
fn SpikedLog.minutes(self) -> Int { (600 + 100 * @length) / @wells }

fn day_of(minute: Int) -> F64 { F64(minute) / 1440.0 }

// The spike's squares come to between 0.9 and 3.2 times the log's own. That's where a curve through
// the spike and one through the rest are close rivals.
fn SpikedLog.readings(self) -> List<Reading> {
  aquifer = if @leaks { sand } else { confined }
  exact = aquifer.readings(rate, @distances(), List.filled_by(@minutes(), at => day_of(at + 1)))
  var readings = scattered(exact, 0.002)

  (end, width) =
    ((@spike.well % @wells + 1) * @minutes() - @spike.before_end, @spike.extra_width + 1)
  squares = exact.sum(it => it.drawdown.powi(2)) * 0.9 * F64(1.15).powi(@spike.height)
  for edit it in readings[end - width..end] { it.drawdown = (squares / F64(width)).sqrt() }
  readings
}

// Aquifers whose drawdown only arrives as a well's log ends. With a u just under 512, it's cut off
// before one of the last few readings.
fn SpikedLog.latecomers(self, leaks: Bool) -> List<Aquifer> {
  last = @minutes()
  arrivals = [1.0, 10.0, 100.0, 300.0].map(u => (u, last))
    + List.filled_by(6, back => (511.9999, last - back))
  r_over_bs: List<F64> = if leaks { [0.0, 10.0, 100.0, 511.9999] } else { [0.0] }
  @distances().flat_map(r => {
    r_over_bs.flat_map(r_over_b => {
      arrivals.map(((u, minute)) => Aquifer {
        t: 1.0,
        s: 4.0 * u * day_of(minute) / (r * r),
        b: r / r_over_b,
      })
    })
  })
}

test "no aquifer of its kind fits a long log better, whatever its spike" (log: SpikedLog) {
  set_time_limit(120s)
  readings = log.readings()
  found = fit(rate, readings) catch _ { return }
  least = least_among(readings, log.latecomers(leaks: found.leakage_factor is not none))
  expect found.aquifer().sum(rate, readings) <= least * (1.0 + 1e-9)
}

test "a long log whose spike is outweighed by the rest still gets a fit" {
  set_time_limit(120s)
  spike = Spike { well: 1, before_end: each(0, 2), extra_width: 0, height: 0 }
  log = SpikedLog { wells: each(1, 3), length: 6, leaks: false, spike }
  expect fit(rate, log.readings()).count == 1200
}

// The steepest curve still spreads over ten of these readings, but can be cut off before the two.
test "a log is refused if only the cut-off at 512 singles out its spike" {
  set_time_limit(120s)
  readings = List.filled_by(5000, at => {
    time = F64(at + 1)
    Reading {
      distance: 30.0,
      time,
      drawdown: if at < 4998 { 0.1 * (1.0 + time / 50.0).ln() } else { 24.0 },
    }
  })

  expect fit(1.0, readings) fails :uncertain
}
