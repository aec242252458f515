import random
import ./aquifers { Aquifer, scattered, times }

const rate = 760.0
const sand = Aquifer { t: 1700.0, s: 1.8e-3, b: 750.0 }
const confined = Aquifer { ..sand, b: F64.infinity() }

fn two_wells(aquifer: Aquifer) -> List<Reading> {
  aquifer.readings(rate, [30.0, 120.0], times(0.002, 2.0, 8))
}

fn Fit.aquifer(self) -> Aquifer {
  b = @leakage_factor?.ln_value else F64.infinity()
  Aquifer { t: @transmissivity.ln_value.exp(), s: @storativity.ln_value.exp(), b: b.exp() }
}

// Is the value within this many of its standard errors?
fn Estimate.holds(self, value: F64, errors: F64) -> Bool {
  (@ln_value - value.ln()).abs() <= errors * @relative_error
}

fn Fit.gives_back(self, aquifer: Aquifer, errors: F64) -> Bool {
  @transmissivity.holds(aquifer.t, errors)
    and @storativity.holds(aquifer.s, errors)
    and (@leakage_factor.map(it => it.holds(aquifer.b, errors)) else (aquifer.b == F64.infinity()))
}

test "exact readings give back their aquifer, with B only if it leaks" {
  aquifer = each(sand, confined, Aquifer { ..sand, b: 2.0 }, Aquifer { ..sand, b: 1e5 })
  found = fit(rate, aquifer.readings(rate, [30.0, 32.0], times(1e-5, 2.0, 16)))
  expect found.count == 32 and found.gives_back(aquifer, 1e-3)
}

test "readings that can't determine an aquifer are refused, with the reason" {
  expect fit(rate, two_wells(sand)[..3]) fails :too_few
  expect fit(rate, sand.readings(rate, [30.0, 60.0], [0.0, 0.0])) fails :no_drawdown
  expect fit(rate, two_wells(sand)
    .map(it => Reading { ..it, drawdown: -it.drawdown })) fails :no_drawdown
  expect fit(rate, two_wells(sand).map(it => Reading { ..it, drawdown: 0.3 })) fails :steady
  expect fit(rate, sand.readings(rate, [30.0, 60.0], [50.0, 90.0])) fails :steady
  expect fit(rate, sand.readings(rate, [30.0], [0.1, 0.1, 0.1, 0.1])) fails :steady
  expect fit(
    rate,
    scattered(confined.readings(rate, [30.0], times(1.0, 3.0, 8)), 0.008),
  ) fails :uncertain
}

test "a simpler fit is as good up to four leaky variances, and no further" {
  // The leaky variance is (3 + 1) / (7 - 3).
  test = Scaled { count: 7, unit: 1.0, pumped: [], unpumped_sum: 1.0 }
  expect choose(test, 7.0, 3.0, 3.0) fails :steady
  expect choose(test, 7.001, 7.0, 3.0) == :theis
  expect choose(test, 7.001, 7.001, 3.0) == :leaky

  exact = Scaled { ..test, unpumped_sum: 0.0 }
  expect choose(exact, 1.0, 3.99e-12, 0.0) == :theis
  expect choose(exact, 1.0, 4.01e-12, 0.0) == :leaky
}

test "every reading counts once in the rms, even if it's repeated or at t = 0" {
  plain = two_wells(sand)
  readings = scattered(plain + plain[..3] + sand.readings(rate, [30.0], [0.0, 0.0]), 0.004)
  found = fit(rate, readings)
  expect found.count == 21
  expect found.ln_rms.is_near((found.aquifer().sum(rate, readings) / 21.0).sqrt().ln(), 1e-10)
}

test "the order of the readings changes no bit of the fit" (seed: u64) {
  plain = two_wells(sand)
  readings = scattered(plain[4..12] + plain[4..8], 0.002)
  var shuffled = copy readings, rng = random.new(seed)
  rng.shuffle(edit shuffled)
  expect fit(rate, shuffled) == fit(rate, readings)
}

test "the fit is the same in any consistent units" {
  readings = scattered(two_wells(each(sand, confined)), 0.002)
  (meter, day) = each((3.28084, 86400.0), (1e100, 1e-5), (1e-170, 1e-290), (1e160, 1e300))
  converted = readings.map(it => {
    Reading { distance: it.distance * meter, time: it.time * day, drawdown: it.drawdown * meter }
  })

  (usual, found) = (fit(rate, readings), fit(rate * meter / day * meter * meter, converted))
  expect found.transmissivity.is_like(usual.transmissivity, 2.0 * meter.ln() - day.ln())
  expect found.storativity.is_like(usual.storativity, 0.0)
  expect found.ln_rms.is_near(usual.ln_rms + meter.ln(), 1e-9)
  match (found.leakage_factor, usual.leakage_factor) {
    (some(b), some(usual_b)) => expect b.is_like(usual_b, meter.ln())
    else => expect found.leakage_factor == usual.leakage_factor
  }
}

fn Estimate.is_like(self, other: Estimate, ln_unit: F64) -> Bool {
  @ln_value.is_near(other.ln_value + ln_unit, 1e-7)
    and @relative_error.is_near(other.relative_error, 1e-7)
}

test "the fitted drawdown at each reading is the formula's, for the aquifer that's reported" {
  early = sand.readings(rate, [120.0], [0.0, 1e-7, 1e-5])
  readings = scattered(two_wells(each(sand, confined)) + early, 0.002)
  found = fit(rate, readings)
  for reading in readings {
    expected = found.aquifer().drawdown(rate, reading.distance, reading.time)
    expect found.ln_drawdown(reading).exp().is_near(expected, 1e-11 * expected)
  }
}
