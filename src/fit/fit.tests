import random
import ./aquifers { Aquifer, scattered, times }
import ./parameters { Estimate }

pub const rate = 760.0
pub const sand = Aquifer { t: 1700.0, s: 1.8e-3, b: 750.0 }
pub const confined = Aquifer { ..sand, b: F64.infinity() }

fn two_wells(aquifer: Aquifer) -> List<Reading> {
  aquifer.readings(rate, [30.0, 120.0], times(0.002, 2.0, 8))
}

pub fn aquifer_of(found: Fit) -> Aquifer {
  b = found.parameters.leakage_factor?.ln_value else F64.infinity()
  Aquifer {
    t: found.parameters.transmissivity.ln_value.exp(),
    s: found.parameters.storativity.ln_value.exp(),
    b: b.exp(),
  }
}

pub fn gives_back(found: Fit, aquifer: Aquifer, errors: F64) -> Bool {
  found.parameters.transmissivity.holds(aquifer.t, errors)
    and found.parameters.storativity.holds(aquifer.s, errors)
    and (found.parameters.leakage_factor.map(it => it.holds(aquifer.b, errors))
      else (aquifer.b == F64.infinity()))
}

// Is the value within this many of its standard errors?
fn Estimate.holds(self, value: F64, errors: F64) -> Bool {
  (@ln_value - value.ln()).abs() <= errors * @relative_error
}

fn Estimate.is_like(self, other: Estimate, ln_unit: F64) -> Bool {
  @ln_value.is_near(other.ln_value + ln_unit, 1e-7)
    and @relative_error.is_near(other.relative_error, 1e-7)
}

// Is the leaky curve chosen over the Theis one, if each kind's best has this sum?
fn chooses_leaky(test: Scaled, steady: F64, theis: F64, leaky: F64) -> Bool {
  found = Candidates {
    steady: [Trial { shape: Shape { ln_a: ln_zero, ln_b: 0.0 }, amplitude: 1.0, sum: steady }],
    theis: [Trial { shape: Shape { ln_a: 0.0, ln_b: ln_zero }, amplitude: 1.0, sum: theis }],
    leaky: [Trial { shape: Shape { ln_a: 0.0, ln_b: 0.0 }, amplitude: 1.0, sum: leaky }],
  }

  choose(test, found)[0].shape.leaks()
}

test "exact readings give back their aquifer, with B only if it leaks" {
  aquifer = each(sand, confined, Aquifer { ..sand, b: 2.0 }, Aquifer { ..sand, b: 1e5 })
  found = fit(rate, aquifer.readings(rate, [30.0, 32.0], times(1e-5, 2.0, 16)))
  expect found.count == 32 and gives_back(found, aquifer, 1e-3)
}

test "a long test, which is scanned in bins, gives back its aquifer in any order" {
  set_time_limit(120s)
  aquifer = each(sand, confined)
  logged = aquifer.readings(rate, [30.0], List.filled_by(300, k => F64(k) / 100.0))
  readings = scattered(logged + aquifer.readings(rate, [31.0, 200.0], [0.01]), 0.001)
  found = fit(rate, readings)
  expect gives_back(found, aquifer, 3.0) and found == fit(rate, readings.reversed())
  expect found.ln_rms.is_near((aquifer_of(found).sum(rate, readings) / 302.0).sqrt().ln(), 1e-10)
}

test "a simpler fit is as good up to four leaky variances, and no further" {
  // The leaky variance is (3 + 1) / (7 - 3).
  test = Scaled { count: 7, unit: 1.0, pumped: [], unpumped_sum: 1.0 }
  expect chooses_leaky(test, 7.0, 3.0, 3.0) fails :steady
  expect not chooses_leaky(test, 7.001, 7.0, 3.0)
  expect chooses_leaky(test, 7.001, 7.001, 3.0)

  exact = Scaled { ..test, unpumped_sum: 0.0 }
  expect not chooses_leaky(exact, 1.0, 3.99e-12, 0.0)
  expect chooses_leaky(exact, 1.0, 4.01e-12, 0.0)
}

test "every reading counts once in the rms, even if it's repeated or at t = 0" {
  plain = two_wells(sand)
  readings = scattered(plain + plain[..3] + sand.readings(rate, [30.0], [0.0, 0.0]), 0.004)
  found = fit(rate, readings)
  expect found.count == 21
  expect found.ln_rms.is_near((aquifer_of(found).sum(rate, readings) / 21.0).sqrt().ln(), 1e-10)
}

test "the order of the readings changes no bit of the fit" {
  plain = two_wells(sand)
  readings = scattered(plain[4..12] + plain[4..8], 0.002)
  var shuffled = copy readings, rng = random.new(u64(each(0..8)))
  rng.shuffle(edit shuffled)
  expect fit(rate, shuffled) == fit(rate, readings)
}

test "the fit is the same in any consistent units" {
  readings = scattered(two_wells(each(sand, confined)), 0.002)
  (meter, day) = each((3.28084, 86400.0), (1e100, 1e-5), (1e-170, 1e-290), (1e160, 1e300))
  converted = readings.map(it => {
    Reading { distance: it.distance * meter, time: it.time * day, drawdown: it.drawdown * meter }
  })

  (usual, found) = (fit(rate, readings), fit(rate * meter / day * meter * meter, converted))
  expect found.parameters.transmissivity.is_like(
    usual.parameters.transmissivity,
    2.0 * meter.ln() - day.ln(),
  )
  expect found.parameters.storativity.is_like(usual.parameters.storativity, 0.0)
  expect found.ln_rms.is_near(usual.ln_rms + meter.ln(), 1e-9)
  match (found.parameters.leakage_factor, usual.parameters.leakage_factor) {
    (some(b), some(usual_b)) => expect b.is_like(usual_b, meter.ln())
    else => expect found.parameters.leakage_factor == usual.parameters.leakage_factor
  }
}

test "the fitted drawdown at each reading is the formula's, for the aquifer that's reported" {
  early = sand.readings(rate, [120.0], [0.0, 1e-7, 1e-5])
  readings = scattered(two_wells(each(sand, confined)) + early, 0.002)
  found = fit(rate, readings)
  for reading in readings {
    expected = aquifer_of(found).drawdown(rate, reading.distance, reading.time)
    expect found.ln_drawdown(reading).exp().is_near(expected, 1e-11 * expected)
  }
}

test "readings that can't determine an aquifer are refused, with the reason" {
  expect fit(rate, two_wells(sand)[..3]) fails :too_few
  expect fit(rate, sand.readings(rate, [30.0, 60.0], [0.0, 0.0])) fails :no_drawdown
  expect fit(rate, two_wells(sand)
    .map(it => Reading { ..it, drawdown: -it.drawdown })) fails :no_drawdown
  expect fit(rate, two_wells(sand).map(it => Reading { ..it, drawdown: 0.3 })) fails :steady
  expect fit(rate, sand.readings(rate, [30.0, 60.0], [50.0, 90.0])) fails :steady
  expect fit(rate, sand.readings(rate, [30.0], [0.1, 0.1, 0.1, 0.1])) fails :steady
  expect fit(
    rate,
    scattered(confined.readings(rate, [30.0], times(1.0, 3.0, 8)), 0.008),
  ) fails :uncertain
}

test "a drawdown only shows if it's above 0, after pumping began" {
  three = sand.readings(rate, [30.0], [0.002, 0.02, 0.2])
  (time, drawdown) = each((0.0, 0.001), (1e-7, 0.0), (1e-7, -0.0), (1e-7, -0.001))
  other = Reading { distance: 30.0, time, drawdown }
  expect fit(rate, three[..each(1..=3)] + [other, other, other]) fails :too_few_drawdowns
  expect fit(
    rate,
    three + [other, Reading { ..three[0], drawdown: three[0].drawdown + 1e-4 }],
  ).count == 5
}

test "readings that two aquifers fit exactly are refused" {
  aquifer = Aquifer { t: 1.0, s: 0.522, b: 4.3 }
  readings = [(2.86, 3.963), (2.964, 1.483), (1.436, 0.2135)].flat_map(
    ((r, t)) => aquifer.readings(1.0, [r], [t, t])
  )
  expect fit(1.0, readings) fails :no_best
}

test "a fit that would be better past the cut-off at 512 is refused" {
  // This is how a Theis curve would rise, if its u fell from 512.2.
  readings = times(1.0, 1.004, 12).map(time => {
    Reading { distance: 1.0, time, drawdown: time * (510.0 - 512.2 / time).exp() }
  })

  expect fit(1.0, readings) fails :no_best
}
