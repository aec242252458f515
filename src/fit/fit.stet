// Fits an aquifer to a pumping test, or says why the readings don't determine one.
import math { pi }
import ./candidates { Candidates, Ranked }
import ./descent
import ./parameters { Parameters }
import ./readings { Reading }
import ./samples { Evaluation, Sample, Samples, Trial }
import ./search
import ./type_curve { Place, Shape, ln_zero }

// Values are kept as logarithms, since in some units they're outside the range of a double.
pub data Fit {
  count: Size,
  parameters: Parameters,
  ln_rms: F64,
  shape: Shape,
  ln_amplitude: F64,  // Of Q / 4 pi T
}

// The logarithm of the fitted drawdown at a reading.
pub fn Fit.ln_drawdown(self, reading: Reading) -> F64 {
  if reading.time == 0.0 { return ln_zero }
  @ln_amplitude + @shape.value(place_of(reading)).ln()
}

pub table NotDetermined | why: LogLine {
  too_few               | "there are fewer than 4 readings"
  no_drawdown           | "no reading after pumping began shows a drawdown"
  too_few_drawdowns     | "too few readings show a drawdown"
  steady                | "steady drawdown fits as well, and says nothing of S"
  no_best               | "there's no single best fit"
  uncertain             | "a standard error is undefined, or exceeds its value"
}

pub NotDetermined is Shown {
  fn text(self) -> LogLine { "not determined: {@why}" }
}

pub fn fit(rate: F64, readings: [Reading]) -> Fit {
  require rate > 0.0
  claim if succeeds { result.count == readings.size and is_determined(result) }

  // Three drawdowns can be met exactly by an absurd aquifer, whatever else was read.
  claim if succeeds { drawdowns_shown(readings) >= 4 }
  claim (fails NotDetermined.too_few_drawdowns)
    == (readings.size >= 4 and 1 <= drawdowns_shown(readings) <= 3)

  fit_sorted(rate, in_own_order(readings))
}

spec fn drawdowns_shown(readings: [Reading]) -> Int {
  readings.count(it => it.time > 0.0 and it.drawdown > 0.0)
}

spec fn is_determined(found: Fit) -> Bool {
  found.count >= 4
    and found.parameters.transmissivity.relative_error <= 1.0
    and found.parameters.storativity.relative_error <= 1.0
    and (found.parameters.leakage_factor is none
      or (found.parameters.leakage_factor is some(b) and b.relative_error <= 1.0))
}

// The order of the readings changes neither whether there's a fit, nor any bit of it.
pub proof fn order_is_ignored(rate: F64, a: [Reading], b: [Reading]) {
  require rate > 0.0, is_permutation(a, b)
  claim if fit(rate, a) returns found { identical(fit(rate, b), found) }
  claim if fit(rate, a) returns _ { not (fit(rate, b) fails _) }

  permutation_sorted(in_own_order(a), in_own_order(b), (x, y) => sort_key(x) < sort_key(y))
}

// Sums of floats depend on their order, so the readings are put in one that's their own.
fn in_own_order(readings: [Reading]) -> List<Reading> {
  claim is_permutation(result, readings)

  readings.sorted_by(reading => sort_key(reading))
}

fn sort_key(reading: Reading) -> (u64, u64, u64) {
  (reading.distance.ordered_bits(), reading.time.ordered_bits(), reading.drawdown.ordered_bits())
}

fn fit_sorted(rate: F64, readings: [Reading]) -> Fit {
  claim if succeeds { result.count == readings.size and is_determined(result) }

  refuse_if_thin(readings)
  test = Scaled(readings)
  chosen = Chosen(test, choose(test, search.search(test.pumped)))
  found = chosen.in_units(rate, test)
  chosen.refuse_if_doubtful(found.parameters)
  found
}

fn refuse_if_thin(readings: [Reading]) {
  if readings.size < 4 { fail NotDetermined.too_few }
  shown = readings.count(reading => reading.time > 0.0 and reading.drawdown > 0.0)
  if shown == 0 { fail NotDetermined.no_drawdown }
  if shown < 4 { fail NotDetermined.too_few_drawdowns }
}

// The readings, with the largest |s| as the unit of drawdown. Those at t = 0 add the same to every
// fit's sum, so they're kept out of the search.
data Scaled { count: Size, unit: F64, pumped: List<Sample>, unpumped_sum: F64 }

fn Scaled.new(readings: [Reading]) -> Scaled {
  // Each reading after t = 0 is one sample.
  claim identical(result.pumped, readings
    .filter(it => it.time > 0.0)
    .map(it => Sample { place: place_of(it), drawdown: it.drawdown / result.unit }))

  unit = readings.map(reading => reading.drawdown.abs()).max() else panic("there are readings")
  var pumped = List<Sample>(), unpumped_sum = 0.0
  for reading in readings {
    drawdown = reading.drawdown / unit
    if reading.time > 0.0 {
      pumped.push(Sample { place: place_of(reading), drawdown })
    } else {
      unpumped_sum += drawdown * drawdown
    }
  }

  Scaled { count: readings.size, unit, pumped, unpumped_sum }
}

fn place_of(reading: Reading) -> Place {
  Place { ln_r: reading.distance.ln(), ln_t: reading.time.ln() }
}

const least_variance = 1e-6 * 1e-6

fn Scaled.variance(self, pumped_sum: F64, values_fitted: Int) -> F64 {
  max((pumped_sum + @unpumped_sum) / F64(@count - values_fitted), least_variance)
}

// Returns the candidates of the simplest kind that's as good as the leaky one.
fn choose(test: Scaled, found: Candidates) -> Ranked {
  (steady, theis, leaky) = (found.steady[0].sum, found.theis[0].sum, found.leaky[0].sum)

  // The simpler curves are limits of the leaky one, so its least sum is never above theirs.
  least = min(leaky, min(steady, theis))
  allowance = 4.0 * test.variance(least, 3)
  if steady - least <= allowance { fail NotDetermined.steady }
  if theis - least <= allowance { found.theis } else { found.leaky }
}

// The candidates of the kind that was chosen, and how the best of them fits the samples.
data Chosen { ranked: Ranked, samples: Samples, best: Evaluation, variance: F64 }

fn Chosen.new(test: Scaled, take ranked: Ranked) -> Chosen {
  (samples, shape) = (Samples(test.pumped), ranked[0].shape)
  best = samples.evaluate(shape)
  variance = test.variance(best.trial.sum, values_fitted: if shape.leaks() { 3 } else { 2 })
  Chosen { ranked, samples, best, variance }
}

// The fit, in the units that the readings were given in.
fn Chosen.in_units(self, rate: F64, test: Scaled) -> Fit {
  Trial { shape, amplitude, sum } = @best.trial
  ln_amplitude = amplitude.ln() + test.unit.ln()
  ln_transmissivity = rate.ln() - (4.0 * pi).ln() - ln_amplitude
  Fit {
    count: test.count,
    parameters: parameters.estimate(@samples, @best, ln_transmissivity, @variance),
    ln_rms: ((sum + test.unpumped_sum) / F64(test.count)).ln() / 2.0 + test.unit.ln(),
    shape,
    ln_amplitude,
  }
}

fn Chosen.refuse_if_doubtful(self, estimated: Parameters) {
  if not estimated.are_certain() { fail NotDetermined.uncertain }
  if not @is_level() or @has_tie(estimated) { fail NotDetermined.no_best }
}

// A fit with this much of the variance left to gain is within 0.01 of a standard error of the
// least.
const most_gain_left = 1e-4

// A descent that ends on a slope was stopped by the cut-off at 512, which no fit can reach.
fn Chosen.is_level(self) -> Bool {
  descent.gain_left(@samples, @best) <= most_gain_left * @variance
}

// Sums that differ by this much of the variance are the same.
const tie = 1e-6

// Is there a second fit with the same sum, outside the first one's errors?
fn Chosen.has_tie(self, estimated: Parameters) -> Bool {
  Trial { shape, sum, .. } = @best.trial
  @ranked.any(
    other => other.sum - sum <= tie * @variance and estimated.tell_apart(other.shape, shape)
  )
}
