// Goes downhill from one shape to the nearest least sum, by Gauss-Newton steps in a trust region.
// The amplitude is solved for at each shape, so only ln a and ln b are stepped.
import math { dot }
import parallel
import ./candidates { best_first }
import ./columns
import ./samples { Evaluation, Samples, Trial }
import ./type_curve { Shape, ln_zero }

// It first finds the floor of the valley that it's in, at the same b, and then follows the valley.
pub fn descend(samples: Samples, start: Shape, steps: Size = most_steps) -> Trial {
  var here = samples.evaluate(start)
  if start.ln_a != ln_zero { here = walk(samples, here, steps, moves_b: false) }
  if start.leaks() { here = walk(samples, here, steps, moves_b: true) }
  here.trial
}

// Returns where the descents end, with the least sum first.
pub fn descend_from_each(
  samples: Samples,
  starts: [Shape],
  steps: Size = most_steps,
) -> List<Trial> {
  best_first(parallel.map(starts, start => descend(samples, start, steps)))
}

// How much a full step from here should take off the sum. At a least sum, it's next to nothing.
pub fn gain_left(samples: Samples, evaluation: Evaluation) -> F64 {
  bowl = Bowl(samples, evaluation, moves_b: true)
  bowl.along_a.powi(2) + bowl.along_b.powi(2)
}

// Most walks take about ten. One that's cut off here still has some gain left, which shows it.
const most_steps = 200

fn walk(samples: Samples, take start: Evaluation, steps: Size, moves_b: Bool) -> Evaluation {
  // Far out along the logarithm, where W is large, it takes a long step to change the curve.
  var radius = max(0.5, (start.curve.values.max() else 0.0) / 64.0)
  var here = start, bowl = Bowl(samples, here, moves_b)
  for _ in 0..steps {
    Trial { shape, sum, .. } = here.trial
    rounding = rounding_in(sum, F64(samples.places.size))
    step = bowl.step_within(radius) else break
    promised = bowl.gain(step)
    var next =
      samples.evaluate(Shape { ln_a: shape.ln_a + step.ln_a, ln_b: shape.ln_b + step.ln_b })

    // The slopes are still right where the sums can't tell, so the last step is taken on trust.
    if promised <= rounding {
      return if next.trial.sum <= sum + rounding { next } else { here }
    }

    // A straight step climbs the side of a valley that bends. Short steps would only crawl along
    // it.
    if moves_b and sum - next.trial.sum < 0.75 * promised {
      next = walk(samples, next, steps, moves_b: false)
    }

    gained = sum - next.trial.sum
    if gained < 0.25 * promised { radius = step.length() / 4.0 }
    if gained > 0.75 * promised { radius = max(radius, 3.0 * step.length()) }
    if gained > 0.0 {
      here = next
      bowl = Bowl(samples, here, moves_b).steepened(bowl.steepness_shown(step, gained))
    }
  }

  here
}

// The least change in a sum that means anything. Even an exact fit is left with W's own errors.
fn rounding_in(sum: F64, count: F64) -> F64 {
  F64.epsilon() * (count.sqrt() * sum + sum.sqrt()) + count * 1e-13 * 1e-13
}

data Step { ln_a: F64, ln_b: F64 }

fn Step.length(self) -> F64 { @ln_a.hypot(@ln_b) }

// The sum near a shape, if the curve were linear. A step (x, y) leaves the squares of
// along_a - (a x + shared y) and of along_b - b y, and a part that no step can change.
data Bowl { a: F64, shared: F64, b: F64, along_a: F64, along_b: F64, steepness: F64 = 1.0 }

fn Bowl.new(samples: Samples, here: Evaluation, moves_b: Bool) -> Bowl {
  var (by_a, any_by_b) = samples.slopes(here, moves_b)
  _ = columns.remove_multiple(edit by_a, here.fitted)
  (a, along_a) = measure(by_a, here.residuals)
  var by_b = take any_by_b else return Bowl { a, shared: 0.0, b: 0.0, along_a, along_b: 0.0 }
  _ = columns.remove_multiple(edit by_b, here.fitted)
  shared = a * columns.remove_multiple(edit by_b, by_a)
  (b, along_b) = measure(by_b, here.residuals)
  Bowl { a, shared, b, along_a, along_b }
}

// The column's length, and how far the residuals reach along it.
fn measure(column: [F64], residuals: [F64]) -> (F64, F64) {
  length = dot(column, column).sqrt()
  (length, if length > 0.0 { dot(column, residuals) / length } else { 0.0 })
}

fn Bowl.gain(self, step: Step) -> F64 {
  (first, second) = (@a * step.ln_a + @shared * step.ln_b, @b * step.ln_b)
  first * (2.0 * @along_a - first) + second * (2.0 * @along_b - second)
}

// Large residuals bend the sum more or less than a linear curve would. This is how many times as
// much, going by what a step really gained. It's only a guide, so it's kept within bounds.
fn Bowl.steepness_shown(self, step: Step, gained: F64) -> F64 {
  (first, second) = (@a * step.ln_a + @shared * step.ln_b, @b * step.ln_b)
  bend = 2.0 * (first * @along_a + second * @along_b) - gained
  (@steepness * bend / (first * first + second * second)).clamp(0.01, 1e6)
}

// A bowl with the same slope here, which bends this many times as much.
fn Bowl.steepened(self, steepness: F64) -> Bowl {
  root = steepness.sqrt()
  Bowl {
    a: @a * root,
    shared: @shared * root,
    b: @b * root,
    along_a: @along_a / root,
    along_b: @along_b / root,
    steepness,
  }
}

// Levenberg's step, with about the least damping that keeps it within the radius. Returns none if
// the bowl is level.
fn Bowl.step_within(self, radius: F64) -> Step? {
  (pull_a, pull_b) = (@a * @along_a, @shared * @along_a + @b * @along_b)

  // This much is always enough, and each halving at most doubles the step.
  var damping = pull_a.hypot(pull_b) / radius, found: Step? = none
  for _ in 0..60 {
    determinant = (@a * @b).powi(2) + damping * (@a * @a + @shared * @shared + @b * @b + damping)
    step = Step {
      ln_a: (@a * @b * (@b * @along_a - @shared * @along_b) + damping * pull_a) / determinant,
      ln_b: (@a * @a * @b * @along_b + damping * pull_b) / determinant,
    }

    if not (step.length() <= 1.01 * radius) { break }
    found = step
    damping /= 2.0
  }

  found
}
