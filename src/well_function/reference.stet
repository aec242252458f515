// The slow, high-precision reference. It integrates the definition,
//
//     W(u, r/B) = integral from u to infinity of exp(-y - (r/B)^2 / 4y) / y dy,
//
// over t = ln y, by the tanh-sinh rule in double-double arithmetic. It shares no formula and no
// code with the branches that it judges, and has to stay that way.
import ./grid { Point }
import ./wide { Wide }

// The integral is cut off where the integrand has fallen to exp(-cutoff) of its peak.
const cutoff = 70.0

// The rule's weights are below 1e-36 past this abscissa.
const reach = 4.5
const first_steps = 18
const most_halvings = 12

// The step is halved until two estimates agree this closely. The later one is then far better.
const agreement = 1e-20

data Integral {
  start: Wide,
  end: Wide,
  ln_leakage: Wide?,  // ln((r/B)^2 / 4), or none if r/B is zero
  peak: F64,          // the least of y + (r/B)^2 / 4y over the range
}

fn Integral.new(point: Point) -> Integral {
  half = point.r_over_b / 2.0
  peak = if point.u > half { point.u + half * (half / point.u) } else { point.r_over_b }
  end = wide.ln(peak + cutoff)
  ln_u = wide.ln(point.u)
  if point.r_over_b == 0.0 { return Integral { start: ln_u, end, ln_leakage: none, peak } }

  ln_leakage = wide.ln(point.r_over_b).minus(wide.ln(2.0)).scaled(1)
  rise = ln_leakage.minus(end)
  Integral { start: if rise.high > ln_u.high { rise } else { ln_u }, end, ln_leakage, peak }
}

// The integrand as a fraction of its peak, which keeps the low halves from underflowing.
fn Integral.height(self, t: Wide) -> Wide {
  leakage = @ln_leakage.map(ln_leakage => ln_leakage.minus(t).exp()) else Wide(0.0)
  Wide(@peak).minus(t.exp()).minus(leakage).exp()
}

// The weighted heights at the rule's two nodes for an abscissa and its negative.
fn Integral.node_pair(self, abscissa: F64) -> Wide {
  one = Wide(1.0)
  rising = Wide(abscissa).exp()
  falling = one.over(rising)
  fraction = one.over(one.plus(rising.minus(falling).exp()))
  inset = @end.minus(@start).times(fraction)
  weight = inset.times(one.minus(fraction)).times(rising.plus(falling))
  weight.times(@height(@start.plus(inset)).plus(@height(@end.minus(inset))))
}

// W(u, r/B), to 24 digits or better.
pub fn value(point: Point) -> Wide {
  integral = Integral(point)
  var steps = first_steps, step = reach / F64(first_steps)
  var sum = integral.node_pair(0.0).scaled(-1)
  for k in 1..=steps { sum = sum.plus(integral.node_pair(F64(k) * step)) }

  for _ in 0..most_halvings {
    coarse = sum.scaled(1)
    steps *= 2
    step /= 2.0
    for k in 1..steps by 2 { sum = sum.plus(integral.node_pair(F64(k) * step)) }
    if coarse.relative_error(sum) < agreement {
      return sum.times(Wide(step)).times(Wide(-integral.peak).exp())
    }
  }

  panic("the reference converges everywhere in the domain")
}
