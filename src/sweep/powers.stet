// Powers of ten in double-double, which carry numbers between binary and decimal.
import ../well_function/elementary { tabulate }
import ../well_function/wide { Wide }

// Below this, a power's low half would lose digits to underflow.
pub const least = -288
pub const greatest = 308
pub type Exponent = Int where least <= it <= greatest

const ladder: [Wide; greatest - least + 1] = tabulate(k => compute(k + least))

fn compute(exponent: Int) -> Wide {
  var power = Wide(1.0)
  for _ in 0..exponent.abs() { power = power.times(Wide(10.0)) }
  if exponent < 0 { Wide(1.0).over(power) } else { power }
}

// 10^exponent, to a relative error of 1e-29.
pub inline fn of_ten(exponent: Exponent) -> Wide { ladder[exponent - least] }
