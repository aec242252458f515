// The supported domain, its logarithmic grid of cells, and the branch that each cell is given.

// Cell k of an axis holds the numbers from 2^k up to, but not including, 2^(k + 1). The first cell
// also holds all that's below it, down to zero.
pub const first_cell = -16
pub const last_cell = 8
pub type Cell = Int where first_cell <= it <= last_cell

// Both axes end here. Much further out, W is too small for an F64.
pub const axis_end = 512.0

// The arguments of W(u, r/B), inside the supported domain.
pub data Point { u: F64, r_over_b: F64 } where 0.0 < u < axis_end, 0.0 <= r_over_b < axis_end

pub table OutsideDomain | message: LogLine {
  u                     | "u must be above 0 and below 512"
  r_over_b              | "r/B must be at least 0 and below 512"
}

pub OutsideDomain is Shown {
  fn text(self) -> LogLine { @message }
}

pub fn point(u: F64, r_over_b: F64) -> Point {
  claim succeeds == (0.0 < u < 512.0 and 0.0 <= r_over_b < 512.0)
  claim if succeeds {
    identical(result.u, u) and identical(result.r_over_b, r_over_b)
  }

  if not (0.0 < u < axis_end) { fail OutsideDomain.u }
  if not (0.0 <= r_over_b < axis_end) { fail OutsideDomain.r_over_b }
  Point { u, r_over_b }
}

// v = (r/B)^2 / 4u, which mirrors u: W(u, r/B) + W(v, r/B) = 2 K0(r/B). It may be infinite.
pub inline fn Point.v(self) -> F64 {
  half = @r_over_b / 2.0
  half * (half / @u)  // In this order, a tiny r/B isn't lost to underflow.
}

// The cell's number is the float's binary exponent, so placing a point needs no logarithm and has
// no rounding.
pub fn cell_of(x: F64) -> Cell {
  require 0.0 <= x < axis_end
  claim never panics
  claim (result < 1) == (x < 2.0)
  claim (result < 4) == (x < 16.0)
  claim (result < 5) == (x < 32.0)

  exponent = Int((x.bits() >> 52) & 0x7ff) - 1023
  max(exponent, first_cell)
}

// The least number in the cell.
pub fn cell_start(cell: Cell) -> F64 {
  if cell == first_cell { 0.0 } else { F64(1).ldexp(cell) }
}

// The least number above the cell.
pub fn cell_end(cell: Cell) -> F64 { F64(1).ldexp(cell + 1) }

pub type Branch = series | quadrature | asymptotic

// Each branch's region, stated by itself and without regard to the others.
spec fn is_in_region(branch: Branch, u: Cell, r_over_b: Cell) -> Bool {
  match branch {
    :series => u < 1 and r_over_b < 1
    :quadrature => (1 <= u < 5 and r_over_b < 4) or (u < 5 and 1 <= r_over_b < 4)
    :asymptotic => u >= 5 or r_over_b >= 4
  }
}

// The series loses digits to cancellation once either argument is much past 2. The asymptotic
// expansion's least term is about exp(-max(u, 2 r/B)), which is small enough from exp(-32) on.
pub fn choose_branch(u: Cell, r_over_b: Cell) -> Branch {
  // The regions leave no gap and don't overlap, and the result is the one that holds the cell.
  claim every branch: Branch { is_in_region(branch, u, r_over_b) == (branch == result) }
  claim never panics

  if u <= 0 and r_over_b <= 0 {
    :series
  } else if u <= 4 and r_over_b <= 3 {
    :quadrature
  } else {
    :asymptotic
  }
}

pub fn Point.branch(self) -> Branch {
  // No point goes to the series where it cancels, or to the expansion where it diverges too soon.
  claim (result == :series) == (@u < 2.0 and @r_over_b < 2.0)
  claim (result == :asymptotic) == (@u >= 32.0 or @r_over_b >= 16.0)
  claim never panics

  choose_branch(cell_of(@u), cell_of(@r_over_b))
}
