// The combined evaluator of the Hantush leaky well function.
import ./asymptotic
import ./grid { Branch, Point }
import ./quadrature
import ./series

// The stated bound on the relative error, everywhere in the supported domain.
pub const tolerance = 1e-12

// W(u, r/B).
pub fn value(point: Point) -> F64 { value_by(point.branch(), point) }

// W(u, r/B) by one branch, which is only accurate in its own cells and just across their seams.
pub fn value_by(branch: Branch, point: Point) -> F64 {
  match branch {
    :series => series.value(point)
    :quadrature => quadrature.values([point])[0]
    :asymptotic => asymptotic.values([point])[0]
  }
}
