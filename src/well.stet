// The combined evaluator of the Hantush leaky well function.
import ./asymptotic
import ./grid { Branch, Point }
import ./mirror { Steady }
import ./quadrature
import ./rows { Row }
import ./series

// The stated bound on the relative error, everywhere in the supported domain.
pub const tolerance = 1e-12

// W(u, r/B).
pub fn value(point: Point) -> F64 { value_by(point.branch(), point) }

// W(u, r/B) by one branch, which is only accurate in its own cells and just across their seams.
pub fn value_by(branch: Branch, point: Point) -> F64 {
  row = Row<1>.of(_ => point)
  var steady = Steady()
  match branch {
    :series => series.values(row, edit steady)[0]
    :quadrature => quadrature.values(row, edit steady)[0]
    :asymptotic => asymptotic.values(row, edit steady)[0]
  }
}
