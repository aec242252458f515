// Finds the seams of the branch map, and measures both branches on both sides of each.
import ../well_function/grid { Branch, Cell, Point, first_cell, last_cell }
import ../well_function/reference
import ../well_function/wide { Wide }

pub table Axis | label: Str | other_label: Str {
  u            | "u"        | "r/B"
  r_over_b     | "r/B"      | "u"
}

// A straight border between two branches. It lies where `cell` starts on `axis`, and runs along the
// cells from `first` to `last` of the other axis.
pub data Seam { axis: Axis, cell: Cell, first: Cell, last: Cell, below: Branch, above: Branch }

fn Axis.branch(self, across: Cell, along: Cell) -> Branch {
  match self {
    :u => grid.choose_branch(across, along)
    :r_over_b => grid.choose_branch(along, across)
  }
}

fn Axis.point(self, across: F64, along: F64) -> Point {
  match self {
    :u => Point { u: across, r_over_b: along }
    :r_over_b => Point { u: along, r_over_b: across }
  }
}

// The seams are found by asking the chooser, so one that moves can't go unchecked.
pub fn find() -> List<Seam> { Axis.all.flat_map(axis => find_across(axis)) }

fn find_across(axis: Axis) -> List<Seam> {
  var seams = List<Seam>()
  for cell in first_cell + 1..=last_cell {
    for along in first_cell..=last_cell {
      (below, above) = (axis.branch(cell - 1, along), axis.branch(cell, along))
      if below == above { continue }

      edge = Seam { axis, cell, first: along, last: along, below, above }
      if seams.last() is some(seam) and seam.is_continued_by(edge) {
        seams[seams.size - 1].last = along
      } else {
        seams.push(edge)
      }
    }
  }

  seams
}

fn Seam.is_continued_by(self, edge: Seam) -> Bool {
  @cell == edge.cell and @last + 1 == edge.first and (@below, @above) == (edge.below, edge.above)
}

pub const samples_per_cell = 32
const least_float = 5e-324

// Numbers from one end of the cell to the other, evenly spaced on a logarithmic scale.
fn samples(cell: Cell) -> List<F64> {
  low = max(grid.cell_start(cell), least_float).log2()
  high = grid.cell_end(cell).log2()
  intervals = samples_per_cell - 1
  var spread = List.filled_by(intervals, k => (low + (high - low) * F64(k) / F64(intervals)).exp2())
  spread.push(grid.cell_end(cell).nextafter(0.0))
  spread
}

// The two sides of a seam are neighboring floats.
pub type Side = below | above

fn Seam.points(self, side: Side) -> List<Point> {
  across = match side {
    :below => grid.cell_start(@cell).nextafter(0.0)
    :above => grid.cell_start(@cell)
  }

  var along = List<F64>()
  if @axis == :u and @first == first_cell { along.push(0.0) }  // r/B may be zero, but u may not.
  for cell in @first..=@last { along.extend(samples(cell)) }
  along.map(x => @axis.point(across, x))
}

// The worst relative error that a branch has on one side of a seam, and where.
pub data Finding { seam: Seam, side: Side, branch: Branch, error: F64, point: Point }

pub fn measure(seam: Seam, evaluate: fn(Branch, Point) -> F64) -> List<Finding> {
  var findings = List<Finding>()
  for side in Side.all {
    truths = seam.points(side).map(point => (point, reference.value(point)))
    for branch in [seam.below, seam.above] {
      all = truths.map(((point, truth)) => {
        Finding { seam, side, branch, error: error_of(evaluate(branch, point), truth), point }
      })

      findings.push(all.max_by(finding => finding.error) else panic("a seam has points"))
    }
  }

  findings
}

// A value that isn't finite counts as the worst of all, where a NaN would lose every comparison.
fn error_of(value: F64, truth: Wide) -> F64 {
  error = Wide(value).relative_error(truth)
  if error.is_nan() { F64.infinity() } else { error }
}
