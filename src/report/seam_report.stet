// Lays out what was measured along the seams.
import printf
import unicode
import ../well_function/grid
import ../well_function/well { tolerance }
import ./seams { Finding, Seam }

pub fn is_within_tolerance(findings: [Finding]) -> Bool {
  claim result == every finding in findings { finding.error <= 1e-12 }

  findings.all(finding => finding.error <= tolerance)
}

fn short(x: F64) -> Text { printf.format_double(x, 'g', 4) }

fn describe(seam: Seam) -> Text {
  end = grid.cell_end(seam.last)
  from = if seam.first == grid.first_cell { "" } else { "{grid.cell_start(seam.first)} <= " }
  "{seam.axis.label} = {grid.cell_start(seam.cell)}, {from}{seam.axis.other_label} < {end}"
}

pub fn text(findings: [Finding]) -> Text {
  var rows: List<List<Text>> = [["seam", "side", "branch", "worst error", "near u", "near r/B"]]
  for Finding { seam, side, branch, error, point } in findings {
    figure = printf.format_double(error, 'e', 1)
    rows.push([
      describe(seam),
      side.name,
      branch.name,
      figure,
      short(point.u),
      short(point.r_over_b),
    ])
  }

  verdict = if is_within_tolerance(findings) { "All are within" } else { "FAILED: some are above" }
  "Relative error along each seam, at {seams.samples_per_cell} points of each cell's edge\n\n"
    + unicode.format_table(rows, [])
    + "\n{verdict} the stated relative error of {tolerance}.\n"
}
