// Draws the grid, with a mark for each cell's branch.
import printf
import ../well_function/grid { Branch, Cell, first_cell, last_cell }

const label_width = 9
const cell_width = 2
const cells_per_tick = 5

table mark(branch: Branch) -> Str {
  :series     => "."
  :quadrature => "o"
  :asymptotic => "#"
}

fn label(cell: Cell) -> Text { printf.format_double(grid.cell_start(cell), 'g', 3) }

pub fn text() -> Text {
  var out = "Branch map (each cell spans a factor of 2, and is labeled by where it starts)\n\n"
  out.add("{"r/B".pad_start(label_width)}\n")
  for row in reverse first_cell..=last_cell {
    out.add("{label(row).pad_start(label_width)} |")
    for column in first_cell..=last_cell {
      out.add(mark(grid.choose_branch(column, row)).pad_start(cell_width))
    }

    out.add("\n")
  }

  var ticks = "", labels = ""
  for column in first_cell..=last_cell {
    has_tick = (column - first_cell) % cells_per_tick == 0
    ticks.add(if has_tick { "-+" } else { "--" })
    if has_tick {
      labels.add(label(column).pad_end(cells_per_tick * cell_width))
    }
  }

  margin = " ".repeat(label_width)
  out.add("{margin} +{ticks} u\n{margin}   {labels.trim_end()}\n\n")
  out.add("{margin}   {Branch.all.map(branch => "{mark(branch)} {branch.name}").join("   ")}\n")
  out
}
