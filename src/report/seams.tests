import ../well_function/well

test "the map has four seams" {
  expect find() == [
    Seam { axis: :u, cell: 1, first: -16, last: 0, below: :series, above: :quadrature },
    Seam { axis: :u, cell: 5, first: -16, last: 3, below: :quadrature, above: :asymptotic },
    Seam { axis: :r_over_b, cell: 1, first: -16, last: 0, below: :series, above: :quadrature },
    Seam { axis: :r_over_b, cell: 4, first: -16, last: 4, below: :quadrature, above: :asymptotic },
  ]
}

test "each side's points have that side's branch" {
  seam = each(find())
  expect seam.points(:below).all(point => point.branch() == seam.below)
  expect seam.points(:above).all(point => point.branch() == seam.above)
}

test "the samples reach both ends of their cell" {
  cell = each(first_cell..=last_cell)
  expect samples(cell).is_sorted()
  expect samples(cell).first() == if cell == first_cell { 5e-324 } else { grid.cell_start(cell) }
  expect samples(cell).last() == grid.cell_end(cell).nextafter(0.0)
}

test "on both sides of every seam, each branch agrees with the reference" {
  set_time_limit(120s)
  findings = measure(each(find()), well.value_by)
  expect findings.size == 4
  expect findings.all(finding => finding.error <= 1e-12)
}

test "one bad value is found, even if it's a NaN or on the far side of the seam" {
  seam = Seam { axis: :u, cell: 1, first: 0, last: 0, below: :series, above: :quadrature }
  spoiled = seam.points(:above)[7]
  factor = each(1.0 + 2e-12, F64.nan(), F64.infinity())
  findings = measure(seam, (branch, point) => {
    well.value_by(branch, point) * if branch == :series and point == spoiled { factor } else { 1.0 }
  })

  bad = findings.filter(finding => finding.error > 1e-12)
  expect bad.map(it => (it.side, it.branch, it.point)) == [(:above, :series, spoiled)]
}
