test "a cell holds its first and last numbers, and the cells leave no gap" {
  cell = each(first_cell..=last_cell)
  expect cell_of(cell_start(cell)) == cell
  expect cell_of(cell_end(cell).nextafter(0.0)) == cell
  expect cell_end(cell) == if cell == last_cell { axis_end } else { cell_start(cell + 1) }
}

test "the first cell reaches down to zero" {
  expect cell_of(each(0.0, -0.0, 5e-324, 1e-300, 1e-6)) == first_cell
}

test "the branches change exactly at 2, 16 and 32" {
  expect point(1.9999999999999998, 1.9999999999999998).branch() == :series
  expect point(2.0, 0.0).branch() == :quadrature
  expect point(1e-9, 2.0).branch() == :quadrature
  expect point(31.999999999999996, 15.999999999999998).branch() == :quadrature
  expect point(32.0, 0.0).branch() == :asymptotic
  expect point(1e-9, 16.0).branch() == :asymptotic
}

test "a point outside the domain is refused" {
  outside = each(-1.0, 512.0, F64.infinity(), F64.nan())
  expect point(outside, 1.0) fails OutsideDomain.u
  expect point(1.0, outside) fails OutsideDomain.r_over_b
  expect point(0.0, 1.0) fails OutsideDomain.u
}
