import ../well_function/grid { Branch }

test "a sweep runs from 10 seconds to 3 days, at one r/B" {
  sweep = sweeps()[0]
  expect sweep.size == 1000
  expect sweep[0].u.is_near(2.0584, 1e-4)
  expect sweep[999].u.is_near(7.9412e-5, 1e-9)
  expect sweep.all(point => point.r_over_b == 0.04)
}

test "the sweeps give every branch some observations to be timed on" {
  branch = each(Branch.all)
  expect sweeps().sum(sweep => sweep.count(point => point.branch() == branch)) >= 100
}
