// The expected values are from mpmath, at 60 digits.

test "a sum keeps what an F64 would round away" {
  expect Wide(1.0).plus(Wide(1e-25)).minus(Wide(1.0)) == Wide(1e-25)
}

test "a product of two F64s is exact" {
  expect Wide(134217729.0).times(Wide(134217729.0)) == Wide { high: 18014398777917440.0, low: 1.0 }
}

test "a quotient has 31 digits" {
  third = Wide { high: 0.3333333333333333, low: 1.850371707708594e-17 }
  expect Wide(1.0).over(Wide(3.0)).relative_error(third) < 1e-31
}

test "exp has 28 digits, even for a large argument" {
  (x, expected) = each(
    (1.0, Wide { high: 2.718281828459045, low: 1.4456468917292502e-16 }),
    (-0.34, Wide { high: 0.7117703227626097, low: 4.476156673124037e-17 }),
    (1e-09, Wide { high: 1.000000001, low: -8.224037093664211e-17 }),
    (40.5, Wide { high: 3.8808469624362035e+17, low: -27.9768278124273 }),
    (-640.0, Wide { high: 1.1259823474166023e-278, low: 7.583877713966264e-295 }),
  )
  expect Wide(x).exp().relative_error(expected) < 1e-28
}

test "exp underflows to zero" { expect Wide(-2000.0).exp() == Wide(0.0) }

test "ln has 30 digits, even for a subnormal number" {
  (x, expected) = each(
    (10.0, Wide { high: 2.302585092994046, low: -2.1707562233822494e-16 }),
    (0.3, Wide { high: -1.2039728043259361, low: 8.935521583403776e-17 }),
    (511.0, Wide { high: 6.236369590203704, low: 2.921264248015424e-17 }),
    (5e-324, Wide { high: -744.4400719213812, low: -4.422444340918698e-14 }),
  )
  expect ln(x).relative_error(expected) < 1e-30
}
