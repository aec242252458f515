import ./accuracy { misses }
import ./grid { Cell }
import ./wide { Wide }

fn inside(cell: Cell, position: u16) -> F64 { (1.0 + F64(position) / 65536.0).ldexp(cell) }

test "W is accurate inside any cell" (u: Cell, r_over_b: Cell, across: u16, up: u16) {
  expect misses([grid.point(inside(u, across), inside(r_over_b, up))], value) == []
}

test "W is accurate on a fine grid over the cells where the branches meet" {
  set_time_limit(120s)
  axis = List.filled_by(48, k => (F64(k) / 4.0 - 2.9).exp2())
  expect misses(axis.flat_map(u => axis.map(r_over_b => grid.point(u, r_over_b))), value) == []
}

test "W is accurate for any pair of floats that's accepted" (u: F64, r_over_b: F64) {
  point = grid.point(u.abs(), r_over_b.abs()) catch _ { return }
  expect misses([point], value) == []
}

test "W agrees with Hantush's table, to its four places" {
  (u, r_over_b, expected) = each(
    (1e-6, 0.001, 13.0031),
    (1e-4, 0.05, 6.2282),
    (0.01, 0.1, 3.8150),
    (0.1, 1.0, 0.8190),
    (1.0, 2.0, 0.1139),
  )
  expect value(grid.point(u, r_over_b)).is_near(expected, 0.00005)
}

// The Theis well function by its textbook series, or by its continued fraction where that cancels.
fn theis(u: F64) -> Wide {
  if u > 10.0 {
    var fraction = Wide(0.0)
    for n in reverse 1..100 {
      fraction = Wide(F64(n)).over(Wide(1.0).plus(Wide(F64(n)).over(Wide(u).plus(fraction))))
    }

    return Wide(-u).exp().over(Wide(u).plus(fraction))
  }

  euler_gamma = Wide { high: 0.5772156649015329, low: -4.942915152430645e-18 }
  var total = euler_gamma.plus(wide.ln(u)).negated(), power = Wide(1.0)
  for n in 1..100 {
    power = power.times(Wide(-u)).over(Wide(F64(n)))
    total = total.minus(power.over(Wide(F64(n))))
  }

  total
}

test "when r/B is zero, W is the Theis well function" {
  for power in -1074..=8 {
    for fraction in [1.0, 1.3, 1.7, 1.9999999999999998] {
      u = fraction.ldexp(power)
      expect Wide(value(grid.point(u, 0.0))).relative_error(theis(u)) <= 1e-12
    }
  }
}

test "more leakage or an earlier time never gives more drawdown" (u: Cell, r_over_b: Cell) {
  point = grid.point(inside(u, 0), inside(r_over_b, 0))
  most = value(point) * (1.0 + 2e-12)
  expect 0.0 < value(Point { ..point, u: point.u * 1.5 }) <= most
  expect 0.0 < value(Point { ..point, r_over_b: point.r_over_b * 1.5 }) <= most
}
