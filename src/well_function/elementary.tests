test "polynomial takes its coefficients from the lowest power up" {
  expect polynomial([1.0, 2.0, 3.0, 4.0], 10.0) == 4321.0
}

test "exp agrees with the library's" {
  for k in -7000..=7000 {
    x = F64(k) / 10.0
    expect (exp(x) / x.exp()).is_near(1.0, 5e-16)
  }
}

test "ln agrees with the library's, from the least subnormal number up" {
  for power in -1074..=960 {
    for fraction in [1.0, 1.001, 1.414, 1.415, 1.999] {
      x = fraction.ldexp(power)
      expect ln(x).is_near(x.ln(), 5e-16 * x.ln().abs())
    }
  }
}
