test "each power's high half is the nearest float" {
  for exponent in least..=greatest {
    expect of_ten(exponent).high == F64.from_decimal(1, exponent)
  }
}

// The halves were worked out with Python's exact fractions.
test "the powers are good to 1e-29" {
  (exponent, high, low) = each(
    (-288, 1e-288, -5.773549044406861e-305),
    (-150, 1e-150, -6.295358232172964e-168),
    (-23, 1e-23, 3.956530198510069e-40),
    (23, 1e23, 8388608.0),
    (150, 1e150, 1.9164403827562624e133),
    (308, 1e308, -1.0979063629440455e291),
  )
  expect of_ten(exponent).relative_error(Wide { high, low }) <= 1e-29
}
