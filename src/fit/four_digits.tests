test text {
  1675.4, 0   => "1.675e3"
  -0.002, 0   => "-2.000e-3"
  5.0, 0      => "5.000e0"
  9.9996, 0   => "1.000e1"
  0.015625, 0 => "1.562e-2"
  5e-324, 0   => "4.941e-324"
  2.5e300, 10 => "2.500e310"
  0.0, 0      => "0"
  -0.0, 10    => "0"
}

test from_ln {
  0.0             => "1.000e0"
  -1e-9           => "1.000e0"
  1000.0          => "1.970e434"
  -1000.0         => "5.076e-435"
  -F64.infinity() => "0"
}

type Digits = Int where 1000 <= it <= 9999
type Exponent = Int where -300 <= it <= 300

test "a figure is spelled as it was written, by either way" (digits: Digits, exponent: Exponent) {
  written = "{digits / 1000}.{(digits % 1000).zero_pad(3)}e{exponent}"
  x = written.to_float() else panic("it's a number")
  expect (text(x), text(-x), from_ln(x.ln())) == (written, "-{written}", written)
}
