test "spaces, tabs or a comma part the numbers" {
  line = each("0.01 2", "  1e-2\t2.0 ", "0.01,2", "0.01 , 2", "0.01 2 # well 7, at noon")
  expect parse_line(line, 1) == Point { u: 0.01, r_over_b: 2.0 }
}

test "blank lines and comments are skipped" {
  expect parse_line(each("", " \t", "# u, r/B"), 1) == none
}

test "anything but two numbers is refused, including a decimal comma" {
  line =
    each("1", "1 2 3", "1,,2", "1,2,", "0,5 1", "0,5 1,5", "u r/B", "nan 1", "1 inf", "1e999 1")
  expect parse_line(line, 7) fails BadLine { number: 7, reason: :not_two_numbers }
}

test "a point reads back as it's printed" (point: Point) {
  expect parse_line("{point.u} {point.r_over_b}", 1) == point
}
