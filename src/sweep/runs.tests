import ./lines

test "ordinary lines aren't left to the plain parser" {
  numeral = each("0.00023798815933928586", "98.59224065154037", "6.458597978262910000e-05", "4")
  line = "{numeral} 0.011951357461509774\r\n"
  comment = "#".repeat(64) + "\n"
  text = comment + line.repeat(100) + comment
  bounds = lines.bounds(text)
  ending = shared_ending(line, line) else panic("it has an ending")
  var block = Block(), points = List<Point>()
  expect block.read_run(text, bounds[1..], ending, 1.0, edit points) == 100
  expect count_good(text, bounds[1..], ending) == 100
}
