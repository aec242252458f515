test "every line's start is found" (is_newline: List<Bool>, repeats: u8) {
  text = is_newline.map(it => if it { u8('\n') } else { 'x' }).repeat(repeats % 32)
  expected = List.filled_by(text.size, at => at).filter(at => at == 0 or text[at - 1] == '\n')
  expect line_starts(text).map(start => Int(start)) == expected
}

test "ordinary lines aren't left to the plain parser" {
  numeral = each("0.00023798815933928586", "98.59224065154037", "6.458597978262910000e-05", "4")
  line = "{numeral} 0.011951357461509774\r\n"
  text = line.repeat(100) + "#".repeat(window_size)
  ending = ending_of(line) else panic("it has an ending")
  var block = Block(), points = List<Point>()
  expect block.read_run(text, line_starts(text), ending, 1.0, edit points) == 100
  expect count_good(text, line_starts(text), ending) == 100
}
