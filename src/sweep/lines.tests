test "every line's bounds are found" (is_newline: List<Bool>, repeats: u8) {
  text = is_newline.map(it => if it { u8('\n') } else { 'x' }).repeat(repeats % 32)
  starts = List.filled_by(text.size, at => at).filter(at => at == 0 or text[at - 1] == '\n')
  expect bounds(text).map(bound => Int(bound)) == starts + [text.size]
}
