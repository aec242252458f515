// The lemmas that tie the fast paths to what a decimal is.
part of runs

// Digits have the same value wherever they stand.
proof fn number_moves(part: [u8], text: [u8], offset: Int, from: Int, to: Int) {
  require 0 <= from <= to <= part.size, 0 <= offset, offset + to <= text.size
  require every k in from..to { part[k] == text[offset + k] }
  claim decimal_syntax.number_in(part, from, to)
    == decimal_syntax.number_in(text, offset + from, offset + to)

  if from < to { number_moves(part, text, offset, from, to - 1) }
}

proof fn form_is_safe(form: Form, window: [u8], size: Int) {
  require window.size == window_size, 1 <= size <= width, form.describes(window[..size])
  require form.is_in_domain(window)
  claim decimal_syntax.is_safe(window[..size])
}

// A decimal has only a numeral's bytes, and an ending doesn't begin with one.
proof fn decimal_is_followed(ending: Ending, line: [u8], size: Int) {
  require 0 < size <= line.size,
    decimal_syntax.is_decimal(line[..size]),
    line[size..] == ending.bytes()
  claim numeral_size(line) == size and ending.follows_decimal(line)
}
