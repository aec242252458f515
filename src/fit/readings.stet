// Reads a pumping test from text: a line for each reading, with r, t and s.
import ../bad_line { BadLine, has_lone_cr }
import ../sweep/pieces

// The drawdown at some distance from the pumped well, some time after pumping began.
pub data Reading { distance: F64, time: F64, drawdown: F64 }
  where 0.0 < distance <= F64.max_value(), 0.0 <= time <= F64.max_value(), drawdown.is_finite()

// A line's number, and the three numbers on it. The third is a drawdown or a depth to water.
pub data Entry { number: Int, distance: F64, time: F64, level: F64 }
  where 0.0 < distance <= F64.max_value(), 0.0 <= time <= F64.max_value(), level.is_finite()

// Takes each line's third number as its drawdown.
pub fn parse(input: [u8]) -> List<Reading> {
  parse_entries(input).map(entry => entry.reading(entry.level))
}

pub fn Entry.reading(self, drawdown: F64) -> Reading {
  Reading { distance: @distance, time: @time, drawdown }
}

// Takes the whole input, which may begin with a byte-order mark.
pub fn parse_entries(input: [u8]) -> List<Entry> {
  var entries = List<Entry>(), may_be_header = true
  for at, line in input[pieces.skip_mark(input)..].lines() {
    if has_lone_cr(line.trim_start()) { fail BadLine { number: at + 1, reason: :lone_cr } }

    content = line.cut('#').0.trim()
    if content.is_empty() { continue }
    is_header = may_be_header and not content.any(byte => byte.is_digit())
    may_be_header = false
    if not is_header { entries.push(parse_entry(content, at + 1)) }
  }

  entries
}

fn parse_entry(content: [u8], number: Int) -> Entry {
  if may_have_decimal_comma(content) { fail BadLine { number, reason: :decimal_comma } }

  (first, after_first) = cut_field(content)
  (second, third) = cut_field(after_first)
  (some(distance), some(time), some(level)) = (
    first.to_float(),
    second.to_float(),
    third.to_float(),
  ) else fail BadLine { number, reason: :not_three_numbers }

  if not (distance > 0.0) { fail BadLine { number, reason: :bad_distance } }
  if not (time >= 0.0) { fail BadLine { number, reason: :bad_time } }
  Entry { number, distance, time, level }
}

// Is it two numbers, if its only comma is taken as a point?
fn may_have_decimal_comma(content: [u8]) -> Bool {
  if content.count(byte => byte == ',') != 1 { return false }
  pointed = content.replace(",", ".")
  pointed.words().count() == 2 and pointed.words().all(word => word.to_float() is not none)
}

const field_bytes = ascii_set_where(byte => not byte.is_space() and byte != ',')

// Returns the first field, and all that follows the spaces, tabs or comma after it.
fn cut_field(text: [u8]) -> ([u8], [u8]) {
  size = text.skip(0, field_bytes)
  rest = text[size..].trim()
  (text[..size], (rest.strip_prefix(",") else rest).trim())
}
