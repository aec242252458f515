// What the claims on reading a sweep mean, and the lemmas that they need.
part of observations

spec fn is_blank(line: [u8]) -> Bool {
  content = line.trim_start_chars(whitespace)
  content.size == 0 or content[0] == '#'
}

// Is it just one line, and blank or a point in the domain, as the library reads its numbers?
spec fn is_good(line: [u8]) -> Bool {
  opaque

  content = line.trim_start_chars(whitespace)
  size = runs.numeral_size(content)
  if has_lone_cr(content[size..]) { return false }

  is_blank(line)
    or (is_u(content[..size])
      and r_over_b_in(content[size..]) is some(r_over_b)
      and 0.0 <= r_over_b < 512.0)
}

spec fn is_u(numeral: [u8]) -> Bool { numeral.to_float() is some(u) and 0.0 < u < 512.0 }

// The number that the line begins with, as the library reads it.
spec fn u_in(line: [u8]) -> F64? {
  content = line.trim_start_chars(whitespace)
  content[..runs.numeral_size(content)].to_float()
}

// The lines are numbered from 1.
spec fn line_at(text: [u8], bounds: [Size], number: Int) -> [u8] {
  if 0 < number < bounds.size and bounds[number - 1] <= bounds[number] <= text.size {
    text[bounds[number - 1]..bounds[number]]
  } else {
    []
  }
}

spec fn are_good(text: [u8], bounds: [Size], count: Int) -> Bool {
  every number in 1..=count { is_good(line_at(text, bounds, number)) }
}

// The library has no claims on how it reads a number's bytes, so this much has to be supposed: that
// where a line begins with a decimal from 1e-300 to 500, it reads that as a number in the domain.
spec fn library_is_sound(text: [u8], bounds: [Size]) -> Bool {
  every number in 1..bounds.size { is_read_soundly(line_at(text, bounds, number)) }
}

spec fn is_read_soundly(line: [u8]) -> Bool {
  opaque

  numeral = line[..runs.numeral_size(line)]
  not decimal_syntax.is_safe(numeral) or is_u(numeral)
}

// A line that has the same ending as a good one is good if its u is.
proof fn run_is_good(first: [u8], ending: runs.Ending, line: [u8]) {
  require is_good(first),
    runs.numeral_size(first) > 0,
    first[runs.numeral_size(first)..] == ending.bytes()
  claim if ending.follows_safe(line) and is_read_soundly(line) { is_good(line) }
}

// Does the line have a numeral for u, and then this point's r/B?
spec fn is_read_from(line: [u8], point: Point) -> Bool {
  opaque

  content = line.trim_start_chars(whitespace)
  size = runs.numeral_size(content)
  (is_u(content[..size]) or decimal_syntax.is_decimal(content[..size]))
    and r_over_b_in(content[size..]) is some(r_over_b)
    and identical(r_over_b, point.r_over_b)
}

// The number of observations in the first `count` lines.
spec fn observed(text: [u8], bounds: [Size], count: Int) -> Int {
  claim result >= 0

  if count <= 0 { return 0 }
  observed(text, bounds, count - 1) + if is_blank(line_at(text, bounds, count)) { 0 } else { 1 }
}

// Are these the points of the first `count` lines, in order?
spec fn are_read(text: [u8], bounds: [Size], count: Int, points: [Point]) -> Bool {
  points.size == observed(text, bounds, count) and every number in 1..=count {
    (line, at) = (line_at(text, bounds, number), observed(text, bounds, number - 1))
    is_blank(line) or (at < points.size and is_read_from(line, points[at]))
  }
}

// A line that has the same ending as an observation's has the same r/B.
proof fn run_is_read(
  first: [u8],
  first_point: Point,
  ending: runs.Ending,
  line: [u8],
  point: Point,
) {
  require is_read_from(first, first_point),
    runs.numeral_size(first) > 0,
    first[runs.numeral_size(first)..] == ending.bytes()
  require ending.follows_decimal(line), identical(point.r_over_b, first_point.r_over_b)
  claim not is_blank(line) and is_read_from(line, point)
}
