// The plain versions of what has been tuned. The tests require the same answers of both.
import ../bad_line { BadLine }
import ../well_function/grid { Point }
import ./observations { Parsed }

pub fn parse(text: [u8]) -> Parsed {
  var points = List<Point>()
  lines = text.lines()
  for at, line in lines {
    if parse_line(line, at + 1) is some(point) { points.push(point) }
  }

  Parsed { points, line_count: lines.size }
}

fn parse_line(line: [u8], number: Int) -> Point? {
  if line.trim().has('\r') { fail BadLine { number, reason: :lone_cr } }

  content = line.cut('#').0.trim()
  if content.is_empty() { return none }

  fields = if content.has(',') { content.split(',').list() } else { content.words().list() }
  [some(u), some(r_over_b)] = fields.map(field => field.trim().to_float())[..]
    else fail BadLine { number, reason: :not_two_numbers }

  grid.point(u, r_over_b) catch problem { fail BadLine { number, reason: :outside(problem) } }
}

pub fn listing(points: [Point], values: [F64]) -> Text {
  var text = ""
  for at, point in points { text.add("{point.u} {point.r_over_b} {values[at]}\n") }
  text
}
