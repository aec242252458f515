// Reads a sweep from text: a line for each observation, with u and then r/B.
import ./grid { Point }
import ./lines
import ./runs

pub data BadLine { number: Int, reason: Reason }
pub type Reason = not_two_numbers | outside(grid.OutsideDomain)

pub BadLine is Shown {
  fn text(self) -> LogLine {
    match @reason {
      :not_two_numbers => "line {@number}: expected two numbers, u and r/B"
      :outside(problem) => "line {@number}: {problem}"
    }
  }
}

const whitespace = ascii_set_where(byte => byte.is_space())

// Returns none for a line that's blank or a comment. Spaces, tabs or a comma part the numbers.
pub fn parse_line(line: [u8], number: Int) -> Point? {
  content = line.cut('#').0.trim()
  if content.is_empty() { return none }

  // A third field stays in the second, which then isn't a number.
  (first, second) = if content.has(',') { content.cut(',') } else { content.cut_in(whitespace) }
  (some(u), some(r_over_b)) = (first.trim().to_float(), (second else []).trim().to_float())
    else fail BadLine { number, reason: :not_two_numbers }

  grid.point(u, r_over_b) catch problem { fail BadLine { number, reason: :outside(problem) } }
}

// The observations in some whole lines.
pub data Parsed { points: List<Point>, line_count: Size }

// The lines are numbered from 1. The last needn't have a newline.
pub fn parse(text: [u8]) -> Parsed {
  bounds = lines.bounds(text)
  var points = List<Point>(), block = runs.Block(), done: Size = 0
  points.reserve(bounds.size)
  while done < bounds.size - 1 {
    done += 1
    point = parse_line(line_of(text, bounds, done), done) else continue
    points.push(point)
    ending = ending_after(text, bounds, done) else continue
    done += block.read_run(text, bounds[done..], ending, point.r_over_b, edit points)
  }

  Parsed { points, line_count: done }
}

// Fails as `parse` does, but is quicker, as it only returns the number of lines.
pub fn check(text: [u8]) -> Size {
  bounds = lines.bounds(text)
  var done: Size = 0
  while done < bounds.size - 1 {
    done += 1
    if parse_line(line_of(text, bounds, done), done) is none { continue }
    ending = ending_after(text, bounds, done) else continue
    done += runs.count_good(text, bounds[done..], ending)
  }

  done
}

fn line_of(text: [u8], bounds: [Size], number: Size) -> [u8] {
  text[bounds[number - 1]..bounds[number]]
}

// The ending of the run that follows an observation's line, if one does.
fn ending_after(text: [u8], bounds: [Size], number: Size) -> runs.Ending? {
  if number == bounds.size - 1 { return none }
  runs.shared_ending(line_of(text, bounds, number), line_of(text, bounds, number + 1))
}
