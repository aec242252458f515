// Reads a sweep from text: a line for each observation, with u and then r/B.
import ./grid { Point }
import ./runs

pub data BadLine { number: Int, reason: Reason }
pub type Reason = not_two_numbers | outside(grid.OutsideDomain)

pub BadLine is Shown {
  fn text(self) -> LogLine {
    match @reason {
      :not_two_numbers => "line {@number}: expected two numbers, u and r/B"
      :outside(problem) => "line {@number}: {problem}"
    }
  }
}

const whitespace = ascii_set_where(byte => byte.is_space())

// Returns none for a line that's blank or a comment. Spaces, tabs or a comma part the numbers.
pub fn parse_line(line: [u8], number: Int) -> Point? {
  content = line.cut('#').0.trim()
  if content.is_empty() { return none }

  // A third field stays in the second, which then isn't a number.
  (first, second) = if content.has(',') { content.cut(',') } else { content.cut_in(whitespace) }
  (some(u), some(r_over_b)) = (first.trim().to_float(), (second else []).trim().to_float())
    else fail BadLine { number, reason: :not_two_numbers }

  grid.point(u, r_over_b) catch problem { fail BadLine { number, reason: :outside(problem) } }
}

// The observations in some whole lines.
pub data Parsed { points: List<Point>, line_count: Size }

// The lines are numbered from 1. The last needn't have a newline.
pub fn parse(text: [u8]) -> Parsed {
  starts = runs.line_starts(text)
  var points = List<Point>(), block = runs.Block()
  points.reserve(starts.size)
  each_run(text, starts, (point, ending, rest) => {
    points.push(point)
    block.read_run(text, rest, ending else return 0, point.r_over_b, edit points)
  })

  Parsed { points, line_count: starts.size }
}

// Fails as `parse` does, but is quicker, as it only returns the number of lines.
pub fn check(text: [u8]) -> Size {
  starts = runs.line_starts(text)
  each_run(text, starts, (_, ending, rest) => runs.count_good(text, rest, ending else return 0))
  starts.size
}

// Passes `follow` an observation, its line's ending and the starts of the later lines. It returns
// how many of those it has dealt with, and the parsing goes on after them.
inline fn each_run(text: [u8], starts: [Size], follow: fn(Point, runs.Ending?, [Size]) -> Size) {
  var done: Size = 0
  while done < starts.size {
    line = text[starts[done]..starts.get(done + 1) else text.size]
    done += 1
    point = parse_line(line, done) else continue
    done += follow(point, runs.ending_of(line), starts[done..])
  }
}
