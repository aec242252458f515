// Reads a sweep from text: a line for each observation, with u and then r/B.
import ./decimals
import ./grid { Point }
import ./lines
import ./runs

pub data BadLine { number: Int, reason: Reason }
pub type Reason = not_two_numbers | outside(grid.OutsideDomain)

pub BadLine is Shown {
  fn text(self) -> LogLine {
    match @reason {
      :not_two_numbers => "line {@number}: expected two numbers, u and r/B"
      :outside(problem) => "line {@number}: {problem}"
    }
  }
}

// Returns none for a line that's blank or a comment. Spaces, tabs or a comma part the numbers.
pub fn parse_line(line: [u8], number: Int) -> Point? {
  claim if fails bad { bad.number == number }
  claim succeeds == is_good(line)
  claim if succeeds { (result is none) == is_blank(line) }

  content = line.trim_start()
  if content.is_empty() or content[0] == '#' { return none }

  size = content.skip(0, runs.numeral_bytes)
  (some(u), some(r_over_b)) = (content[..size].to_float(), r_over_b_in(content[size..]))
    else fail BadLine { number, reason: :not_two_numbers }

  grid.point(u, r_over_b) catch problem { fail BadLine { number, reason: :outside(problem) } }
}

// Reads all that follows u. A third field stays in the second, which then isn't a number.
fn r_over_b_in(ending: [u8]) -> F64? {
  rest = ending.cut('#').0.trim()
  (rest.strip_prefix(",") else rest).trim().to_float()
}

spec fn is_blank(line: [u8]) -> Bool {
  content = line.trim_start()
  content.size == 0 or content[0] == '#'
}

// Is the line blank, or a point in the domain, as the library reads its numbers?
spec fn is_good(line: [u8]) -> Bool {
  opaque

  content = line.trim_start()
  size = runs.numeral_size(content)
  is_blank(line)
    or (is_u(content[..size])
      and r_over_b_in(content[size..]) is some(r_over_b)
      and 0.0 <= r_over_b < 512.0)
}

spec fn is_u(numeral: [u8]) -> Bool { numeral.to_float() is some(u) and 0.0 < u < 512.0 }

spec fn line_at(text: [u8], bounds: [Size], number: Int) -> [u8] {
  if 0 < number < bounds.size and bounds[number - 1] <= bounds[number] <= text.size {
    text[bounds[number - 1]..bounds[number]]
  } else {
    []
  }
}

// The library has no claims on how it reads a number's bytes, so this much has to be supposed: that
// where a line begins with a decimal from 1e-300 to 500, it reads that as a number in the domain.
spec fn library_is_sound(text: [u8], bounds: [Size]) -> Bool {
  every number in 1..bounds.size { is_read_soundly(line_at(text, bounds, number)) }
}

spec fn is_read_soundly(line: [u8]) -> Bool {
  opaque

  numeral = line[..runs.numeral_size(line)]
  not decimals.is_safe(numeral) or is_u(numeral)
}

// A line that has the same ending as a good one is good if its u is.
proof fn run_is_good(first: [u8], ending: runs.Ending, line: [u8]) {
  require is_good(first),
    runs.numeral_size(first) > 0,
    first[runs.numeral_size(first)..] == ending.bytes()
  claim if ending.follows_safe(line) and is_read_soundly(line) { is_good(line) }

  prove first.trim_start() == first and not is_blank(first)

  if ending.follows_safe(line) { prove line.trim_start() == line }
}

// The observations in some whole lines.
pub data Parsed { points: List<Point>, line_count: Size }

// The lines are numbered from 1. The last needn't have a newline.
pub fn parse(text: [u8]) -> Parsed {
  bounds = lines.bounds(text)
  var points = List<Point>(), block = runs.Block(), done: Size = 0
  points.reserve(bounds.size)
  while done < bounds.size - 1 {
    done += 1
    point = parse_line(line_of(text, bounds, done), done) else continue
    points.push(point)
    ending = ending_after(text, bounds, done) else continue
    done += block.read_run(text, bounds[done..], ending, point.r_over_b, edit points)
  }

  Parsed { points, line_count: done }
}

// Fails as `parse` does, but is quicker, as it only returns the number of lines.
pub fn check(text: [u8]) -> Size {
  spec all = lines.bounds(text)
  claim if succeeds { result == all.size - 1 }

  // It passes no bad line, and the line that it refuses is the first bad one.
  claim if fails bad {
    0 < bad.number < all.size and not is_good(line_at(text, all, bad.number))
  }

  claim if library_is_sound(text, all) and succeeds { are_good(text, all, result) }
  claim if library_is_sound(text, all) {
    if fails bad { are_good(text, all, bad.number - 1) }
  }

  bounds = lines.bounds(text)
  var done: Size = 0
  while done < bounds.size - 1 {
    invariant done < bounds.size
    invariant if library_is_sound(text, bounds) { are_good(text, bounds, done) }

    done += 1
    if parse_line(line_of(text, bounds, done), done) is none { continue }
    ending = ending_after(text, bounds, done) else continue
    count = runs.count_good(text, bounds[done..], ending)
    prove every number in done + 1..=done + count {
      if is_read_soundly(line_at(text, bounds, number)) { is_good(line_at(text, bounds, number)) }
    } by {
      prove ending.follows_safe(
        text[bounds[done..][number - done - 1]..bounds[done..][number - done]]
      )
      run_is_good(line_at(text, bounds, done), ending, line_at(text, bounds, number))
    }

    done += count
  }

  done
}

spec fn are_good(text: [u8], bounds: [Size], count: Int) -> Bool {
  every number in 1..=count { is_good(line_at(text, bounds, number)) }
}

fn line_of(text: [u8], bounds: [Size], number: Size) -> [u8] {
  text[bounds[number - 1]..bounds[number]]
}

// The ending of the run that follows an observation's line, if one does.
fn ending_after(text: [u8], bounds: [Size], number: Size) -> runs.Ending? {
  if number == bounds.size - 1 { return none }
  runs.shared_ending(line_of(text, bounds, number), line_of(text, bounds, number + 1))
}
