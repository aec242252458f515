// Reads a sweep from text: a line for each observation, with u and then r/B.
import ../bad_line { BadLine, has_lone_cr }
import ../well_function/grid { Point }
import ./decimal_syntax
import ./lines
import ./runs

part proofs/observations

const whitespace = ascii_set_where(byte => byte.is_space())

// Returns none for a line that's blank or a comment. Spaces, tabs or a comma part the numbers.
pub fn parse_line(line: [u8], number: Int) -> Point? {
  claim if fails bad { bad.number == number }
  claim succeeds == is_good(line)
  claim if succeeds { (result is none) == is_blank(line) }
  claim if succeeds and result is some(point) {
    is_read_from(line, point) and u_in(line) is some(u) and identical(point.u, u)
  }

  content = line.trim_start_chars(whitespace)
  size = content.skip(0, runs.numeral_bytes)
  if has_lone_cr(content[size..]) { fail BadLine { number, reason: :lone_cr } }
  if content.is_empty() or content[0] == '#' { return none }

  (some(u), some(r_over_b)) = (content[..size].to_float(), r_over_b_in(content[size..]))
    else fail BadLine { number, reason: :not_two_numbers }

  grid.point(u, r_over_b) catch problem { fail BadLine { number, reason: :outside(problem) } }
}

// Reads all that follows u. A third field stays in the second, which then isn't a number.
fn r_over_b_in(ending: [u8]) -> F64? {
  rest = ending.cut('#').0.trim()
  (rest.strip_prefix(",") else rest).trim().to_float()
}

// The observations in some whole lines.
pub data Parsed { points: List<Point>, line_count: Size }

// The lines are numbered from 1. The last needn't have a newline.
pub fn parse(text: [u8]) -> Parsed {
  spec all = lines.bounds(text)
  claim if succeeds { result.line_count == all.size - 1 }
  claim never panics
  claim terminates

  // It refuses no good line.
  claim if fails bad {
    0 < bad.number < all.size and not is_good(line_at(text, all, bad.number))
  }

  // Each line that isn't blank gives one point, in its turn, and there are no other points.
  claim if succeeds { are_read(text, all, result.line_count, result.points) }

  bounds = lines.bounds(text)
  var points = List<Point>(), block = runs.Block(), done: Size = 0
  points.reserve(bounds.size)
  while done < bounds.size - 1 {
    invariant done < bounds.size and are_read(text, bounds, done, points)

    done += 1
    point = parse_line(line_of(text, bounds, done), done) else continue
    points.push(point)
    ending = ending_after(text, bounds, done) else continue
    spec before = points
    prove are_read(text, bounds, done, before)
    count = block.read_run(text, bounds[done..], ending, point.r_over_b, edit points)
    prove every number in done + 1..=done + count {
      not is_blank(line_at(text, bounds, number))
        and is_read_from(line_at(text, bounds, number), points[before.size + number - done - 1])
    } by {
      prove ending.ends_line(text, bounds[done..][number - done - 1], bounds[done..][number - done])
      run_is_read(
        line_at(text, bounds, done),
        point,
        ending,
        line_at(text, bounds, number),
        points[before.size + number - done - 1],
      )
    }

    prove every number in done..=done + count {
      observed(text, bounds, number) == before.size + number - done
    }

    done += count
  }

  Parsed { points, line_count: done }
}

// Fails as `parse` does, but is quicker, as it only returns the number of lines.
pub fn check(text: [u8]) -> Size {
  spec all = lines.bounds(text)
  claim if succeeds { result == all.size - 1 }
  claim never panics

  // It passes no bad line, and the line that it refuses is the first bad one.
  claim if fails bad {
    0 < bad.number < all.size and not is_good(line_at(text, all, bad.number))
  }

  claim if library_is_sound(text, all) and succeeds { are_good(text, all, result) }
  claim if library_is_sound(text, all) {
    if fails bad { are_good(text, all, bad.number - 1) }
  }

  bounds = lines.bounds(text)
  var done: Size = 0
  while done < bounds.size - 1 {
    invariant done < bounds.size
    invariant if library_is_sound(text, bounds) { are_good(text, bounds, done) }

    done += 1
    if parse_line(line_of(text, bounds, done), done) is none { continue }
    ending = ending_after(text, bounds, done) else continue
    count = runs.count_good(text, bounds[done..], ending)
    prove every number in done + 1..=done + count {
      if is_read_soundly(line_at(text, bounds, number)) { is_good(line_at(text, bounds, number)) }
    } by {
      prove ending.follows_safe(
        text[bounds[done..][number - done - 1]..bounds[done..][number - done]]
      )
      run_is_good(line_at(text, bounds, done), ending, line_at(text, bounds, number))
    }

    done += count
  }

  done
}

// What passes the first reading of a file can be parsed at the second.
pub proof fn what_is_checked_is_parsed(text: [u8]) {
  claim if library_is_sound(text, lines.bounds(text)) and check(text) returns line_count {
    parse(text) succeeds and parse(text).line_count == line_count
  }
}

fn line_of(text: [u8], bounds: [Size], number: Size) -> [u8] {
  text[bounds[number - 1]..bounds[number]]
}

// The ending of the run that follows an observation's line, if one does.
fn ending_after(text: [u8], bounds: [Size], number: Size) -> runs.Ending? {
  if number == bounds.size - 1 { return none }
  runs.shared_ending(line_of(text, bounds, number), line_of(text, bounds, number + 1))
}
