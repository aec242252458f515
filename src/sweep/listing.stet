// The text of a sweep's results: a line "u r/B W" for each observation.
import ../well_function/grid { Point }
import ./fast_spelling { Count, Length, Numerals, Slot, Spelled, capacity, room }

const longest_line = 3 * (fast_spelling.longest + 1)

pub fn text(points: [Point], values: [F64]) -> List<u8> {
  require values.size == points.size

  var out = List<u8>(), size = 0, columns = Columns {}
  out.reserve(points.size * longest_line + room)
  for start in 0..points.size by capacity {
    end = min(start + capacity, points.size)
    out.grow_to(size + (end - start) * longest_line + room, 0)
    size += columns.write(points[start..end], values[start..end], edit out[size..])
  }

  out.truncate(size)
  out
}

type Columns {
  u: Numerals = Numerals(),
  r_over_b: Numerals = Numerals(),
  value: Numerals = Numerals(),

  // A well has one r/B, so the last one is kept.
  shared: F64 = 0.0,
  shared_numeral: Spelled = Spelled.of("0"),
}

// Writes a block of lines at the start of `out`, and returns their size.
simd fn Columns.write(edit self, points: [Point], values: [F64], edit out: [u8]) -> Size {
  require 1 <= points.size <= capacity, values.size == points.size

  shared = points[0].r_over_b
  var others = 0
  for at, point in points {
    @u.numbers[at] = point.u
    @value.numbers[at] = values[at]
    others += Int(point.r_over_b != shared)
  }

  @u.spell(points.size)
  @value.spell(points.size)
  if others == 0 {
    if @shared != shared {
      (@shared, @shared_numeral) = (shared, Spelled.of("{shared}"))
    }

    return @write_sharing(points.size, edit out)
  }

  for at, point in points { @r_over_b.numbers[at] = point.r_over_b }
  @r_over_b.spell(points.size)
  @write_lines(points.size, edit out, (slot, edit gap) => @r_over_b.write(slot, edit gap))
}

simd fn Columns.write_sharing(self, count: Count, edit out: [u8]) -> Size {
  numeral = @shared_numeral
  @write_lines(count, edit out, (_, edit gap) => numeral.write(edit gap))
}

inline fn Columns.write_lines(
  self,
  count: Count,
  edit out: [u8],
  write_r_over_b: fn(Slot, edit [u8]) -> Length,
) -> Size {
  var size: Size = 0
  for slot in 0..count {
    edit line = out[size..][..longest_line + room]
    first = @u.write(slot, edit line[..room])
    line[first] = ' '
    second = first + 1 + write_r_over_b(slot, edit line[first + 1..][..room])
    line[second] = ' '
    third = second + 1 + @value.write(slot, edit line[second + 1..][..room])
    line[third] = '\n'
    size += third + 1
  }

  size
}
