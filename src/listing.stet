// The text of a sweep's results: a line "u r/B W" for each observation.
import ./grid { Point }
import ./numerals { Numerals, Slot, capacity, room }

const longest_line = 3 * (numerals.longest + 1)

pub fn text(points: [Point], values: [F64]) -> List<u8> {
  require values.size == points.size

  var out = List<u8>(), size = 0, columns = Columns {}
  out.reserve(points.size * longest_line + room)
  for start in 0..points.size by capacity {
    end = min(start + capacity, points.size)
    out.grow_to(size + (end - start) * longest_line + room, 0)
    size += columns.write(points[start..end], values[start..end], edit out[size..])
  }

  out.truncate(size)
  out
}

type Columns {
  u: Numerals = Numerals(),
  r_over_b: Numerals = Numerals(),
  value: Numerals = Numerals(),
  middle: Middle = Middle(0.0),
}

// What stands between u and W. A well has one r/B, so this seldom changes.
data Middle { r_over_b: F64, bytes: [u8; room], size: MiddleSize }
type MiddleSize = Int where 0 <= it <= numerals.longest + 2

fn Middle.new(r_over_b: F64) -> Middle {
  spaced = " {r_over_b} "
  var bytes = [u8(0); room]
  bytes[..spaced.size].copy_from(spaced.bytes)
  Middle { r_over_b, bytes, size: spaced.size }
}

// Writes a block of lines at the start of `out`, and returns their size.
simd fn Columns.write(edit self, points: [Point], values: [F64], edit out: [u8]) -> Size {
  require 1 <= points.size <= capacity, values.size == points.size

  shared = points[0].r_over_b
  var others = 0
  for at, point in points {
    @u.numbers[at] = point.u
    @value.numbers[at] = values[at]
    others += Int(point.r_over_b != shared)
  }

  @u.spell()
  @value.spell()
  if others == 0 {
    if @middle.r_over_b != shared { @middle = Middle(shared) }
    middle = @middle
    return write_lines(@u, @value, points.size, edit out, (_, edit gap) => {
      gap.copy_from(middle.bytes)
      middle.size
    })
  }

  for at, point in points { @r_over_b.numbers[at] = point.r_over_b }
  @r_over_b.spell()
  write_lines(@u, @value, points.size, edit out, (slot, edit gap) => {
    var numeral = [u8(0); room]
    size = @r_over_b.write(slot, edit numeral)
    gap[0] = ' '
    gap[1..].copy_from(numeral[..room - 1])
    gap[size + 1] = ' '
    size + 2
  })
}

inline fn write_lines(
  u: Numerals,
  value: Numerals,
  count: Int,
  edit out: [u8],
  write_middle: fn(Slot, edit [u8]) -> MiddleSize,
) -> Size {
  require 0 <= count <= capacity

  var size: Size = 0
  for slot in 0..count {
    edit line = out[size..][..longest_line + room]
    var at: Int = u.write(slot, edit line[..room])
    at += write_middle(slot, edit line[at..][..room])
    at += value.write(slot, edit line[at..][..room])
    line[at] = '\n'
    size += at + 1
  }

  size
}
