// Reads a run of lines that differ only in u, as one well's readings do, many lines at a time.
//
// It stops at any line that it isn't sure of, good or bad, and leaves that to the plain parser.
import masks
import ./elementary { tabulate }
import ./grid { Point }
import ./powers
import ./wide { Wide }

const width = 32

// All that follows u on a line, up to and including the newline.
// The mask has a bit for each of its bytes.
pub type Ending { bytes: [u8; width], mask: u32 }
type EndingSize = Int where 1 <= it <= width

const numeral_bytes = ascii_set("0123456789.eE+-")
const separators = ascii_set(" \t,")

// The line has to be one that holds an observation. Then so does any numeral with the same ending,
// and its r/B is the same.
pub fn ending_of(line: [u8]) -> Ending? {
  start = line.skip(0, numeral_bytes)
  size = try EndingSize.of(line.size - start)
  if start == 0 or not separators.has(line[start]) or line[line.size - 1] != '\n' { return none }

  var bytes = [u8(0); width]
  bytes[..size].copy_from(line[start..])
  Ending { bytes, mask: u32.max_value() >> (width - size) }
}

// A numeral's digits are padded with zeros to this many, and read as an integer.
const most_digits = 24

// A line is only looked at if the text has this many bytes from its start.
const window_size = 80

const capacity = 64
const lanes = 16
type Count = Int where 0 <= it <= capacity

// The numerals of a block of lines.
pub type Block {
  digits: [u8; width * capacity] = [0; width * capacity],
  scales: [Wide; capacity] = [Wide(0.0); capacity],
  numbers: [F64; capacity] = [0.0; capacity],
}

pub fn Block.new() -> Block { Block {} }

// Adds a point for each line of a run, and returns their number. The lines begin at `starts`.
pub fn Block.read_run(
  edit self,
  text: [u8],
  starts: [Size],
  ending: Ending,
  r_over_b: F64,
  edit points: List<Point>,
) -> Size {
  var total: Size = 0
  for some_starts in starts.chunks(capacity) {
    count = @convert(@scan(text, some_starts, ending), r_over_b, edit points)
    total += count
    if count < capacity { break }
  }

  total
}

// 32 bytes of all ones, and then 32 of zeros. A slice of it picks out the start of a row.
const stencil: [u8; 2 * width] = tabulate(k => if k < width { 0xff } else { 0 })

// A numeral has `count` digits, `whole` of them before its point. Its value is those digits, padded
// to `most_digits`, times 10^exponent.
data Shape { whole: DigitCount, count: DigitCount, exponent: powers.Exponent }
type DigitCount = Int where 0 <= it <= most_digits

// Returns none unless the window begins with a numeral and then the ending.
inline fn shape_of(window: [u8], ending: Ending) -> Shape? {
  require window.size == window_size

  marks = ~masks.bitmask_x32(k => window[k].is_digit())

  // Most numerals are like 0.0123.
  if marks & 3 == 2 and window[1] == '.' {
    end = (marks & ~3).trailing_zeros()
    if end <= most_digits + 1 and ending.is_at(window, end) {
      return Shape { whole: 1, count: end - 1, exponent: 1 - most_digits }
    }
  }

  whole = marks.trailing_zeros()
  has_point = window[whole] == '.'
  var end = (if has_point { marks & (marks -% 1) } else { marks }).trailing_zeros()
  count = end - Int(has_point)
  if not (1 <= count <= most_digits and whole <= most_digits) { return none }

  var exponent: powers.Exponent = whole - most_digits
  if window[end] | 0x20 == 'e' {
    (written, size) = try read_exponent(window[end + 1..][..4])
    exponent = try powers.Exponent.of(exponent + written)
    end += 1 + size
  }

  if ending.is_at(window, end) { Shape { whole, count, exponent } } else { none }
}

inline fn Ending.is_at(self, window: [u8], at: Int) -> Bool {
  require 0 <= at <= window.size - width

  ~masks.bitmask_x32(k => window[at + k] == @bytes[k]) & @mask == 0
}

// Returns the number of lines in a run that are sure to be good, without working out their values.
pub simd fn count_good(text: [u8], starts: [Size], ending: Ending) -> Size {
  for number, start in starts {
    if start > text.size - window_size { return number }

    window = text[start..][..window_size]
    shape = shape_of(window, ending) else return number

    first_nonzero = masks.bitmask_x32(k => i8.wrap(window[k]) > '0').trailing_zeros()
    is_positive = first_nonzero < shape.count + Int(shape.whole < shape.count)
    magnitude = shape.exponent + most_digits
    if not (is_positive and (magnitude <= 2 or is_below_500(window, shape))) { return number }
  }

  starts.size
}

inline fn is_below_500(window: [u8], shape: Shape) -> Bool {
  shape.exponent + most_digits == 3 and window[0].is_digit() and window[0] < '5'
}

// Takes lines apart until one doesn't fit, and returns their number.
simd fn Block.scan(edit self, text: [u8], starts: [Size], ending: Ending) -> Count {
  require starts.size <= capacity

  for slot, start in starts {
    if start > text.size - window_size { return slot }

    window = text[start..][..window_size]
    Shape { whole, count, exponent } = shape_of(window, ending) else return slot
    @scales[slot] = powers.of_ten(exponent)
    (is_whole, is_digit) = (stencil[width - whole..][..width], stencil[width - count..][..width])
    for k in 0..width {
      digit = (window[k] & is_whole[k]) | (window[k + 1] & ~is_whole[k])
      @digits[width * slot + k] = digit & is_digit[k] & 0xf
    }
  }

  starts.size
}

// Reads a sign, if there is one, and up to three digits. Returns the number and its size in bytes.
inline fn read_exponent(text: [u8]) -> (Int, Int)? {
  require text.size == 4

  start = Int(text[0] == '-' or text[0] == '+')
  var value = 0, end = start
  while end < start + 3 and text[end].is_digit() {
    value = 10 * value + Int(text[end] - '0')
    end += 1
  }

  if end == start { return none }
  (if text[0] == '-' { -value } else { value }, end)
}

const two_to_52 = 4503599627370496.0

// Unlike F64(n), this is vectorized.
inline fn to_float(n: u32) -> F64 { F64.from_bits(two_to_52.bits() | u64(n)) - two_to_52 }

// The product is good to 1e-29 of itself.
const margin = 1e-27

// Adds a point for each line that was scanned, up to the first whose u is a close call or is
// outside the domain. Returns their number.
simd fn Block.convert(edit self, scanned: Count, r_over_b: F64, edit points: List<Point>) -> Count {
  var count: Count = scanned
  for start in 0..scanned by lanes {
    good = @convert_row(start)
    if good < lanes {
      count = min(start + good, scanned)
      break
    }
  }

  for u in @numbers[..count] { points.push(Point { u, r_over_b }) }
  count
}

// Returns how many of the row's numbers come before the first that can't be used.
inline fn Block.convert_row(edit self, start: Int) -> Int {
  require 0 <= start <= capacity - lanes

  var eights = [u32(0); 4 * lanes]
  for quarter in 0..4 {
    digits = @digits[width * (start + 4 * quarter)..][..4 * width]
    var twos = [i16(0); 64], fours = [i32(0); 32]
    for k in 0..64 { twos[k] = i16((digits.load_le16(2 * k) *% 0xa01) >> 8) }
    for k in 0..32 { fours[k] = i32(twos[2 * k]) * 100 + i32(twos[2 * k + 1]) * 1 }
    for k in 0..16 {
      eights[16 * quarter + k] =
        u32.wrap(i32(i16.wrap(fours[2 * k])) * 10_000 + i32(i16.wrap(fours[2 * k + 1])))
    }
  }

  var least = [0.0; lanes], most = [0.0; lanes]
  for lane in 0..lanes {
    top = to_float(eights[4 * lane])
    first = top * 1e16
    second = to_float(eights[4 * lane + 1]) * 1e8
    sum = first + second
    lost = (second - (sum - first)) + top.mul_add(1e16, -first) + to_float(eights[4 * lane + 2])
    high = sum + lost
    low = lost - (high - sum)

    scale = @scales[start + lane]
    product = high * scale.high
    remainder = low.mul_add(scale.high, high.mul_add(scale.low, high.mul_add(scale.high, -product)))
    least[lane] = product + product.mul_add(-margin, remainder)
    most[lane] = product + product.mul_add(margin, remainder)
    @numbers[start + lane] = least[lane]
  }

  masks
    .bitmask_x16(lane => {
      not ((least[lane] == most[lane]) & (least[lane] > 0.0) & (least[lane] < grid.axis_end))
    })
    .trailing_zeros()
}

// Where each line begins.
pub simd fn line_starts(text: [u8]) -> List<Size> {
  var starts = List<Size>.filled(text.size / 32 + 72, 0), count: Size = 1, at: Size = 0
  while at + 64 <= text.size {
    if count + 64 > starts.size { starts.grow_by(starts.size, 0) }
    var row = [u8(0); 64]
    for k in 0..64 { row[k] = text[at + k] }
    var newlines = masks.bitmask_x64(k => row[k] == '\n')
    edit found = starts[count..][..64]
    total = newlines.count_ones()

    // The first two are stored whether they're there or not, since that's quicker than asking.
    for k in 0..2 {
      found[k] = at + 1 + masks.first_set_bit(newlines)
      newlines = masks.clear_first_set_bit(newlines)
    }

    for k in 2..total {
      found[k] = at + 1 + masks.first_set_bit(newlines)
      newlines = masks.clear_first_set_bit(newlines)
    }

    count += total
    at += 64
  }

  starts.truncate(count)
  for k in at..text.size {
    if text[k] == '\n' { starts.push(k + 1) }
  }

  if starts.last() == text.size { starts.pop() }
  starts
}
