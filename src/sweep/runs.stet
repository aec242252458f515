// Reads a run of lines that differ only in u, as one well's readings do, many lines at a time.
//
// It stops at any line that it isn't sure of, good or bad, and leaves that to the plain parser.
import masks
import ../well_function/elementary { tabulate, two_to_52 }
import ../well_function/grid { Point }
import ../well_function/wide { Wide }
import ./decimal_syntax
import ./powers

part proofs/runs

// A numeral and an ending may each have this many bytes.
const width = 32
type EndingSize = Int where 1 <= it <= width

// All that follows u on a line, up to and including the newline. It's kept as a pattern for the 64
// bytes that a line ends with, which are digits and then the ending. A byte matches if it's above
// `least` by no more than `slack`.
pub type Ending { least: [u8; 2 * width], slack: [u8; 2 * width], size: EndingSize }
  claim every k in 0..2 * width {
    if k < 2 * width - @size { @least[k] == '0' and @slack[k] == 9 } else { @slack[k] == 0 }
  }
  claim separators.has(@least[2 * width - @size])

pub spec fn Ending.bytes(self) -> [u8] { @least[2 * width - @size..] }

pub const numeral_bytes = ascii_set("0123456789.eE+-")
const separators = ascii_set(" \t,")

pub spec fn numeral_size(line: [u8]) -> Int { line.skip(0, numeral_bytes) }

// Is the line a decimal, and then this ending?
pub spec fn Ending.follows_decimal(self, line: [u8]) -> Bool {
  opaque

  size = numeral_size(line)
  size > 0 and decimal_syntax.is_decimal(line[..size]) and line[size..] == @bytes()
}

// The same, of the line from `start` to `end`.
pub spec fn Ending.ends_line(self, text: [u8], start: Int, end: Int) -> Bool {
  0 <= start <= end <= text.size and @follows_decimal(text[start..end])
}

// Is the line's decimal also in the domain?
pub spec fn Ending.follows_safe(self, line: [u8]) -> Bool {
  @follows_decimal(line) and decimal_syntax.is_safe(line[..numeral_size(line)])
}

// Returns the ending that two lines share. The first has to hold an observation. Then so does any
// numeral with the same ending, and its r/B is the same.
pub fn shared_ending(line: [u8], next: [u8]) -> Ending? {
  claim if result is some(ending) {
    numeral_size(line) > 0 and line[numeral_size(line)..] == ending.bytes()
  }

  start = line.skip(0, numeral_bytes)
  size = try EndingSize.of(line.size - start)
  if start == 0 or not separators.has(line[start]) or not next.ends_with(line[start..]) {
    return none
  }

  var least = [u8('0'); 2 * width], slack = [u8(9); 2 * width]
  least[2 * width - size..].copy_from(line[start..])
  slack[2 * width - size..].fill(0)
  Ending { least, slack, size }
}

// A numeral's digits are padded with zeros to this many, and read as an integer.
const most_digits = 24

// A line is only looked at if the text has this many bytes from its start.
const window_size = 40

const capacity = 64
const lanes = 16
type Count = Int where 0 <= it <= capacity

// The numerals of a block of lines.
pub type Block {
  digits: [u8; width * capacity] = [0; width * capacity],
  scales: [Wide; capacity] = [Wide(0.0); capacity],
  numbers: [F64; capacity] = [0.0; capacity],
}

pub fn Block.new() -> Block { Block {} }

// Adds a point for each line of a run, and returns their number. The lines lie between `bounds`.
pub fn Block.read_run(
  edit self,
  text: [u8],
  bounds: [Size],
  ending: Ending,
  r_over_b: F64,
  edit points: List<Point>,
) -> Size {
  require bounds.size > 0
  proved require 0.0 <= r_over_b < grid.axis_end
  claim result < bounds.size and are_added(old points, points, result, r_over_b)
  claim every k in 0..result { ending.ends_line(text, bounds[k], bounds[k + 1]) }

  var total: Size = 0
  for first in 0..bounds.size by capacity {
    invariant total == first
      and total < bounds.size
      and are_added(old points, points, total, r_over_b)
    invariant every k in 0..total { ending.ends_line(text, bounds[k], bounds[k + 1]) }

    scanned = @scan(text, bounds[first..].first_items(capacity + 1), ending)
    count = @convert(scanned, r_over_b, edit points)
    prove every k in first..first + count { ending.ends_line(text, bounds[k], bounds[k + 1]) } by {
      prove bounds[first..].first_items(capacity + 1)[k - first] == bounds[k]
      prove bounds[first..].first_items(capacity + 1)[k - first + 1] == bounds[k + 1]
    }

    total += count
    if count < capacity { break }
  }

  total
}

// Has the list only grown, by this many points with this r/B?
pub spec fn are_added(before: [Point], after: [Point], count: Int, r_over_b: F64) -> Bool {
  after.size == before.size + count
    and (every k in 0..before.size { k < after.size and identical(after[k], before[k]) })
    and every k in before.size..after.size { identical(after[k].r_over_b, r_over_b) }
}

// What comes before a line's ending. `marks` has a bit for each byte of it that isn't a digit, and
// for each byte of the ending that's wrong.
data Numeral { size: NumeralSize, marks: u64 }
type NumeralSize = Int where 1 <= it <= width

// Do the marks pick out the bytes that aren't digits?
spec fn Numeral.is_marked(self, window: [u8]) -> Bool {
  window.size == window_size
    and every k in 0..@size { has_bit(@marks, k) == not ('0' <= window[k] <= '9') }
}

inline fn Ending.numeral_of(self, text: [u8], start: Size, end: Size) -> Numeral? {
  require end <= text.size
  claim if result is some(numeral) {
    start + window_size <= text.size
      and start + numeral.size + @size == end
      and numeral.is_marked(text[start..start + window_size])
      and (numeral.marks >> numeral.size != 0 or text[start + numeral.size..end] == @bytes())
  }

  size = try NumeralSize.of(end - start - @size)
  if end < 2 * width or start > text.size - window_size { return none }

  last = text[end - 2 * width..end]
  var row = [u8(0); 2 * width]
  for k in 0..2 * width { row[k] = last[k] -% @least[k] }
  Numeral { size, marks: masks.bitmask_x64(k => row[k] > @slack[k]) >> (2 * width - size - @size) }
}

// Is it like 0.0123, as most are?
inline fn Numeral.is_usual(self, window: [u8]) -> Bool {
  require window.size == window_size

  proved require @is_marked(window)
  claim if result {
    @marks >> @size == 0
      and Form { whole: 1, count: @size - 1, exponent: 1 - most_digits }.describes(window[..@size])
  }

  @marks == 2 and window[1] == '.' and 2 <= @size <= most_digits + 1
}

// A numeral has `count` digits, `whole` of them before its point. Its value is those digits, padded
// to `most_digits`, times 10^exponent.
data Form { whole: DigitCount, count: DigitCount, exponent: powers.Exponent }
type DigitCount = Int where 0 <= it <= most_digits

// Is the numeral a decimal of this form?
spec fn Form.describes(self, numeral: [u8]) -> Bool {
  end = decimal_syntax.mantissa_end(numeral)
  @count > 0
    and @whole == decimal_syntax.whole_size(numeral)
    and @count == (if end > @whole { end - 1 } else { end })
    and decimal_syntax.exponent_from(numeral, end) == @exponent + most_digits - @whole
}

// Returns none unless the numeral is digits, with or without a point and an exponent.
inline fn Numeral.form(self, window: [u8]) -> Form? {
  require window.size == window_size

  proved require @is_marked(window)
  claim if result is some(form) { @marks >> @size == 0 and form.describes(window[..@size]) }

  if @marks >> @size != 0 { return none }

  stops = @marks | (1 << @size)
  whole = try DigitCount.of(stops.trailing_zeros())
  has_point = window[whole] == '.'
  end = if has_point { masks.clear_first_set_bit(stops).trailing_zeros() } else { whole }
  count = try DigitCount.of(end - Int(has_point))
  if count == 0 { return none }
  spec numeral = window[..@size]
  prove whole <= end <= @size
  prove every k in 0..whole { '0' <= numeral[k] <= '9' }
  prove every k in whole + 1..end { '0' <= numeral[k] <= '9' }
  prove end == decimal_syntax.mantissa_end(numeral)
  if end == @size { return Form { whole, count, exponent: whole - most_digits } }
  if window[end] | 0x20 != 'e' { return none }

  (written, size) = try read_exponent(window[end + 1..][..4])
  if end + 1 + size != @size { return none }
  proof number_moves(
    window[end + 1..][..4],
    numeral,
    end + 1,
    Int(window[end + 1] == '-' or window[end + 1] == '+'),
    size,
  )
  Form { whole, count, exponent: try powers.Exponent.of(whole - most_digits + written) }
}

// Returns the number of lines in a run that are sure to be good, without working out their values.
pub simd fn count_good(text: [u8], bounds: [Size], ending: Ending) -> Size {
  require bounds.size > 0
  claim result < bounds.size
  claim every k in 0..result {
    bounds[k] <= bounds[k + 1] <= text.size and ending.follows_safe(text[bounds[k]..bounds[k + 1]])
  }

  for number in 0..bounds.size - 1 {
    numeral = ending.numeral_of(text, bounds[number], bounds[number + 1]) else return number
    window = text[bounds[number]..][..window_size]
    spec line = text[bounds[number]..bounds[number + 1]]
    if numeral.is_usual(window) and window[numeral.size - 1] > '0' {
      proof decimal_is_followed(ending, line, numeral.size)
      continue
    }

    form = numeral.form(window) else return number
    if not form.is_in_domain(window) { return number }
    prove decimal_syntax.is_safe(window[..numeral.size]) by {
      form_is_safe(form, window, numeral.size)
    }

    proof decimal_is_followed(ending, line, numeral.size)
  }

  bounds.size - 1
}

// Is the number above 0 and below 500?
inline fn Form.is_in_domain(self, window: [u8]) -> Bool {
  require window.size == window_size

  first_nonzero = masks.bitmask_x32(k => i8.wrap(window[k]) > '0').trailing_zeros()
  magnitude = @exponent + most_digits
  first_nonzero < @count + Int(@whole < @count)
    and (magnitude <= 2 or (magnitude == 3 and '0' <= window[0] < '5'))
}

// 32 bytes that keep a digit's value, and then 32 that keep nothing. A slice of it picks out the
// digits at the start of a row.
const stencil: [u8; 2 * width] = tabulate(k => if k < width { 0xf } else { 0 })

// Takes lines apart until one doesn't fit, and returns their number.
simd fn Block.scan(edit self, text: [u8], bounds: [Size], ending: Ending) -> Count {
  require 1 <= bounds.size <= capacity + 1
  claim result < bounds.size
  claim every k in 0..result { ending.ends_line(text, bounds[k], bounds[k + 1]) }

  for slot in 0..bounds.size - 1 {
    invariant every k in 0..slot { ending.ends_line(text, bounds[k], bounds[k + 1]) }

    numeral = ending.numeral_of(text, bounds[slot], bounds[slot + 1]) else return slot
    window = text[bounds[slot]..][..window_size]
    edit digits = @digits[width * slot..][..width]
    if numeral.is_usual(window) {
      counted = stencil[width - (numeral.size - 1)..][..width]
      for k in 0..width { digits[k] = window[k + 1] & counted[k] }
      digits[0] = window[0] & 0xf
      @scales[slot] = powers.of_ten(1 - most_digits)
    } else {
      Form { whole, count, exponent } = numeral.form(window) else return slot
      (before, counted) = (stencil[width - whole..][..width], stencil[width - count..][..width])
      for k in 0..width {
        digits[k] = ((window[k] & before[k]) | (window[k + 1] & ~before[k])) & counted[k]
      }

      @scales[slot] = powers.of_ten(exponent)
    }

    spec line = text[bounds[slot]..bounds[slot + 1]]
    prove line[..numeral.size] == window[..numeral.size]
    proof decimal_is_followed(ending, line, numeral.size)
  }

  bounds.size - 1
}

// Reads a sign, if there is one, and up to three digits. Returns the number and its size in bytes.
inline fn read_exponent(text: [u8]) -> (Int, Int)? {
  require text.size == 4
  claim if result is some((value, size)) {
    sign = Int(text[0] == '-' or text[0] == '+')
    sign < size <= 4
      and (every k in sign..size { '0' <= text[k] <= '9' })
      and value
        == (if text[0] == '-' { -1 } else { 1 }) * decimal_syntax.number_in(text, sign, size)
  }

  start = Int(text[0] == '-' or text[0] == '+')
  var value = 0, end = start
  while end < start + 3 and text[end].is_digit() {
    value = 10 * value + Int(text[end] - '0')
    end += 1
  }

  if end == start { return none }
  (if text[0] == '-' { -value } else { value }, end)
}

// Unlike F64(n), this is vectorized.
inline fn to_float(n: u32) -> F64 { F64.from_bits(two_to_52.bits() | u64(n)) - two_to_52 }

// The product is good to 1e-29 of itself.
const margin = 1e-27

// Adds a point for each line that was scanned, up to the first whose u is a close call or is
// outside the domain. Returns their number.
simd fn Block.convert(edit self, scanned: Count, r_over_b: F64, edit points: List<Point>) -> Count {
  proved require 0.0 <= r_over_b < grid.axis_end
  claim result <= scanned and are_added(old points, points, result, r_over_b)

  // A u outside the domain is left for the plain parser to refuse, and never trips Point's guard.
  claim never panics

  var count: Count = scanned
  for start in 0..scanned by lanes {
    invariant count == scanned and every k in 0..min(start, scanned) { 0.0 < @numbers[k] < 512.0 }

    good = @convert_row(start)
    if good < lanes {
      count = min(start + good, scanned)
      break
    }
  }

  for u in @numbers[..count] { points.push(Point { u, r_over_b }) }
  count
}

// Two digits a and b are loaded as a + 256 b. Multiplying by this puts 10 a + b in the high byte.
const digit_joiner = 10 * 256 + 1

// Returns how many of the row's numbers come before the first that can't be used.
inline fn Block.convert_row(edit self, start: Int) -> Int {
  require 0 <= start <= capacity - lanes
  claim 0 <= result <= lanes
  claim every k in start..start + result { 0.0 < @numbers[k] < 512.0 }
  claim every k in 0..start { identical(@numbers[k], old @numbers[k]) }

  // Neighbors are joined into numbers of 2, 4 and then 8 digits. For the last two steps, one vector
  // instruction multiplies pairs of i16s and adds each pair.
  var eights = [u32(0); 4 * lanes]
  for quarter in 0..4 {
    digits = @digits[width * (start + 4 * quarter)..][..4 * width]
    var twos = [i16(0); 64], fours = [i32(0); 32]
    for k in 0..64 {
      twos[k] = i16((digits.load_le16(2 * k) *% digit_joiner) >> 8)
    }

    for k in 0..32 { fours[k] = i32(twos[2 * k]) * 100 + i32(twos[2 * k + 1]) }
    for k in 0..16 {
      eights[16 * quarter + k] =
        u32.wrap(i32(i16.wrap(fours[2 * k])) * 10_000 + i32(i16.wrap(fours[2 * k + 1])))
    }
  }

  var least = [0.0; lanes], most = [0.0; lanes]
  for lane in 0..lanes {
    invariant every k in 0..lane { identical(@numbers[start + k], least[k]) }

    // The 24 digits are too many for one double, so they're summed into `high` and `low`. `lost` is
    // all that `sum` lacks: what adding rounded off, what `first` rounded off, and the last 8
    // digits.
    top = to_float(eights[4 * lane])
    first = top * 1e16
    second = to_float(eights[4 * lane + 1]) * 1e8
    sum = first + second
    lost = (second - (sum - first)) + top.mul_add(1e16, -first) + to_float(eights[4 * lane + 2])
    high = sum + lost
    low = lost - (high - sum)

    // The true number lies within the margin of `product` plus `remainder`. If both ends of that
    // range round to the same double, then so does the number. Otherwise it's a close call, too
    // near halfway between two doubles.
    scale = @scales[start + lane]
    product = high * scale.high
    remainder = low.mul_add(scale.high, high.mul_add(scale.low, high.mul_add(scale.high, -product)))
    least[lane] = product + product.mul_add(-margin, remainder)
    most[lane] = product + product.mul_add(margin, remainder)
    @numbers[start + lane] = least[lane]
  }

  masks
    .bitmask_x16(lane => {
      not ((least[lane] == most[lane]) & (least[lane] > 0.0) & (least[lane] < grid.axis_end))
    })
    .trailing_zeros()
}
