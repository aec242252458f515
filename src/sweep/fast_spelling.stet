// Spells many floats at once, in vector registers, exactly as "{x}" spells each of them.
//
// A number is scaled by the power of ten that puts its neighboring floats from 1 to 10 away. Every
// decimal within half of that gap reads back as the number, and at most one of those is a multiple
// of 10. If there is one it's the shortest, and otherwise the nearest integer is. The scaling isn't
// exact, so a close call is left to the library, and so is a number that's very small or large.
import masks
import ../well_function/elementary { tabulate }
import ../well_function/wide { Wide }
import ./powers

pub const capacity = 64
pub type Count = Int where 0 <= it <= capacity
pub type Slot = Int where 0 <= it < capacity

// The longest numerals are like -0.0000012345678901234567.
pub const longest = 25
pub type Length = Int where 0 <= it <= longest

type HeadSize = Int where 0 <= it <= 7

// `write` may change this many bytes.
pub const room = 32

// A finished numeral, padded so that it can be copied as one vector.
pub data Spelled { bytes: [u8; room] = [0; room], size: Length = 0 }

pub fn Spelled.of(numeral: Str) -> Spelled {
  var bytes = [u8(0); room]
  bytes[..numeral.size].copy_from(numeral.bytes)
  Spelled { bytes, size: numeral.size }
}

pub inline fn Spelled.write(self, edit out: [u8]) -> Length {
  require out.size == room

  out.copy_from(@bytes)
  @size
}

// To use it, set `numbers`, call `spell`, and then `write` each one. A scaled number has 17 digits:
// a leading one, which may be 0, and 16 more.
pub type Numerals {
  pub numbers: [F64; capacity] = [0.0; capacity],
  bits: [u64; capacity] = [0; capacity],
  scales: [Wide; capacity] = [Wide(0.0); capacity],
  leads: [u64; capacity] = [0; capacity],  // In ASCII, or 0 for a close call
  eights: [u32; 2 * capacity] = [0; 2 * capacity],  // The other digits, as two numbers
  digits: [u8; 16 * capacity + 64] = [0; 16 * capacity + 64],  // The same in ASCII, with padding
  exponents: [Int; capacity] = [0; capacity],  // The power of ten that the lead stands for
  heads: [u64; capacity] = [0; capacity],  // What precedes the other digits, such as "0.001"
  head_sizes: [HeadSize; capacity] = [0; capacity],
  sizes: [Length; capacity] = [0; capacity],  // 0 unless the numeral is just a head and digits
  spares: [Spelled; capacity] = [Spelled {}; capacity],  // The library's numerals for close calls
}

pub fn Numerals.new() -> Numerals { Numerals {} }

// The biased binary exponents of the numbers from about 1e-289 to 500,000.
const least_biased = 64
const greatest_biased = 1041

// log10(2), as a fraction with 18 bits.
const log10_2 = 78_913

// The power of ten that scales a number with this biased exponent. Its neighbors are
// 2^(biased - 1075) away, so that's -floor((biased - 1075) log10(2)). 324 is added before the shift
// and taken off after it, so that what's shifted is never negative.
inline fn decimal_places(biased: Int) -> Int {
  324 - ((biased * log10_2 + ((324 << 18) - 1075 * log10_2)) >> 18)
}

// A number with any other exponent is scaled to 0, which makes it a close call.
const scales: [Wide; 4096] = tabulate(biased => {
  if least_biased <= biased <= greatest_biased {
    powers.of_ten(decimal_places(biased))
  } else {
    Wide(0.0)
  }
})

// The scaled number is good to 1e-8.
const margin = 1e-6

// Adding this rounds a number below 2^51 to an integer, which then stands in the sum's low bits.
const rounder = 6755399441055744.0

const lanes = 16

// Spells the first `count` of `numbers`.
pub fn Numerals.spell(edit self, count: Count) {
  var doubts = @find_digits()
  while masks.first_set_bit(doubts) < count {
    slot = masks.first_set_bit(doubts)
    @spares[slot] = Spelled.of("{@numbers[slot]}")
    doubts = masks.clear_first_set_bit(doubts)
  }
}

// Returns a mask of the close calls.
simd fn Numerals.find_digits(edit self) -> u64 {
  for at in 0..capacity { @bits[at] = @numbers[at].bits() }
  for at in 0..capacity { @scales[at] = scales[Int(@bits[at] >> 52)] }
  for row in 0..capacity / lanes { @round(row * lanes) }
  for row in 0..capacity / 8 { @spread(row * 8) }
  for row in 0..capacity / 8 { @lay_out(row * 8) }

  var doubts: u64 = 0
  for row in 0..capacity / 16 {
    doubts |= u64(masks.bitmask_x16(lane => @leads[16 * row + lane] == 0)) << (16 * row)
  }

  doubts
}

// Finds the shortest digits of a row of numbers.
inline fn Numerals.round(edit self, start: Int) {
  require 0 <= start <= capacity - lanes

  for lane in 0..lanes {
    at = start + lane
    (x, bits, scale) = (@numbers[at], @bits[at], @scales[at])

    // The scaled number is `top` times 10^8, plus `rest`, which may be negative.
    product = x * scale.high
    remainder = x.mul_add(scale.low, x.mul_add(scale.high, -product))
    top = product.mul_add(1e-8, rounder)
    rest = (top - rounder).mul_add(-1e8, product) + remainder

    // `slack` is how far the nearest multiple of 10 lies inside half of the gap.
    tens = rest.mul_add(0.1, rounder) - rounder
    unit = rest + rounder
    power_of_two = F64.from_bits(bits & (0x7ff << 52))
    slack =
      (power_of_two * scale.high).mul_add(F64.epsilon() / 2.0, -tens.mul_add(-10.0, rest).abs())
    chosen = if slack > 0.0 { tens.mul_add(10.0, rounder) } else { unit }

    // These are its first nine digits and its last eight, once `rest` has borrowed what it needs.
    nine = (if chosen < rounder { top - 1.0 } else { top }).bits()
    last = (if chosen < rounder { chosen + 1e8 } else { chosen }).bits()
    lead = ((nine & 0xffff_ffff) * 1_441_151_881) >> 57  // This divides by 10^8.
    @eights[2 * at] = u32.wrap(nine -% lead * 100_000_000)
    @eights[2 * at + 1] = u32.wrap(last)

    // The gap below a power of two is only half as wide.
    is_sure = (slack.abs() > margin)
      & ((rest - (unit - rounder)).abs() < 0.5 - margin)
      & (x != power_of_two)
    @leads[at] = if is_sure { lead | '0' } else { 0 }
    @exponents[at] = 16 - decimal_places(Int(bits >> 52))
  }
}

// Spreads eight numbers' digits out, one to a byte. Multiplying and shifting divides by 10,000, 100
// and 10 in turn, in fewer instructions than the compiler's own divisions take.
inline fn Numerals.spread(edit self, start: Int) {
  require 0 <= start <= capacity - 8

  var fours = [u16(0); 32], twos = [u16(0); 64]
  for at in 0..16 {
    eight = @eights[2 * start + at]
    upper = u32.wrap((u64(eight) * 3_518_437_209) >> 45)
    fours[2 * at] = u16.wrap(upper)
    fours[2 * at + 1] = u16.wrap(eight) -% u16.wrap(upper) *% 10_000
  }

  for at in 0..32 {
    upper = u16((u32(fours[at]) * 5243) >> 16) >> 3
    twos[2 * at] = upper
    twos[2 * at + 1] = fours[at] -% upper *% 100
  }

  var pairs = [u16(0); 64]
  for at in 0..64 {
    upper = u16((u32(twos[at]) * 6554) >> 16)
    pairs[at] = ((twos[at] <<% 8) -% upper *% (10 * 256 - 1)) | 0x3030  // The tens come first.
  }

  for at in 0..64 { @digits.store_le16(16 * start + 2 * at, pairs[at]) }
}

const zeros = "0.000000".bytes.load_le64(0)

// Lays out those of eight numerals that are long, and like 0.00123 or 1.23, as most are. In those a
// lead of 0 is just one of the zeros.
inline fn Numerals.lay_out(edit self, start: Int) {
  require 0 <= start <= capacity - 8

  for lane in 0..8 {
    at = start + lane
    (lead, exponent) = (@leads[at], @exponents[at])
    depth = -exponent.clamp(-5, 0)

    // The last digit is this word's highest byte, so the word is least when the digits end in
    // zeros.
    last = @digits.load_le64(16 * at + 8)
    count = if last < 0x3031 << 48 { 14 } else if last < 0x31 << 56 { 15 } else { 16 }
    is_usual = (lead != 0) & (exponent == -depth) & (last >= 0x30_3031 << 40)
    @heads[at] = zeros | if depth == 0 { lead } else { lead <<% (8 * depth + 8) }
    @head_sizes[at] = depth + 2
    @sizes[at] = if is_usual { depth + 2 + count } else { 0 }
  }
}

// Writes a numeral at the start of `out`, and returns its size. What follows it is left untidy.
pub inline fn Numerals.write(self, slot: Slot, edit out: [u8]) -> Length {
  require out.size == room

  if @sizes[slot] != 0 { return @write_laid_out(slot, edit out) }

  (lead, place) = (u8.wrap(@leads[slot]), @exponents[slot])
  if lead == 0 { return @spares[slot].write(edit out) }

  significant = Significant(lead, place, @digits[16 * slot..][..17])
  if -6 <= significant.exponent < 0 { return significant.write_below_one(edit out) }

  significant.write_mantissa(edit out)
  if significant.exponent >= 0 { return significant.move_point(edit out) }
  significant.add_exponent(edit out)
}

// One that `lay_out` has dealt with is just its head and its digits.
inline fn Numerals.write_laid_out(self, slot: Slot, edit out: [u8]) -> Length {
  require out.size == room

  out.store_le64(0, @heads[slot])
  out[@head_sizes[slot]..][..16].copy_from(@digits[16 * slot..][..16])
  @sizes[slot]
}

// A numeral's digits, from the first that isn't 0, which stands for 10^exponent. Only `count` of
// the others are needed, but all 16 are copied, since that's quicker.
data Significant { first: u8, others: [u8], count: Int, exponent: Int }

// The lead stands for 10^place, and `digits` has the 16 after it and a byte of padding.
inline fn Significant.new(lead: u8, place: Int, digits: [u8]) -> Significant {
  require digits.size == 17

  used = masks.bitmask_x16(k => digits[k] != '0').bit_width()
  skipped = Int(lead == '0')
  Significant {
    first: if lead == '0' { digits[0] } else { lead },
    others: digits[skipped..][..16],
    count: used - skipped,
    exponent: place - skipped,
  }
}

// As in 0.00123.
inline fn Significant.write_below_one(self, edit out: [u8]) -> Length {
  out.store_le64(0, zeros)
  out[1 - @exponent] = @first
  out[2 - @exponent..][..16].copy_from(@others)
  2 - @exponent + @count
}

// As in 1.23, which the other two layouts start from.
inline fn Significant.write_mantissa(self, edit out: [u8]) {
  (out[0], out[1]) = (@first, '.')
  out[2..18].copy_from(@others)
}

// Turns a mantissa into a numeral like 12.3, or like 1200, which has no point.
inline fn Significant.move_point(self, edit out: [u8]) -> Length {
  for k in 1..=@exponent { (out[k], out[k + 1]) = (@others[k - 1], '.') }
  if @count > @exponent { @count + 2 } else { @exponent + 1 }
}

// Turns a mantissa into a numeral like 1.23e-7, or like 1e-7, which has no point.
inline fn Significant.add_exponent(self, edit out: [u8]) -> Length {
  size = if @count > 0 { @count + 2 } else { 1 }
  suffix = suffixes[-@exponent]
  out.store_le64(size, suffix)
  size + suffix.bit_width().ceil_div(8)
}

// "e-0", "e-1" and so on, as little-endian words.
const suffixes: [u64; powers.greatest] = tabulate(n => "e-{n}".bytes.load_le64_padded())
