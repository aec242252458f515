// What the numerals that the fast paths take for u are like. Only claims use this.

// Where the digits from `at` on end.
pub spec fn digits_end(numeral: [u8], at: Int) -> Int {
  decreases numeral.size - at
  claim result >= at
  claim if 0 <= at <= numeral.size {
    result <= numeral.size
      and (result == numeral.size or not ('0' <= numeral[result] <= '9'))
      and every k in at..result { '0' <= numeral[k] <= '9' }
  }

  if 0 <= at < numeral.size and '0' <= numeral[at] <= '9' {
    digits_end(numeral, at + 1)
  } else {
    at
  }
}

// The number of digits before the point.
pub spec fn whole_size(numeral: [u8]) -> Int { digits_end(numeral, 0) }

// Where the digits after the point end, or those before it if there's no point.
pub spec fn mantissa_end(numeral: [u8]) -> Int {
  point = whole_size(numeral)
  if point < numeral.size and numeral[point] == '.' {
    digits_end(numeral, point + 1)
  } else {
    point
  }
}

pub spec fn number_in(text: [u8], from: Int, to: Int) -> Int {
  if 0 <= from < to <= text.size {
    10 * number_in(text, from, to - 1) + (text[to - 1] - '0')
  } else {
    0
  }
}

// The exponent that's written from `at` to the end, as in e-05, or 0 if nothing is.
pub spec fn exponent_from(numeral: [u8], at: Int) -> Int? {
  if at == numeral.size { return 0 }
  if not (0 <= at < numeral.size - 1 and (numeral[at] == 'e' or numeral[at] == 'E')) { return none }

  sign = numeral[at + 1]
  from = if sign == '-' or sign == '+' { at + 2 } else { at + 1 }
  if from == numeral.size or digits_end(numeral, from) != numeral.size { return none }
  if sign == '-' {
    -number_in(numeral, from, numeral.size)
  } else {
    number_in(numeral, from, numeral.size)
  }
}

// Is it some digits, with or without a point and an exponent?
pub spec fn is_decimal(numeral: [u8]) -> Bool {
  (whole_size(numeral) > 0 or mantissa_end(numeral) > 1)
    and exponent_from(numeral, mantissa_end(numeral)) is not none
}

// The power of ten that the digit at `at` stands for.
pub spec fn place_of(numeral: [u8], at: Int) -> Int {
  point = whole_size(numeral)
  (exponent_from(numeral, mantissa_end(numeral)) else 0)
    + if at < point { point - at - 1 } else { point - at }
}

// Is it a decimal whose exact value is at least 1e-300, and below 500? However that's rounded, it's
// in the domain.
pub spec fn is_safe(numeral: [u8]) -> Bool {
  is_decimal(numeral)
    and (any at in 0..mantissa_end(numeral) {
      '1' <= numeral[at] <= '9' and place_of(numeral, at) >= -300
    })
    and every at in 0..mantissa_end(numeral) {
      if '1' <= numeral[at] <= '9' {
        place_of(numeral, at) < 2 or (place_of(numeral, at) == 2 and numeral[at] < '5')
      }
    }
}
