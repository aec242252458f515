import random

// The numbers that are spelled otherwise than the library spells them.
fn misspelled(numbers: [F64]) -> List<(F64, Text)> {
  var numerals = Numerals(), wrong = List<(F64, Text)>(), out = [u8(0); room]
  for block in numbers.chunks(capacity) {
    numerals.numbers[..block.size].copy_from(block)
    numerals.spell(block.size)
    for slot, x in block {
      size = numerals.write(slot, edit out)
      if out[..size] != "{x}".bytes { wrong.push((x, out[..size].utf8_lossy())) }
    }
  }

  wrong
}

fn with_neighbors(x: F64) -> List<F64> { [x.nextafter(0.0), x, x.nextafter(F64.infinity())] }

test "any floats are spelled as the library spells them" (numbers: List<F64>) {
  expect misspelled(numbers) == []
}

test "numbers of every size and number of digits are spelled alike" (seed: u32) {
  var rng = random.new(seed)
  numbers = List.filled_by(200, k => {
    digits = 1 + rng.below(17)
    exponent = if k % 4 == 0 { -rng.below(325) } else { 7 - rng.below(16) }
    F64.from_decimal(rng.below(Int(10).pow(digits)), exponent - digits)
  })

  expect misspelled(numbers.flat_map(x => with_neighbors(x))) == []
}

test "powers of two and ten, and their neighbors, are spelled alike" {
  twos = List.filled_by(1110, k => F64(1).ldexp(k - 1075))
  tens = List.filled_by(350, k => F64.from_decimal(1, k - 325))
  expect misspelled((twos + tens).flat_map(x => with_neighbors(x))) == []
}

// These have few enough bits that they can lie exactly halfway between two shortest decimals.
test "ties are spelled alike" {
  shift = each(10..=30)
  expect misspelled(List.filled_by(500, k => F64(131_073 + 2 * k).ldexp(-shift))) == []
}

test "zeros, negative numbers and those that aren't finite are spelled alike" {
  expect misspelled([0.0, -0.0, -1.5, -1.2345678901234567e-6, F64.nan(), F64.infinity()]) == []
}

test "ordinary numbers aren't left to the library" {
  var numerals = Numerals()
  numerals.numbers = tabulate(k => (6.0 - 9.7 * F64(k)).exp())
  numerals.spell(capacity)
  expect numerals.leads.all(lead => lead != 0)
}
