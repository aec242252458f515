import random
import ../report/timed_sweeps
import ./plain

test "spaces, tabs or a comma part the numbers" {
  line = each("0.01 2", "  1e-2\t2.0 ", "0.01,2", "0.01 , 2", "0.01 2 # well 7, at noon")
  expect parse_line(line, 1) == Point { u: 0.01, r_over_b: 2.0 }
}

test "blank lines and comments are skipped" {
  expect parse_line(each("", " \t", "# u, r/B"), 1) == none
}

test "anything but two numbers is refused, including a decimal comma" {
  line =
    each("1", "1 2 3", "1,,2", "1,2,", "0,5 1", "0,5 1,5", "u r/B", "nan 1", "1 inf", "1e999 1")
  expect parse_line(line, 7) fails BadLine { number: 7, reason: :not_two_numbers }
}

test "a point reads back as it's printed" (point: Point) {
  expect parse_line("{point.u} {point.r_over_b}", 1) == point
}

type Outcome = good(Parsed) | bad(BadLine)

// Do both `parse` and `check` agree with the plain version?
fn is_plain(text: [u8]) -> Bool {
  expected = Outcome.good(plain.parse(text)) catch bad { Outcome.bad(bad) }
  parsed = Outcome.good(parse(text)) catch bad { Outcome.bad(bad) }
  line_count = check(text) catch bad { return parsed == expected and expected == :bad(bad) }
  parsed == expected and expected is :good(good) and good.line_count == line_count
}

test "any bytes are parsed as the plain version parses them" (text: List<u8>) {
  expect is_plain(text)
}

test "any byte between or around two numbers is treated alike" {
  byte = [u8(each(0..256))]
  expect is_plain(concat(["1", byte, "2"])) and is_plain(concat([byte, "1 2"]))
  expect is_plain(concat(["1,", byte, "2"])) and is_plain(concat(["1 2", byte, "3"]))
}

test "pumping tests are parsed alike" {
  var text = ""
  for point in timed_sweeps.sweeps().flatten() { text.add("{point.u} {point.r_over_b}\n") }
  expect is_plain(text)
}

// Puts a line in the middle of a run.
fn amid_run(line: Str) -> Text { "0.25 0.5\n".repeat(18) + line + "0.75 0.5\n".repeat(12) }

test "odd numerals in a run are parsed alike" {
  numeral = each(
    "",
    ".",
    "e",
    "1e",
    "1e-",
    "e5",
    ".e1",
    "1.2.3",
    "1..2",
    "1e1.5",
    "1e--1",
    "1e1e1",
    "0x1",
    "1_0",
    "1.",
    ".5",
    "1.e1",
    "+1",
    "-1",
    " 1",
    "1 ",
    "1,",
    "#1",
    "1#",
    "007",
    "1E+2",
    "1e-0001",
    "5e0002",
    "0",
    "0.0",
    "0e5",
    "512",
    "511.99999999999997",
    "511.99999999999998",
    "5.12e2",
    "0.6e3",
    ".6e3",
    "499.9",
    "513.",
    "0.e1",
    "0513",
    "4e3",
    "1e999",
    "1e-264",
    "1e-266",
    "1e-308",
    "5e-324",
    "2e-324",
    "1e-999",
    "999999999999999999999999e308",
    "0.00000000000000000000001",
    "0.000000000000000000000001",
    "000000000000000000000001",
    "100000000000000000000000e-23",
    "1.0000000000000000000000000000000000000001",
    "1.00000000000000011102230246251565404236316680908203125",
    "1.00000000000000011102230",
    "1.00000000000000011102231",
  )
  expect is_plain(amid_run("{numeral} 0.5\n"))
}

test "a line whose ending is slightly different ends a run" {
  expect is_plain(amid_run(each("1 0.55\n", "1 0.\n", "1 0.5 1\n", "1 0.5", "10.5\n", "1 0.5\r\n")))
}

// Mostly it's in the domain, with up to 26 digits, the point anywhere, and perhaps an exponent.
fn any_numeral(edit rng: random.Rng) -> Text {
  var digits = ""
  for _ in 0..rng.below(26) { digits.add("{rng.below(10)}") }
  digits.add("{1 + rng.below(9)}")
  if rng.below(2) == 0 { return "{rng.below(3) * rng.below(256)}.{digits}" }

  whole = rng.below(digits.size + 1)
  exponent = 2 - whole - rng.below(if rng.below(4) == 0 { 280 } else { 10 })
  "{digits[..whole]}.{digits[whole..]}e{exponent}"
}

test "generated sweeps are parsed alike, whole or damaged" (seed: u32, damage: (u16, u8)?) {
  var rng = random.new(seed), text = List<u8>()
  for _ in 0..3 {
    separator = rng.choice([" ", "\t", ",", " , "]) else panic("there are choices")
    tail = rng.choice(["\n", "\n", "\r\n", " # a\n", "\n\n"]) else panic("there are choices")
    ending = "{separator}{any_numeral(edit rng)}{tail}"
    for _ in 0..1 + rng.below(100) { text.extend("{any_numeral(edit rng)}{ending}") }
  }

  if damage is some((at, byte)) { text[at % text.size] = byte }
  expect is_plain(text)
}

// What someone may have put on a line, and how their editor or logger may have ended it.
type Written = blank | heading | readings(Point, count: u8) | remark(Point)

table LineEnd | text: Str | is_supported: Bool {
  lf          | "\n"      | true
  cr_lf       | "\r\n"    | true
  cr_cr_lf    | "\r\r\n"  | true
  lf_cr       | "\n\r"    | true
  cr          | "\r"      | false
}

// This asks neither parser what a line is, so it doesn't share their mistakes.
test "a sweep gives just the observations that were written, unless it's refused" (
  parts: List<(Written, LineEnd)>,
) {
  var text = "", written = List<Point>()
  for (part, end) in parts {
    (line, points) = match part {
      :blank => ("", List<Point>())
      :heading => ("# u r/B", List<Point>())
      :readings(point, count) => ("{point.u} {point.r_over_b}", List.filled(1 + count % 20, point))
      :remark(point) => ("{point.u},{point.r_over_b} # noon", List.filled(1, point))
    }

    text.add("{line}{end.text}".repeat(max(points.size, 1)))
    written.append(points)
  }

  parsed = parse(text) catch _ {
    expect parts.any(((_, end)) => not end.is_supported)
    expect check(text) fails BadLine { .. }
    return
  }

  expect parsed.points == written
  expect check(text) == parsed.line_count
}

test "every short line of the bytes that matter is parsed alike" {
  alphabet = "1.e-, \t#x".bytes
  for size in 0..=5 {
    for code in 0..alphabet.size.pow(size) {
      expect is_plain(
        List.filled_by(size, k => alphabet[code / alphabet.size.pow(k) % alphabet.size])
      )
    }
  }
}

// The proof of `check` supposes this. The decimals are the least and greatest of each power of ten.
test "the library reads a decimal from 1e-300 to 500 as a number in the domain" {
  (digits, last_place) = each(("1", 2), ("4" + "9".repeat(23), 2), ("9".repeat(24), 1))
  for place in -300..=last_place {
    for whole in 0..=digits.size {
      exponent = place + 1 - whole
      for numeral in [
        "{digits[..whole]}.{digits[whole..]}e{exponent}",
        "00{digits}E{place + 1 - digits.size}",
      ] {
        expect numeral.bytes.to_float() is some(u) and 0.0 < u < 512.0
      }
    }
  }
}
