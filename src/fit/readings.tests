import ../sweep/observations

const sample = Reading { distance: 30.0, time: 0.5, drawdown: -0.25 }

test "spaces, tabs or a comma part the numbers" {
  line = each("30 0.5 -0.25", "30\t.5\t-.25\r\n", "30,5e-1,-0.25# noon", " +30 , 0.5  -0.25 \n")
  expect parse(line) == [sample]
}

test "a line that isn't three finite numbers is refused" {
  line =
    each("1 2", "1 2 3 4", "1,,2,3", "1,2,3,", ",1,2,3", "1;2;3", "1 2 nan", "1 1e999 3", "1 2-3")
  expect parse("1 2 3\n\n{line}\nx\n") fails BadLine { number: 3, reason: :not_three_numbers }
}

test "a line that would be two numbers if its one comma were a point is refused for that" {
  line = each("20 5,081", "20,1 0.769", "20 1,5E-03", "0,5\t1 # 1,2", "20 ,5", "20, 5")
  expect parse("1 2 3\n{line}\n") fails BadLine { number: 2, reason: :decimal_comma }
}

test "any other comma parts two numbers" {
  line =
    each("20 5, 81", "20 5 ,81", "20,5,81", "20 5.0,81", "2e1,5 81", "20 5,+81", "20 5 81 # 1,2")
  expect parse(line) == [Reading { distance: 20.0, time: 5.0, drawdown: 81.0 }]
}

test "r has to be above 0, and t at least 0" {
  expect parse("{each("0", "-1", "1e-999")} 1 1") fails BadLine { number: 1, reason: :bad_distance }
  expect parse("1 -1e-9 1") fails BadLine { number: 1, reason: :bad_time }
  expect parse("5e-324 0 0").size == 1
}

test "only the first line with content can be a header, and only if it has no digit" {
  expect parse("\u{feff}# test 1\n\nr (m),t (d),s (m) # well 2\r\n30 0.5 -0.25") == [sample]
  expect parse(concat([[0xb5, 'm', '\n'], "30 0.5 -0.25"])) == [sample]
  expect parse("r t s\nr t s\n") fails BadLine { number: 2, reason: :not_three_numbers }
  expect parse("1 2 3\nr t s\n") fails BadLine { number: 2, reason: :not_three_numbers }
  expect parse("r t s1\n1 2 3\n") fails BadLine { number: 1, reason: :not_three_numbers }
}

test "no reading is lost in a comment or a header whose line ends in CR alone" {
  text = each("# r t s\r1 2 3\r", "r t s # m\r1 2 3\n", "1 2 3 # noon\r1 2 3", "1\r2 3")
  expect parse(text) fails BadLine { number: 1, reason: :lone_cr }
}

test "an entry has its line's number, which counts comments, the header and blank lines" {
  expect parse_entries("# well A\nr t s\n30 0 4.5\r\n\n30, 0.5 -0.25") == [
    Entry { number: 3, distance: 30.0, time: 0.0, level: 4.5 },
    Entry { number: 5, distance: 30.0, time: 0.5, level: -0.25 },
  ]
}

table Piece | spelling: Str {
  number    | "2.5"
  space     | " "
  tab       | "\t"
  feed      | "\u{c}"
  comma     | ","
  comment   | "#"
  cr        | "\r"
  letter    | "é"
}

test "a line may go on after t just as a sweep's may after u" (gap: List<Piece>, end: List<Piece>) {
  rest = (gap.first_items(2) + [Piece.number] + end.first_items(3)).map(piece => piece.spelling)
  line = "1{rest.join("")}"
  as_sweep: (F64, F64)? = observations.parse_line(line, 1)
      .map(point => (point.u, point.r_over_b)) catch _ {
    none
  }

  as_reading: (F64, F64)? = parse("7 {line}")
      .first()
      .map(reading => (reading.time, reading.drawdown)) catch _ {
    none
  }

  expect as_reading == as_sweep
}

test "readings that are written come back, each once and in order" (written: List<Reading>) {
  var text = each("", "r t s\n")
  for at, Reading { distance, time, drawdown } in written {
    text.add("{distance}, {time}\t{drawdown}{["\n", "\r\n\r\n", " # 1 2 3\n"][at % 3]}")
  }

  expect parse(text) == written
}

// A number as it's written with a decimal point or comma.
data Decimal { is_negative: Bool, whole: u8, fraction: u8, exponent: i8? }

fn Decimal.spelled(self, mark: Str) -> Text {
  power = @exponent.map(exponent => "E{exponent}") else ""
  "{if @is_negative { "-" } else { "" }}{@whole}{mark}{@fraction.zero_pad(3)}{power}"
}

test "no number with a decimal comma is taken for two" (
  number: Decimal,
  others: List<Decimal>,
  at: u8,
) {
  // The others are written with a point, with a comma, or as whole numbers.
  mark = each(".", ",", "")
  var fields = others.first_items(3).map(other => other.spelled(mark))
  fields.insert(Int(at) % (fields.size + 1), number.spelled(","))
  line = fields.join(each(" ", "\t", "  ")) + each("", " # 1,2")
  expect parse("1 2 3\n{line}\n") fails BadLine { number: 2, .. }
}
