// Runs `sweep` and `batches` through the real main.
import server/scenarios { CommandResult, run_command, write_file }
import ../main { refusal, with_tool }
import ../report/timed_sweeps
import ../well_function/well
import ./plain

const short_sweep = "# u r/B\n40 0.1\n4 0.1\n\n0.4 0.1\n0.04 0.1\n"

// It has every form of line, and passes through each branch.
const untidy_sweep = """
  \u{feff}# u r/B\r
  40,0.1\r
  3.2e1 0.1 # on a seam\r
  \r
  4\t0.1\r
  2 , 0.1\r
  0.040 0.1\r
  1e-9 16\r
  0.5 1.5
  """

// About 400 KB, which is several pieces, and is enough for a file to be read twice.
fn long_sweep() -> Text {
  var text = "# u r/B\n"
  for point in timed_sweeps.sweeps().flatten().repeat(2) {
    text.add("{point.u} {point.r_over_b}\n")
  }

  text
}

test "sweep prints each observation with the value that at gives" with scenarios {
  with_tool(() => {
    var expected = ""
    for point in ["40 0.1", "4 0.1", "0.4 0.1", "0.04 0.1"] {
      expected.add("{point} {run_command("at {point}").stdout}")
    }

    write_file("in", short_sweep)
    expect run_command("sweep in") == CommandResult { stdout: expected }
    expect run_command("sweep", input: short_sweep) == CommandResult { stdout: expected }
    expect run_command("sweep -", input: "") == CommandResult {}
  })
}

test "batches prints the first and last observation of each" with scenarios {
  with_tool(() => {
    expect run_command("batches", input: short_sweep)
      == CommandResult { stdout: "1 1 asymptotic\n2 2 quadrature\n3 4 series\n" }
  })
}

test "sweep and batches take every form of line" with scenarios {
  values = """
    40 0.1 1.0367099751283676e-19
    32 0.1 3.84067033746065e-16
    4 0.1 0.003777354055797786
    2 0.1 0.04885361641434521
    0.04 0.1 2.6288098069205375
    1e-9 16 6.99882332787299e-8
    0.5 1.5 0.3006641429665191

    """
  batches = """
    1 2 asymptotic
    3 4 quadrature
    5 5 series
    6 6 asymptotic
    7 7 series

    """
  with_tool(() => {
    write_file("well.txt", untidy_sweep)
    expect run_command("sweep well.txt") == CommandResult { stdout: values }
    expect run_command("batches", input: untidy_sweep) == CommandResult { stdout: batches }
  })
}

test "a long sweep comes out in order, as the plain version prints it" with scenarios {
  text = long_sweep()
  points = plain.parse(text).points
  expected = plain.listing(points, points.map(point => well.value(point)))
  with_tool(() => {
    write_file("in", text)
    expect run_command("sweep in") == CommandResult { stdout: expected }
    expect run_command("sweep", input: text) == CommandResult { stdout: expected }
  })
}

test "the batches of a long sweep are those of the whole, and don't end with its pieces"
    with scenarios {
  text = long_sweep()
  var expected = "", done = 0
  for batch in plain.parse(text).points.chunks_by(point => point.branch()) {
    expected.add("{done + 1} {done + batch.size} {batch[0].branch().name}\n")
    done += batch.size
  }

  with_tool(() => {
    write_file("in", text)
    expect run_command("batches in") == CommandResult { stdout: expected }
    expect run_command("batches", input: text) == CommandResult { stdout: expected }
  })
}

test "a byte-order mark is dropped at the start, and nowhere else" with scenarios {
  with_tool(() => {
    expect run_command("batches", input: "\u{feff}1 1\r\n1 1").stdout == "1 2 series\n"
    expect run_command("batches", input: "1 1\n\u{feff}1 1\n")
      == refusal("line 2: expected two numbers, u and r/B")
  })
}

test "a bad sweep prints no values, and names its line" with scenarios {
  with_tool(() => {
    expect run_command("sweep", input: "1 1\n\n1\n")
      == refusal("line 3: expected two numbers, u and r/B")
    expect run_command("sweep", input: "1 1\n1 512\n")
      == refusal("line 2: r/B must be at least 0 and below 512")
    expect run_command("sweep x") == refusal("\"x\": no such file or folder")
  })
}

test "lines that end in CR alone are refused, and aren't lost in a comment" with scenarios {
  (command, text) = (each("sweep", "batches"), each("# u r/B\r4 1\r2 1\r", "4 1 # noon\r2 1\r"))
  with_tool(() => {
    expect run_command(command, input: text)
      == refusal("line 1: expected LF or CR LF to end the line, and not CR alone")
  })
}

test "a lone CR in a comment is named before a later bad line" with scenarios {
  with_tool(() => {
    expect run_command("sweep", input: "4 0.1\n\n0.4 0.1 # noon\r0.04 0.1\n0 1\n")
      == refusal("line 3: expected LF or CR LF to end the line, and not CR alone")
  })
}

test "the first bad line of a long sweep is named, whichever piece is parsed first" with scenarios {
  text = long_sweep() + "0 1\n" + long_sweep() + "x\n"
  expected = refusal("line 16002: u must be above 0 and below 512")
  with_tool(() => {
    write_file("in", text)
    expect run_command("sweep in") == expected
    expect run_command("sweep", input: text) == expected
    expect run_command("batches in") == expected
  })
}
