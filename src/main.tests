// These tests run the real main on a simulated machine.
import server/scenarios { CommandResult, run_command, write_file }
import ./plain

fn with_tool(scene: fn()) { scenarios.run(main, autostart: false, scene) }

test "map draws a row for each cell of r/B" with scenarios {
  with_tool(() => {
    rows =
      run_command("map").stdout.lines().filter(line => line.contains("|")).map(line => copy line)
    expect rows.size == 25
    expect rows[4] == "       16 | # # # # # # # # # # # # # # # # # # # # # # # # #"
    expect rows[7] == "        2 | o o o o o o o o o o o o o o o o o o o o o # # # #"
    expect rows[24] == "        0 | . . . . . . . . . . . . . . . . . o o o o # # # #"
  })
}

test "at prints one value" with scenarios {
  with_tool(() => {
    printed = run_command("at 0.01 0.1").stdout.trim().to_float() else panic("it's a number")
    expect printed.is_near(3.815016520680862, 4e-12)
  })
}

fn refusal(message: Str) -> CommandResult {
  CommandResult { exit_code: 2, stderr: "leaky: {message}\n" }
}

test "at refuses a point outside the domain" with scenarios {
  with_tool(() => {
    expect run_command("at 0 1") == refusal("u must be above 0 and below 512")
    expect run_command("at 512 1") == refusal("u must be above 0 and below 512")
    expect run_command("at 1 -1") == refusal("r/B must be at least 0 and below 512")
    expect run_command("at nan 1").exit_code == 2
  })
}

const pumping_test = "# u r/B\n40 0.1\n4 0.1\n\n0.4 0.1\n0.04 0.1\n"

test "sweep prints each observation with the value that at gives" with scenarios {
  with_tool(() => {
    var expected = ""
    for point in ["40 0.1", "4 0.1", "0.4 0.1", "0.04 0.1"] {
      expected.add("{point} {run_command("at {point}").stdout}")
    }

    write_file("in", pumping_test)
    expect run_command("sweep in") == CommandResult { stdout: expected }
    expect run_command("sweep", input: pumping_test) == CommandResult { stdout: expected }
    expect run_command("sweep -", input: "") == CommandResult {}
  })
}

test "batches prints the first and last observation of each" with scenarios {
  with_tool(() => {
    expect run_command("batches", input: pumping_test)
      == CommandResult { stdout: "1 1 asymptotic\n2 2 quadrature\n3 4 series\n" }
  })
}

test "a bad sweep prints no values, and names its line" with scenarios {
  with_tool(() => {
    expect run_command("sweep", input: "1 1\n\n1\n")
      == refusal("line 3: expected two numbers, u and r/B")
    expect run_command("sweep", input: "1 1\n1 512\n")
      == refusal("line 2: r/B must be at least 0 and below 512")
    expect run_command("sweep x") == refusal("\"x\": no such file or folder")
  })
}

test "a byte-order mark is dropped at the start, and nowhere else" with scenarios {
  with_tool(() => {
    expect run_command("batches", input: "\u{feff}1 1\r\n1 1").stdout == "1 2 series\n"
    expect run_command("batches", input: "1 1\n\u{feff}1 1\n")
      == refusal("line 2: expected two numbers, u and r/B")
  })
}

test "lines that end in CR alone are refused, and aren't lost in a comment" with scenarios {
  (command, text) = (each("sweep", "batches"), each("# u r/B\r4 1\r2 1\r", "4 1 # noon\r2 1\r"))
  with_tool(() => {
    expect run_command(command, input: text)
      == refusal("line 1: expected LF or CR LF to end the line, and not CR alone")
  })
}

// About 400 KB, which is several pieces, and is enough for a file to be read twice.
fn long_sweep() -> Text {
  var text = "# u r/B\n"
  for point in drawdown.sweeps().flatten().repeat(2) { text.add("{point.u} {point.r_over_b}\n") }

  text
}

test "a long sweep comes out in order, as the plain version prints it" with scenarios {
  text = long_sweep()
  points = plain.parse(text).points
  expected = plain.listing(points, points.map(point => well.value(point)))
  with_tool(() => {
    write_file("in", text)
    expect run_command("sweep in") == CommandResult { stdout: expected }
    expect run_command("sweep", input: text) == CommandResult { stdout: expected }
  })
}

test "the batches of a long sweep are those of the whole, and don't end with its pieces"
    with scenarios {
  text = long_sweep()
  var expected = "", done = 0
  for batch in plain.parse(text).points.chunks_by(point => point.branch()) {
    expected.add("{done + 1} {done + batch.size} {batch[0].branch().name}\n")
    done += batch.size
  }

  with_tool(() => {
    write_file("in", text)
    expect run_command("batches in") == CommandResult { stdout: expected }
    expect run_command("batches", input: text) == CommandResult { stdout: expected }
  })
}

test "the first bad line of a long sweep is named, whichever piece is parsed first" with scenarios {
  text = long_sweep() + "0 1\n" + long_sweep() + "x\n"
  expected = refusal("line 16002: u must be above 0 and below 512")
  with_tool(() => {
    write_file("in", text)
    expect run_command("sweep in") == expected
    expect run_command("sweep", input: text) == expected
    expect run_command("batches in") == expected
  })
}

// The program, with one branch slightly wrong on the far side of its last seam.
fn spoiled_main() -> u8 {
  run_with((branch, point) => {
    is_spoiled = branch == :quadrature and point.r_over_b == 16.0
    well.value_by(branch, point) * if is_spoiled { 1.0 + 2e-12 } else { 1.0 }
  })
}

test "a seam that's above the stated error is reported, with exit code 1" with scenarios {
  set_time_limit(120s)
  scenarios.run(spoiled_main, autostart: false, () => {
    CommandResult { exit_code, stdout, stderr } = run_command(each("seams", ""))
    expect (exit_code, stderr) == (1, "")
    expect stdout.contains("\nFAILED: some are above the stated relative error of 1e-12.\n")
    rows = stdout.lines().filter(line => line.contains("2.0e-12") or line.contains("2.1e-12"))
    expect rows.map(row => row.words().list()[..8].join(" "))
      == ["r/B = 16, u < 32 above quadrature"]
  })
}
