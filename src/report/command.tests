// Runs the report's commands through the real main. test/run.sh runs `time`, which needs a real
// clock.
import server/scenarios { CommandResult, run_command }
import ../main { with_spoiled_tool, with_tool }

test "map draws a row for each cell of r/B" with scenarios {
  with_tool(() => {
    rows =
      run_command("map").stdout.lines().filter(line => line.contains("|")).map(line => copy line)
    expect rows.size == 25
    expect rows[4] == "       16 | # # # # # # # # # # # # # # # # # # # # # # # # #"
    expect rows[7] == "        2 | o o o o o o o o o o o o o o o o o o o o o # # # #"
    expect rows[24] == "        0 | . . . . . . . . . . . . . . . . . o o o o # # # #"
  })
}

test "map labels its axes, and explains its marks" with scenarios {
  expected = """
    Branch map (each cell spans a factor of 2, and is labeled by where it starts)

          r/B
          256 | # # # # # # # # # # # # # # # # # # # # # # # # #
          128 | # # # # # # # # # # # # # # # # # # # # # # # # #
           64 | # # # # # # # # # # # # # # # # # # # # # # # # #
           32 | # # # # # # # # # # # # # # # # # # # # # # # # #
           16 | # # # # # # # # # # # # # # # # # # # # # # # # #
            8 | o o o o o o o o o o o o o o o o o o o o o # # # #
            4 | o o o o o o o o o o o o o o o o o o o o o # # # #
            2 | o o o o o o o o o o o o o o o o o o o o o # # # #
            1 | . . . . . . . . . . . . . . . . . o o o o # # # #
          0.5 | . . . . . . . . . . . . . . . . . o o o o # # # #
         0.25 | . . . . . . . . . . . . . . . . . o o o o # # # #
        0.125 | . . . . . . . . . . . . . . . . . o o o o # # # #
       0.0625 | . . . . . . . . . . . . . . . . . o o o o # # # #
       0.0312 | . . . . . . . . . . . . . . . . . o o o o # # # #
       0.0156 | . . . . . . . . . . . . . . . . . o o o o # # # #
      0.00781 | . . . . . . . . . . . . . . . . . o o o o # # # #
      0.00391 | . . . . . . . . . . . . . . . . . o o o o # # # #
      0.00195 | . . . . . . . . . . . . . . . . . o o o o # # # #
     0.000977 | . . . . . . . . . . . . . . . . . o o o o # # # #
     0.000488 | . . . . . . . . . . . . . . . . . o o o o # # # #
     0.000244 | . . . . . . . . . . . . . . . . . o o o o # # # #
     0.000122 | . . . . . . . . . . . . . . . . . o o o o # # # #
      6.1e-05 | . . . . . . . . . . . . . . . . . o o o o # # # #
     3.05e-05 | . . . . . . . . . . . . . . . . . o o o o # # # #
            0 | . . . . . . . . . . . . . . . . . o o o o # # # #
              +-+---------+---------+---------+---------+-------- u
                0         0.000488  0.0156    0.5       16

                . series   o quadrature   # asymptotic

    """
  with_tool(() => {
    expect run_command("map") == CommandResult { stdout: expected }
  })
}

test "a seam that's above the stated error is reported, with exit code 1" with scenarios {
  set_time_limit(120s)
  with_spoiled_tool(() => {
    CommandResult { exit_code, stdout, stderr } = run_command(each("seams", ""))
    expect (exit_code, stderr) == (1, "")
    expect stdout.contains("\nFAILED: some are above the stated relative error of 1e-12.\n")
    rows = stdout.lines().filter(line => line.contains("2.0e-12") or line.contains("2.1e-12"))
    expect rows.map(row => row.words().list()[..8].join(" "))
      == ["r/B = 16, u < 32 above quadrature"]
  })
}
