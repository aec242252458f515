// Runs `fit --depths` through the real main.
import server/scenarios { CommandResult, run_command, write_file }
import ../main { refusal, with_tool }
import ./command { not_determined }

test "fit --depths fits a field sheet's two wells, each from its own resting depth" with scenarios {
  sheet = """
    r (m),t (d),depth (m)
    20,0,4.312
    20,0.001,4.533
    20,0.003,4.702
    20,0.01,4.856
    20,0.1,5.069
    20,1,5.081
    150,0,6.87
    150,0.01,6.9
    150,0.03,6.979
    150,0.1,7.049
    150,1,7.062

    """
  expected = """
    readings 11
    T 2.480e2 2.745e0
    S 3.994e-4 9.994e-6
    B 1.947e2 4.756e0
    c 1.528e2
    rms 4.590e-3

    """
  with_tool(() => {
    write_file("sheet.csv", sheet.replace("\n", "\r\n"))
    expect run_command("fit 500 sheet.csv --depths") == CommandResult { stdout: expected }
  })
}

test "fit --depths takes negative depths, and a resting depth that comes last" with scenarios {
  input = """
    # a flowing well, whose water stands above the mark
    40 1 -0.358
    40 2 -0.287
    40 4 -0.191
    40 8 -0.109
    40 15 -0.013
    40 30 0.08
    40 60 0.168
    40 120 0.267
    40 240 0.363
    40 480 0.452
    40.0 0 -0.5

    """
  expected = """
    readings 11
    T 3.180e-1 1.868e-3
    S 2.060e-4 4.413e-6
    B none
    c none
    rms 3.885e-3

    """
  with_tool(() => {
    expect run_command("fit --depths 0.55", input: input) == CommandResult { stdout: expected }
  })
}

test "depths give the answer that their drawdowns do, whatever the marks' heights" with scenarios {
  marks = each((0.0, 0.0), (4.312, 6.87), (-0.5, 1234.567), (-98765.4321, 0.001))
  drawdowns = [0.769, 0.757, 0.544, 0.221, 0.0, 0.192, 0.179, 0.03, -0.002, 0.0]
  var plain_lines = "", sheet = ""
  for at, s in drawdowns {
    (r, mark) = if at < 5 { (20, marks.0) } else { (150, marks.1) }
    t = [1.0, 0.1, 0.01, 0.001, 0.0][at % 5]
    plain_lines.add("{r} {t} {s}\n")
    sheet.add("{r} {t} {(mark + s).to_fixed(4)}\n")
  }

  with_tool(() => {
    expected = run_command("fit 500", input: plain_lines)
    expect expected.exit_code == 0 and run_command("fit 500 --depths", input: sheet) == expected
  })
}

test "fit --curve --depths spells each drawdown to four digits" with scenarios {
  input = """
    150 0 12.25
    20 0 9.6
    20 0.001 9.821
    150 0.001 12.248
    20 0.01 10.144
    150 0.01 12.28
    20 0.1 10.357
    20 0.1 10.361
    150 0.1 12.429
    150 1 12.442
    20 1 10.369

    """
  expected = """
    150 0 0 0 0
    20 0 0 0 0
    20 0.001 2.210e-1 2.192e-1 1.813e-3
    150 0.001 -2.000e-3 1.344e-6 -2.001e-3
    20 0.01 5.440e-1 5.446e-1 -6.422e-4
    150 0.01 3.000e-2 3.541e-2 -5.412e-3
    20 0.1 7.570e-1 7.575e-1 -5.168e-4
    20 0.1 7.610e-1 7.575e-1 3.483e-3
    150 0.1 1.790e-1 1.778e-1 1.179e-3
    150 1 1.920e-1 1.915e-1 5.235e-4
    20 1 7.690e-1 7.721e-1 -3.125e-3

    """
  with_tool(() => {
    expect run_command("fit 500 --curve --depths", input: input)
      == CommandResult { stdout: expected }
  })
}

test "fit --depths refuses water levels that were given as heights" with scenarios {
  input = """
    20 0 31.2
    20 0.001 30.979
    20 0.01 30.656
    20 0.1 30.443
    20 1 30.431

    """
  with_tool(() => {
    expect run_command("fit 500 --depths", input: input)
      == not_determined("no reading after pumping began shows a drawdown")
  })
}

test "fit --depths names a bad line, or else the first that has no drawdown" with scenarios {
  no_rest = """
    r t depth
    20 0 4.312
    20 0.001 4.533

    150 0.01 6.9
    60 0.01 5.5
    20 0.01 4.856
    150 0.1 7.049

    """
  dry = """
    20 0.001 4.533
    20 0.01 4.856
    20 0.1 dry
    20 1 5.081

    """
  with_tool(() => {
    expect run_command("fit 500 --depths", input: no_rest)
      == refusal("line 5: its well's resting depth is missing, as no line has this r and t = 0")
    expect run_command("fit 500 --depths", input: dry)
      == refusal("line 3: expected three finite numbers, r, t and s")
    expect run_command("fit 500 --depths", input: "20 0 4.3\n20 0 4.4\n")
      == refusal("line 2: its well already has a different resting depth")
    expect run_command("fit 500 --depths", input: "20 1 1e308\n20 0 -1e308\n")
      == refusal("line 1: its drawdown is too large for a double")
  })
}

test "fit --depths names the resting depth that differs, however r is spelled" with scenarios {
  sheet = """
    r,t,depth
    20,0,4.312
    20,0.001,4.533
    20,0,4.3120
    20,0.01,4.856
    20,0.1,5.069
    20.0,0,4.313
    20,1,5.081

    """
  with_tool(() => {
    expect run_command("fit 500 --depths", input: sheet)
      == refusal("line 7: its well already has a different resting depth")
  })
}
