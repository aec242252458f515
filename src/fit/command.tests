// Runs `fit` through the real main. The tests of fits come first, then those of readings that don't
// determine one, and then those of bad input.
import server/scenarios { CommandResult, run_command, write_file }
import ../main { refusal, with_tool }

pub fn not_determined(why: Str) -> CommandResult {
  CommandResult { exit_code: 3, stderr: "leaky: not determined: {why}\n" }
}

const too_few_show = "too few readings show a drawdown"

const four_wells = """
  30,0.0153,0.138 30,0.0181,0.141 30,0.0229,0.150 30,0.0292,0.155 30,0.0361,0.163
  30,0.0458,0.171 30,0.066,0.180 30,0.0868,0.190 30,0.125,0.201 30,0.167,0.210 30,0.208,0.217
  30,0.25,0.220 30,0.292,0.224 30,0.333,0.228 60,0.0188,0.081 60,0.0236,0.089 60,0.0299,0.094
  60,0.0368,0.101 60,0.0472,0.109 60,0.0667,0.120 60,0.0882,0.127 60,0.125,0.137
  60,0.167,0.148 60,0.208,0.155 60,0.25,0.158 60,0.292,0.160 60,0.333,0.164 90,0.0243,0.069
  90,0.0306,0.077 90,0.0375,0.083 90,0.0468,0.091 90,0.0674,0.100 90,0.0896,0.109
  90,0.125,0.120 90,0.167,0.129 90,0.208,0.136 90,0.25,0.141 90,0.292,0.142 90,0.333,0.143
  120,0.025,0.057 120,0.0313,0.063 120,0.0382,0.068 120,0.05,0.075 120,0.0681,0.086
  120,0.0903,0.092 120,0.125,0.105 120,0.167,0.113 120,0.208,0.122 120,0.25,0.125
  120,0.292,0.127 120,0.333,0.129
  """

test "fit prints the leaky aquifer of a spreadsheet's four wells" with scenarios {
  lines = four_wells.words().list().join("\r\n")
  expected = """
    readings 51
    T 1.677e3 4.287e1
    S 1.767e-3 1.131e-4
    B 7.441e2 9.093e1
    c 3.302e2
    rms 5.852e-3

    """
  with_tool(() => {
    write_file("test.csv", "\u{feff}distance (m),time (d),drawdown (m)\r\n{lines}\r\n")
    expect run_command("fit 761 test.csv") == CommandResult { stdout: expected }
  })
}

test "fit takes mixed wells and negative drawdowns, in meters and seconds" with scenarios {
  input = """
    # meters and seconds

    25\t20\t0.064
    110\t20\t-0.002
    25\t45\t0.233
    110\t45\t-0.005
    25\t90\t0.436
    110\t90\t-0.004
    25\t180\t0.65
    110\t180\t0.006
    25\t360\t0.814
    110\t360\t0.028
    25\t720\t0.897
    110\t720\t0.058
    25\t1500\t0.917
    110\t1500\t0.072
    25\t3600\t0.918
    110\t3600\t0.072

    """
  expected = """
    readings 16
    T 5.750e-4 4.359e-6
    S 9.963e-5 4.208e-7
    B 4.454e1 3.607e-1
    c 3.450e6
    rms 2.006e-3

    """
  with_tool(() => {
    expect run_command("fit 0.004", input: input) == CommandResult { stdout: expected }
  })
}

test "fit prints no B or c if the Theis fit is as good" with scenarios {
  input = """
    r t s
    40 1 0.142
    40 2 0.213
    40 4 0.309
    40 8 0.391
    40 15 0.487
    40 30 0.58
    40 60 0.668
    40 120 0.767
    40 240 0.863
    40 480 0.952

    """
  expected = """
    readings 10
    T 3.180e-1 1.981e-3
    S 2.060e-4 4.680e-6
    B none
    c none
    rms 4.074e-3

    """
  with_tool(() => {
    expect run_command("fit 0.55 -", input: input) == CommandResult { stdout: expected }
  })
}

test "fit takes a line that mixes a comma and spaces, and a drawdown at t = 0 as it is"
    with scenarios {
  input = """
    20 0 0.004
    20 0.001 0.221
    20 0.01 0.544
    20 0.1 0.757
    20 1 0.769
    150, 0.01 0.03
    150 0.1, 0.179
    150 1 0.192

    """
  expected = """
    readings 8
    T 2.490e2 1.810e0
    S 4.113e-4 8.000e-6
    B 1.968e2 3.172e0
    c 1.555e2
    rms 2.637e-3

    """
  with_tool(() => {
    expect run_command("fit 500", input: input) == CommandResult { stdout: expected }
  })
}

test "fit takes four readings that show a drawdown, though one is a repeat" with scenarios {
  input = """
    20 0 0.002
    20 0.00001 -0.001
    20 0.001,0.221
    20 0.01 0.544
    20 1, 0.769
    20,1,0.773

    """
  expected = """
    readings 6
    T 2.508e2 3.285e0
    S 4.044e-4 8.897e-6
    B 2.006e2 6.604e0
    c 1.604e2
    rms 1.472e-3

    """
  with_tool(() => {
    expect run_command("fit 500", input: input) == CommandResult { stdout: expected }
  })
}

test "fit --curve lists each reading in its place, with its fitted drawdown" with scenarios {
  wells = """
    20 0 0
    20 1 0.769
    20 0.001 0.221
    20 0.01 0.544
    20 0.1 0.757
    20 0.1 0.761
    150 0.00001 -0.002
    150 0.01 0.03
    150 0.1 0.179
    150 1 0.192

    """
  expected = """
    20 0 0 0 0
    20 1 0.769 7.721e-1 -3.125e-3
    20 0.001 0.221 2.192e-1 1.813e-3
    20 0.01 0.544 5.446e-1 -6.422e-4
    20 0.1 0.757 7.575e-1 -5.168e-4
    20 0.1 0.761 7.575e-1 3.483e-3
    150 0.00001 -0.002 0 -2.000e-3
    150 0.01 0.03 3.541e-2 -5.412e-3
    150 0.1 0.179 1.778e-1 1.179e-3
    150 1 0.192 1.915e-1 5.234e-4

    """
  with_tool(() => {
    write_file("wells.txt", wells)
    expect run_command("fit 500 wells.txt --curve") == CommandResult { stdout: expected }
    expect run_command("fit 500 --curve", input: "1 1 1\n")
      == not_determined("there are fewer than 4 readings")
  })
}

test "fit says why an aquifer is not determined, with exit code 3" with scenarios {
  steady = """
    20 2 0.773
    20 3 0.776
    20 4 0.77
    20 5 0.776
    60 2 0.436
    60 3 0.436
    60 4 0.443
    60 5 0.437
    150 2 0.194
    150 3 0.197
    150 4 0.198
    150 5 0.194

    """
  with_tool(() => {
    expect run_command("fit 500", input: steady)
      == not_determined("steady drawdown fits as well, and says nothing of S")
    for input in ["r,t,s\n20,0.001,0.222\n20,0.01,0.545\n20,0.1,0.755\n", ""] {
      expect run_command("fit 500", input: input)
        == not_determined("there are fewer than 4 readings")
    }
  })
}

test "fit refuses readings of which only three show a drawdown" with scenarios {
  input = """
    24.4 0.0005 0
    24.4 0.002 0
    24.4 0.008998 0.016
    24.4 0.038693 1.263
    17.6 0.0005 0
    17.6 0.0012057 0
    17.6 0.0030889 0.001

    """
  sheet = """
    20 0 4.312
    20 0.00001 4.311
    20 0.00002 4.312
    20 0.001 4.533
    20 0.01 4.856
    20 0.1 5.069

    """
  with_tool(() => {
    expect run_command("fit 1820", input: input) == not_determined(too_few_show)
    expect run_command("fit 500 --depths --curve", input: sheet) == not_determined(too_few_show)
  })
}

test "fit refuses dozens of wells of which only two show a drawdown" with scenarios {
  set_time_limit(120s)
  var input = ""
  for well in 0..each(40, 36) {
    for k in 0..7 {
      s = if k == 0 { [0.003, 0.001].get(well) else 0.0 } else { 0.0 }
      input.add("{100.0 * F64(1.1).powi(well)} {0.006 / F64(2).powi(k)} {s}\n")
    }
  }

  with_tool(() => {
    expect run_command("fit 3000", input: input) == not_determined(too_few_show)
  })
}

test "fit refuses readings that two aquifers fit equally well" with scenarios {
  input = """
    2.86 3.963 0.06417
    2.964 1.483 0.023532
    1.436 0.2135 0.011285
    2.86 3.963 0.06417
    2.964 1.483 0.023532
    1.436 0.2135 0.011285

    """
  with_tool(() => {
    expect run_command("fit 1", input: input) == not_determined("there's no single best fit")
  })
}

test "fit names a bad Q" with scenarios {
  input = """
    20 0.001 0.222
    20 0.01 0.545
    20 0.1 0.755
    20 1 0.772

    """
  rate = each("0", "-5", "1e-999", "1e999", "nan", "inf", "-inf", "fast")
  with_tool(() => {
    CommandResult { exit_code, stdout, stderr } = run_command("fit {rate}", input: input)
    expect (exit_code, stdout) == (2, "")
    expect stderr.contains("Q")
  })
}

test "fit names its first bad line" with scenarios {
  input = """
    # well A
    r t s
    20 0.001 0.222
    20 0.01 0.545

    r t s
    0 0.1 0.755
    20 1 0.772

    """
  with_tool(() => {
    expect run_command("fit 500", input: input)
      == refusal("line 6: expected three finite numbers, r, t and s")
    expect run_command("fit 500 x") == refusal("\"x\": no such file or folder")
  })
}

test "fit names a line whose decimal comma hides a missing field" with scenarios {
  sheet = """
    r,t,depth
    20,0,4.312
    20 0.1,5.069 # one comma, and three numbers
    20 5, 81
    20,5,81
    20 5,081 # t is missing, by a slip
    20,1 5.081

    """
  with_tool(() => {
    expect run_command(each("fit 500 --depths", "fit 500"), input: sheet)
      == refusal("line 6: this may be two numbers, one with a decimal comma, and not r, t and s")
  })
}
