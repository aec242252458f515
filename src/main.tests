// Runs the real main on a simulated machine. `at` is tested here, and each other command in the
// folder that serves it.
import server/scenarios { CommandResult, run_command, write_file }
import ./fit/command { not_determined }

pub fn with_tool(scene: fn()) { scenarios.run(main, autostart: false, scene) }

pub fn with_spoiled_tool(scene: fn()) { scenarios.run(spoiled_main, autostart: false, scene) }

// The program, with one branch slightly wrong on the far side of its last seam.
fn spoiled_main() -> u8 {
  run_with((branch, point) => {
    is_spoiled = branch == :quadrature and point.r_over_b == 16.0
    well.value_by(branch, point) * if is_spoiled { 1.0 + 2e-12 } else { 1.0 }
  })
}

pub fn refusal(message: Str) -> CommandResult {
  CommandResult { exit_code: 2, stderr: "leaky: {message}\n" }
}

test "at prints one value" with scenarios {
  with_tool(() => {
    printed = run_command("at 0.01 0.1").stdout.trim().to_float() else panic("it's a number")
    expect printed.is_near(3.815016520680862, 4e-12)
  })
}

test "at refuses a point outside the domain" with scenarios {
  with_tool(() => {
    expect run_command("at 0 1") == refusal("u must be above 0 and below 512")
    expect run_command("at 512 1") == refusal("u must be above 0 and below 512")
    expect run_command("at 1 -1") == refusal("r/B must be at least 0 and below 512")
    expect run_command("at nan 1").exit_code == 2
  })
}

test "fit --depths fits a field sheet's two wells, each from its own resting depth" with scenarios {
  sheet = "r (m),t (d),depth (m)\r\n20,0,4.312\r\n20,0.001,4.533\r\n20,0.003,4.702\r\n"
    + "20,0.01,4.856\r\n20,0.1,5.069\r\n20,1,5.081\r\n150,0,6.87\r\n150,0.01,6.9\r\n"
    + "150,0.03,6.979\r\n150,0.1,7.049\r\n150,1,7.062\r\n"
  expected = "readings 11\nT 2.480e2 2.745e0\nS 3.994e-4 9.994e-6\nB 1.947e2 4.756e0\n"
    + "c 1.528e2\nrms 4.590e-3\n"
  with_tool(() => {
    write_file("sheet.csv", sheet)
    expect run_command("fit 500 sheet.csv --depths") == CommandResult { stdout: expected }
  })
}

test "fit --depths takes negative depths, and a resting depth that comes last" with scenarios {
  input = "# a flowing well, whose water stands above the mark\n40 1 -0.358\n40 2 -0.287\n"
    + "40 4 -0.191\n40 8 -0.109\n40 15 -0.013\n40 30 0.08\n40 60 0.168\n40 120 0.267\n"
    + "40 240 0.363\n40 480 0.452\n40.0 0 -0.5\n"
  expected =
    "readings 11\nT 3.180e-1 1.868e-3\nS 2.060e-4 4.413e-6\nB none\nc none\n" + "rms 3.885e-3\n"
  with_tool(() => {
    expect run_command("fit --depths 0.55", input: input) == CommandResult { stdout: expected }
  })
}

test "fit --curve --depths spells each drawdown to four digits" with scenarios {
  input = "150 0 12.25\n20 0 9.6\n20 0.001 9.821\n150 0.001 12.248\n20 0.01 10.144\n"
    + "150 0.01 12.28\n20 0.1 10.357\n20 0.1 10.361\n150 0.1 12.429\n150 1 12.442\n"
    + "20 1 10.369\n"
  expected = """
    150 0 0 0 0
    20 0 0 0 0
    20 0.001 2.210e-1 2.192e-1 1.813e-3
    150 0.001 -2.000e-3 1.344e-6 -2.001e-3
    20 0.01 5.440e-1 5.446e-1 -6.422e-4
    150 0.01 3.000e-2 3.541e-2 -5.412e-3
    20 0.1 7.570e-1 7.575e-1 -5.168e-4
    20 0.1 7.610e-1 7.575e-1 3.483e-3
    150 0.1 1.790e-1 1.778e-1 1.179e-3
    150 1 1.920e-1 1.915e-1 5.235e-4
    20 1 7.690e-1 7.721e-1 -3.125e-3

    """
  with_tool(() => {
    expect run_command("fit 500 --curve --depths", input: input)
      == CommandResult { stdout: expected }
  })
}

test "fit --depths names a bad line, or else the first that has no drawdown" with scenarios {
  no_rest = "r t depth\n20 0 4.312\n20 0.001 4.533\n\n150 0.01 6.9\n60 0.01 5.5\n"
    + "20 0.01 4.856\n150 0.1 7.049\n"
  dry = "20 0.001 4.533\n20 0.01 4.856\n20 0.1 dry\n20 1 5.081\n"
  with_tool(() => {
    expect run_command("fit 500 --depths", input: no_rest)
      == refusal("line 5: its well's resting depth is missing, as no line has this r and t = 0")
    expect run_command("fit 500 --depths", input: dry)
      == refusal("line 3: expected three finite numbers, r, t and s")
    expect run_command("fit 500 --depths", input: "20 0 4.3\n20 0 4.4\n")
      == refusal("line 2: its well already has a different resting depth")
    expect run_command("fit 500 --depths", input: "20 1 1e308\n20 0 -1e308\n")
      == refusal("line 1: its drawdown is too large for a double")
  })
}

test "fit --depths refuses water levels that were given as heights" with scenarios {
  input = "20 0 31.2\n20 0.001 30.979\n20 0.01 30.656\n20 0.1 30.443\n20 1 30.431\n"
  with_tool(() => {
    expect run_command("fit 500 --depths", input: input)
      == not_determined("no reading after pumping began shows a drawdown")
  })
}

test "depths give the answer that their drawdowns do, whatever the marks' heights" with scenarios {
  marks = each((0.0, 0.0), (4.312, 6.87), (-0.5, 1234.567), (-98765.4321, 0.001))
  drawdowns = [0.769, 0.757, 0.544, 0.221, 0.0, 0.192, 0.179, 0.03, -0.002, 0.0]
  var plain_lines = "", sheet = ""
  for at, s in drawdowns {
    (r, mark) = if at < 5 { (20, marks.0) } else { (150, marks.1) }
    t = [1.0, 0.1, 0.01, 0.001, 0.0][at % 5]
    plain_lines.add("{r} {t} {s}\n")
    sheet.add("{r} {t} {(mark + s).to_fixed(4)}\n")
  }

  with_tool(() => {
    expected = run_command("fit 500", input: plain_lines)
    expect expected.exit_code == 0 and run_command("fit 500 --depths", input: sheet) == expected
  })
}

// A day's readings, a minute apart, of which the last was taken as the logger was lifted out.
fn log_ending_in(last: Int) -> Text {
  lines = List.filled_by(1439, at => {
    "30 {at + 1} {(0.1 * (1.0 + F64(at + 1) / 50.0).ln()).to_fixed(3)}\n"
  })

  lines.join("") + "30 1440 {last}\n"
}

fn is_not_determined(run: CommandResult) -> Bool {
  run.exit_code == 3 and run.stdout == "" and run.stderr.starts_with("leaky: not determined: ")
}

test "fit refuses a long log if a curve through its last reading alone fits best" with scenarios {
  set_time_limit(120s)
  with_tool(() => {
    expect is_not_determined(run_command("fit 1", input: log_ending_in(20)))
  })
}

test "fit takes a long log whose last reading is a lesser spike" with scenarios {
  set_time_limit(120s)
  expected =
    "readings 1440\nT 7.328e-1 8.596e-2\nS 1.017e-1 2.092e-2\nB none\nc none\n" + "rms 2.544e-1\n"
  with_tool(() => {
    expect run_command("fit 1", input: log_ending_in(10)) == CommandResult { stdout: expected }
  })
}

// Two loggers' drawdowns in millimeters, at t = 1 to 259.
const near_log = """
  83 105 118 124 130 136 140 145 150 153 156 160 161 165 165 171 171 175 177 176 178 178 182 182
  182 183 188 186 189 192 193 191 194 189 195 192 193 198 199 196 201 202 203 203 200 199 199 203
  206 202 207 206 207 208 209 209 209 213 208 209 216 214 214 214 212 213 219 214 216 215 216 215
  217 219 217 219 219 220 220 219 218 224 221 224 221 224 218 228 226 225 221 228 226 223 220 225
  227 234 227 226 231 226 226 228 231 231 227 229 232 229 227 231 230 233 228 230 232 234 235 234
  231 235 233 232 231 235 237 235 238 235 234 235 237 233 236 236 236 240 237 237 238 242 234 237
  242 241 241 239 241 242 242 239 245 242 240 238 241 241 241 241 242 243 240 240 243 243 245 243
  243 246 247 244 245 247 244 247 248 245 245 246 251 243 244 245 241 248 249 251 249 249 246 248
  251 249 246 248 249 250 248 248 250 250 254 251 246 252 247 253 253 252 252 254 248 255 251 250
  250 249 254 254 249 252 252 251 252 253 255 252 253 251 251 258 252 252 253 251 254 251 253 257
  258 253 257 258 258 255 259 254 256 255 257 256 256 257 262 256 256 260 5317
  """
const far_log = """
  14 28 35 39 48 53 60 62 61 69 73 73 80 76 80 82 85 87 85 87 93 90 93 96 98 94 97 99 99 104 100
  101 103 104 108 106 103 112 114 109 113 109 113 111 115 112 114 117 114 119 118 118 117 124 119
  119 123 126 122 126 125 124 122 125 125 126 125 129 126 131 128 135 132 129 132 134 130 131 130
  133 132 133 133 138 132 134 134 137 137 132 138 136 136 136 135 140 137 137 141 139 141 141 139
  143 143 142 135 141 143 143 142 143 145 142 142 144 147 144 144 146 142 147 144 148 147 147 146
  147 148 148 148 147 149 153 149 149 148 148 147 149 149 151 151 149 153 150 150 153 146 153 152
  151 157 154 155 151 153 148 158 153 151 158 153 156 155 155 154 157 161 155 153 158 157 155 157
  157 155 155 157 160 155 159 160 159 161 157 157 157 160 163 160 158 160 156 159 160 162 160 163
  158 161 162 162 164 162 158 162 161 160 164 162 159 163 162 163 162 164 164 164 167 165 167 169
  163 162 165 167 164 167 163 167 168 167 166 163 163 167 166 170 169 163 166 168 166 169 164 167
  170 170 167 166 167 170 170 166 173 166 168 169
  """

test "fit --depths refuses two wells' logs, of which one ends in a spike" with scenarios {
  set_time_limit(120s)
  var sheet = "r,t,depth\n15,0,4.312\n60,0,6.87\n"
  for (r, rest, logged) in [(15, 4.312, near_log), (60, 6.87, far_log)] {
    for at, word in logged.words().list() {
      millimeters = word.to_float() else panic("it's a number")
      sheet.add("{r},{at + 1},{(rest + millimeters / 1000.0).to_fixed(3)}\n")
    }
  }

  with_tool(() => {
    expect is_not_determined(run_command("fit 1 --depths", input: sheet))
  })
}
