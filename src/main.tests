// Runs the real main on a simulated machine. `at` is tested here, and each other command in the
// folder that serves it.
import server/scenarios { CommandResult, run_command }

pub fn with_tool(scene: fn()) { scenarios.run(main, autostart: false, scene) }

pub fn with_spoiled_tool(scene: fn()) { scenarios.run(spoiled_main, autostart: false, scene) }

// The program, with one branch slightly wrong on the far side of its last seam.
fn spoiled_main() -> u8 {
  run_with((branch, point) => {
    is_spoiled = branch == :quadrature and point.r_over_b == 16.0
    well.value_by(branch, point) * if is_spoiled { 1.0 + 2e-12 } else { 1.0 }
  })
}

pub fn refusal(message: Str) -> CommandResult {
  CommandResult { exit_code: 2, stderr: "leaky: {message}\n" }
}

test "at prints one value" with scenarios {
  with_tool(() => {
    printed = run_command("at 0.01 0.1").stdout.trim().to_float() else panic("it's a number")
    expect printed.is_near(3.815016520680862, 4e-12)
  })
}

test "at gives the Theis well function when r/B is 0" with scenarios {
  with_tool(() => {
    expect run_command("at 1 0") == CommandResult { stdout: "0.21938393439552029\n" }
  })
}

test "at refuses a point outside the domain" with scenarios {
  with_tool(() => {
    expect run_command("at 0 1") == refusal("u must be above 0 and below 512")
    expect run_command("at 512 1") == refusal("u must be above 0 and below 512")
    expect run_command("at 1 -1") == refusal("r/B must be at least 0 and below 512")
    expect run_command("at 1 512") == refusal("r/B must be at least 0 and below 512")
    expect run_command("at nan 1").exit_code == 2
  })
}
