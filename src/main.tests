// These tests run the real main on a simulated machine.
import server/scenarios { CommandResult, run_command }

fn with_tool(scene: fn()) { scenarios.run(main, autostart: false, scene) }

test "map draws a row for each cell of r/B" with scenarios {
  with_tool(() => {
    rows =
      run_command("map").stdout.lines().filter(line => line.contains("|")).map(line => copy line)
    expect rows.size == 25
    expect rows[4] == "       16 | # # # # # # # # # # # # # # # # # # # # # # # # #"
    expect rows[7] == "        2 | o o o o o o o o o o o o o o o o o o o o o # # # #"
    expect rows[24] == "        0 | . . . . . . . . . . . . . . . . . o o o o # # # #"
  })
}

test "at prints one value" with scenarios {
  with_tool(() => {
    printed = run_command("at 0.01 0.1").stdout.trim().to_float() else panic("it's a number")
    expect printed.is_near(3.815016520680862, 4e-12)
  })
}

fn refusal(message: Str) -> CommandResult {
  CommandResult { exit_code: 2, stderr: "leaky: {message}\n" }
}

test "at refuses a point outside the domain" with scenarios {
  with_tool(() => {
    expect run_command("at 0 1") == refusal("u must be above 0 and below 512")
    expect run_command("at 512 1") == refusal("u must be above 0 and below 512")
    expect run_command("at 1 -1") == refusal("r/B must be at least 0 and below 512")
    expect run_command("at nan 1").exit_code == 2
  })
}
