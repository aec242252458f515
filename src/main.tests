// These tests run the real main on a simulated machine.
import server/scenarios { run_command }

fn with_tool(scene: fn()) { scenarios.run(main, autostart: false, scene) }

test "map draws a row for each cell of r/B" with scenarios {
  with_tool(() => {
    rows =
      run_command("map").stdout.lines().filter(line => line.contains("|")).map(line => copy line)
    expect rows.size == 25
    expect rows[4] == "       16 | # # # # # # # # # # # # # # # # # # # # # # # # #"
    expect rows[7] == "        2 | o o o o o o o o o o o o o o o o o o o o o # # # #"
    expect rows[24] == "        0 | . . . . . . . . . . . . . . . . . o o o o # # # #"
  })
}
