// The command line of `leaky`.
import cli
import io
import ./branch_map
import ./grid
import ./well

// Evaluates the Hantush leaky well function W(u, r/B).
data Options { command: Command }

type Command =
  | at(u: F64, r_over_b: F64)  // print W at one point
  | map                        // print the branch of each cell

Options is cli.Cli { command as "COMMAND" }

fn run(command: Command) {
  match command {
    :at(u, r_over_b) => io.write_stdout("{well.value(grid.point(u, r_over_b))}\n")
    :map => io.write_stdout(branch_map.text())
  }
}

fn main() -> u8 {
  options = cli.read<Options>("leaky") catch e { return cli.report(e) }
  run(options.command) catch e { return io.report(2, "leaky: {e}") }

  0
}
