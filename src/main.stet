// The command line of `leaky`.
import cli
import io
import ./branch_map

// Evaluates the Hantush leaky well function W(u, r/B).
data Options { command: Command }

type Command =
  | map  // print the branch of each cell

Options is cli.Cli { command as "COMMAND" }

fn run(command: Command) {
  match command {
    :map => io.write_stdout(branch_map.text())
  }
}

fn main() -> u8 {
  options = cli.read<Options>("leaky") catch e { return cli.report(e) }
  run(options.command) catch e { return io.report(2, "leaky: {e}") }

  0
}
