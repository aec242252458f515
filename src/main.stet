// The command line of `leaky`.
import cli
import io
import ./fit/depths
import ./fit/fit
import ./fit/fit_report
import ./fit/readings { Reading }
import ./report/benchmark
import ./report/branch_map
import ./report/seam_report
import ./report/seams
import ./report/timed_sweeps
import ./sweep/pipeline
import ./well_function/batching
import ./well_function/grid { Branch, Point }
import ./well_function/well

// Evaluates the Hantush leaky well function W(u, r/B).
data Options { command: Command? }

type Command =
  | at(u: F64, r_over_b: F64)  // print W at one point
  | sweep(file: cli.FileOrDash?)  // print W for each line "u r/B" of a file, or standard input
  | batches(file: cli.FileOrDash?)  // print the batches that such a sweep is split into
  | fit(q: Rate, file: cli.FileOrDash?, FitOptions)  // fit an aquifer to lines "r t s"
  | map  // print the branch of each cell
  | seams  // print the worst error along each seam
  | time  // print the time per call on realistic sweeps
  | report  // print the map, the seams and the times, as with no command

data FitOptions {
  curve: Bool,   // print each reading with its fitted drawdown, and the difference
  depths: Bool,  // read depths to water, and subtract each well's depth at t = 0
}

// The pumping rate.
type Rate = F64 where 0.0 < it <= F64.max_value(), "must be finite and above 0"

Options is cli.Cli { command as "COMMAND" }

// Observations are numbered from 1 here, and a batch's last one is included.
fn print_batches(points: [Point]) {
  io.with_stdout(add => {
    for batch in batching.split(points) {
      add("{batch.start + 1} {batch.end} {batch.branch.name}\n")
    }
  })
}

fn parse_test(input: [u8], options: FitOptions) -> List<Reading> {
  if options.depths {
    depths.drawdowns(readings.parse_entries(input))
  } else {
    readings.parse(input)
  }
}

// Returns the exit code, which is 3 if the aquifer is not determined.
fn print_fit(rate: Rate, path: Path?, options: FitOptions) -> u8 {
  input = io.reader_or_stdin(path)
  all = parse_test(input.read_all(), options)
  found = fit.fit(rate, all) catch reason { return io.report(3, "leaky: {reason}") }
  text = if options.curve {
    fit_report.curve(found, all, from_depths: options.depths)
  } else {
    fit_report.summary(found)
  }

  io.with_stdout(add => add(text))
  0
}

// Returns the exit code, which is 1 if an error is above the stated one.
fn print_seams(evaluate: fn(Branch, Point) -> F64) -> u8 {
  findings = seams.find().flat_map(seam => seams.measure(seam, evaluate))
  io.write_stdout(seam_report.text(findings))
  if seam_report.is_within_tolerance(findings) { 0 } else { 1 }
}

fn print_times() {
  sweeps = timed_sweeps.sweeps()
  io.write_stdout(benchmark.text(sweeps.size, benchmark.measure(sweeps)))
}

fn print_report(evaluate: fn(Branch, Point) -> F64) -> u8 {
  io.write_stdout(branch_map.text() + "\n")
  exit_code = print_seams(evaluate)
  io.write_stdout("\n")
  print_times()
  exit_code
}

fn run(command: Command, evaluate: fn(Branch, Point) -> F64) -> u8 {
  match command {
    :at(u, r_over_b) => io.write_stdout("{well.value(grid.point(u, r_over_b))}\n")
    :sweep(file) => pipeline.print_values(file?.path())
    :batches(file) => print_batches(pipeline.read_points(file?.path()))
    :fit(rate, file, options) => return print_fit(rate, file?.path(), options)
    :map => io.write_stdout(branch_map.text())
    :seams => return print_seams(evaluate)
    :time => print_times()
    :report => return print_report(evaluate)
  }

  0
}

// A Q such as -inf looks like an option, but has to be named like any other bad one.
fn report_usage(error: cli.Error) -> u8 {
  if error.command == "fit" and error.reason is :unknown_option and error.operand_count == 0 {
    return io.report(2, "leaky: expected a number for Q, and not the option {error.name}")
  }

  cli.report(error)
}

// The seams are measured on `evaluate`, so that a test can have them fail.
fn run_with(evaluate: fn(Branch, Point) -> F64) -> u8 {
  options = cli.read<Options>("leaky") catch e { return report_usage(e) }
  run(options.command else :report, evaluate) catch e { return io.report(2, "leaky: {e}") }
}

fn main() -> u8 { run_with(well.value_by) }
