// Times each branch, and the combined evaluator, on sweeps of drawdown observations.
import unicode
import extra/timing
import ../well_function/batching
import ../well_function/grid { Branch, Point }
import ../well_function/well

// The median time for one observation, in nanoseconds, alone and as part of a sweep.
pub data Timing { name: Text, observations: Size, single_ns: F64, batched_ns: F64 }

const combined = "combined"

fn single_case(name: Str) -> Text { "{name} single" }
fn batched_case(name: Str) -> Text { "{name} batched" }

// The observations that fall in one branch.
type Share { branch: Branch, points: List<Point> }
  claim every point in @points { point.branch() == @branch }

fn Share.of(branch: Branch, points: [Point]) -> Share {
  Share { branch, points: points.filter(point => point.branch() == branch) }
}

fn Share.values(self) -> List<F64> {
  var out = List.filled(@points.size, 0.0)
  batching.fill(@branch, @points, edit out)
  out
}

// A branch is timed on the observations that fall in it, with the choice already made. The combined
// evaluator's time includes placing each point and splitting the sweep.
pub fn measure(sweeps: [List<Point>]) -> List<Timing> {
  points = sweeps.flat_map(points => copy points)
  shares = Branch.all.map(branch => Share.of(branch, points))
  branch_inputs = shares.map(share => {
    batch = timing.inputs_with_size([share], "observations", own => own.points.size)
    (share.branch, timing.inputs(share.points), batch)
  })

  point_inputs = timing.inputs(points)
  sweep_inputs = timing.inputs_with_size(sweeps, "observations", whole => whole.size)

  report = timing.run(timing.Options { time_per_case: 200ms }, (edit bench) => {
    for (branch, singles, batch) in branch_inputs {
      bench.time(single_case(branch.name), singles, point => well.value_by(branch, point))
      bench.time(batched_case(branch.name), batch, own => own.values())
    }

    bench.time(single_case(combined), point_inputs, point => well.value(point))
    bench.time(batched_case(combined), sweep_inputs, whole => batching.values(whole))
  })

  shares.map(share => summarize(report, share.branch.name, share.points.size))
    + [summarize(report, combined, points.size)]
}

fn summarize(report: timing.Report, name: Str, observations: Size) -> Timing {
  single = report.get(single_case(name)) else panic("every case was timed")
  batched = report.get(batched_case(name)) else panic("every case was timed")
  Timing {
    name,
    observations,
    single_ns: single.median(),
    batched_ns: batched.median() / batched.mean_input_size,
  }
}

pub fn text(sweep_count: Size, timings: [Timing]) -> Text {
  var rows: List<List<Text>> = [["evaluator", "observations", "one at a time", "in batches"]]
  for Timing { name, observations, single_ns, batched_ns } in timings {
    rows.push([name, "{observations}", "{single_ns.to_fixed(1)} ns", "{batched_ns.to_fixed(1)} ns"])
  }

  "Median time per call, on {sweep_count} sweeps of drawdown observations\n\n"
    + unicode.format_table(rows, [:left, :right, :right, :right])
}
