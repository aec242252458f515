// Why a line of a sweep or of a pumping test is refused.
import ./well_function/grid

// Lines are numbered from 1.
pub data BadLine { number: Int, reason: Reason }

pub type Reason =
  | lone_cr
  // In a sweep
  | not_two_numbers
  | outside(grid.OutsideDomain)
  // In a pumping test
  | not_three_numbers
  | decimal_comma
  | bad_distance
  | bad_time
  // In depths to water, where a line may be well formed and yet have no drawdown
  | no_resting_depth
  | other_resting_depth
  | huge_drawdown

fn Reason.message(self) -> LogLine {
  match self {
    :lone_cr => "expected LF or CR LF to end the line, and not CR alone"
    :not_two_numbers => "expected two numbers, u and r/B"
    :outside(problem) => problem.message
    :not_three_numbers => "expected three finite numbers, r, t and s"
    :decimal_comma => "this may be two numbers, one with a decimal comma, and not r, t and s"
    :bad_distance => "r must be above 0"
    :bad_time => "t must be at least 0"
    :no_resting_depth => "its well's resting depth is missing, as no line has this r and t = 0"
    :other_resting_depth => "its well already has a different resting depth"
    :huge_drawdown => "its drawdown is too large for a double"
  }
}

pub BadLine is Shown {
  fn text(self) -> LogLine { "line {@number}: {@reason.message()}" }
}

// Is there a CR with more text after it? That text was meant as another line, and a comment would
// swallow it. A CR before a line's first text does no harm, so leave out the leading space.
pub fn has_lone_cr(rest_of_line: [u8]) -> Bool { rest_of_line.trim_end().has('\r') }
