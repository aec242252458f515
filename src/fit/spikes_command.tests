// Runs `fit` through the real main, on long logs that end in a spike.
import server/scenarios { CommandResult, run_command }
import ../main { with_tool }
import ./spiked_logs { log_ending_in, two_loggers_sheet }

fn is_not_determined(run: CommandResult) -> Bool {
  run.exit_code == 3 and run.stdout == "" and run.stderr.starts_with("leaky: not determined: ")
}

test "fit takes a long log whose last reading is a lesser spike" with scenarios {
  set_time_limit(120s)
  expected = """
    readings 1440
    T 7.328e-1 8.596e-2
    S 1.017e-1 2.092e-2
    B none
    c none
    rms 2.544e-1

    """
  with_tool(() => {
    expect run_command("fit 1", input: log_ending_in(10)) == CommandResult { stdout: expected }
  })
}

test "fit refuses a long log if a curve through its last reading alone fits best" with scenarios {
  set_time_limit(120s)
  with_tool(() => {
    expect is_not_determined(run_command("fit 1", input: log_ending_in(20)))
  })
}

test "fit --depths refuses two wells' logs, of which one ends in a spike" with scenarios {
  set_time_limit(120s)
  with_tool(() => {
    expect is_not_determined(run_command("fit 1 --depths", input: two_loggers_sheet()))
  })
}
