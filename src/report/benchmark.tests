// Time is simulated here, so test/run.sh does the real measuring.

test "a batch's median time is shared among its observations" {
  report = timing.Report {
    cases: [
      timing.Case { name: "series single", samples_ns: [30.0, 31.0, 90.0] },
      timing.Case { name: "series batched", samples_ns: [3250.0], mean_input_size: 500.0 },
    ],
  }

  expect text(8, [summarize(report, "series", 500)]).lines() == [
    "Median time per call, on 8 sweeps of drawdown observations",
    "",
    "evaluator  observations  one at a time  in batches",
    "series              500        31.0 ns      6.5 ns",
  ]
}
