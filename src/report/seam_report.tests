fn finding(error: F64) -> Finding {
  Finding {
    seam: seams.find()[0],
    side: :above,
    branch: :series,
    error,
    point: grid.point(2.0, 0.5),
  }
}

test "each finding has a row" {
  expect text([finding(1.26e-15)]).lines()[2..] == [
    "seam            side   branch  worst error  near u  near r/B",
    "u = 2, r/B < 2  above  series  1.3e-15      2       0.5",
    "",
    "All are within the stated relative error of 1e-12.",
  ]
}

test "one error above the stated one fails the report" {
  findings = [finding(1e-15), finding(each(1.1e-12, F64.infinity()))]
  expect not is_within_tolerance(findings)
  expect text(findings).ends_with("FAILED: some are above the stated relative error of 1e-12.\n")
}
