test "ticks are close around every mark, and few between them" {
  marks = [0.0, -1000.0]
  found = ticks(5.0, -1e15, 0.25, marks)
  expect found.size < 300 and found.last() == -1e15
  for at in 1..found.size {
    if marks.any(mark => (found[at] - mark).abs() < turning_width) {
      expect found[at - 1] - found[at] < 0.2501
    }
  }
}
