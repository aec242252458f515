test "points come back as they were packed" (points: List<(Point, u8)>) {
  repeated = points.flat_map(((point, count)) => List.filled(count % 4, point))
  expect Packed(repeated).points() == repeated
}
