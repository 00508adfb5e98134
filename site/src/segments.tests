fn segment(x1: Coordinate, y1: Coordinate, x2: Coordinate, y2: Coordinate) -> Segment {
  Segment { from: Spot { x: x1, y: y1 }, to: Spot { x: x2, y: y2 } }
}

test "segments cross only where each passes through the other" {
  across = segment(0, 0, 8, 0)
  expect across.crosses(segment(2, -1, 2, 1))
  expect across.share_before(segment(2, -1, 2, 1)) == 0.25
  expect not across.crosses(segment(9, -1, 9, 1))
  expect not across.crosses(segment(8, 0, 8, 5))
  expect not across.crosses(segment(4, 0, 12, 0))
  expect not across.crosses(across)
}

test "the sweep finds as many crossings as trying every pair does" (ends: List<(i8, i8, i8, i8)>) {
  segments = ends.map(((a, b, c, d)) => segment(Int(a), Int(b), Int(c), Int(d)))
  ordered_pairs = segments.sum(a => segments.count(b => a.crosses(b)))
  expect crossing_pairs(segments).size * 2 == ordered_pairs
}
