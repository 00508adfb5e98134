// The claims about crossings all trust `crosses`, so this holds it to what crossing means.
part of segments

// The point that's `on_a / whole` of the way along a is also `on_b / whole` of the way along b, and
// it isn't an end of either.
spec fn meet_inside(a: Segment, b: Segment, on_a: Int, on_b: Int, whole: Int) -> Bool {
  0 < on_a < whole
    and 0 < on_b < whole
    and a.from.x * whole + (a.to.x - a.from.x) * on_a
      == b.from.x * whole + (b.to.x - b.from.x) * on_b
    and a.from.y * whole + (a.to.y - a.from.y) * on_a
      == b.from.y * whole + (b.to.y - b.from.y) * on_b
}

spec fn are_parallel(a: Segment, b: Segment) -> Bool {
  (a.to.x - a.from.x) * (b.to.y - b.from.y) == (a.to.y - a.from.y) * (b.to.x - b.from.x)
}

pub proof fn segments_that_cross_meet(a: Segment, b: Segment) {
  require a.crosses(b)
  claim not are_parallel(a, b)
  claim meet_inside(
    a,
    b,
    b.side_of(a.from).abs(),
    a.side_of(b.from).abs(),
    (b.side_of(a.from) - b.side_of(a.to)).abs(),
  )
}

pub proof fn segments_that_meet_cross(a: Segment, b: Segment, on_a: Int, on_b: Int, whole: Int) {
  require meet_inside(a, b, on_a, on_b, whole) and not are_parallel(a, b)
  claim a.crosses(b)

  // The same argument serves for each segment.
  ends_are_separated(a, b, on_a, on_b, whole)
  ends_are_separated(b, a, on_b, on_a, whole)
}

proof fn ends_are_separated(a: Segment, b: Segment, on_a: Int, on_b: Int, whole: Int) {
  require meet_inside(a, b, on_a, on_b, whole) and not are_parallel(a, b)
  claim a.separates_ends_of(b)

  (ax, ay) = (a.to.x - a.from.x, a.to.y - a.from.y)
  (bx, by) = (b.to.x - b.from.x, b.to.y - b.from.y)
  signs_differ(a.side_of(b.from), ax * by - ay * bx, on_b, whole)
}

// `side` starts at b's first end, changes by `turn` along it, and is zero where the two meet.
proof fn signs_differ(side: Int, turn: Int, part: Int, whole: Int) {
  require 0 < part < whole and turn != 0 and side * whole == -turn * part
  claim (side < 0 and side + turn > 0) or (side > 0 and side + turn < 0)
}
