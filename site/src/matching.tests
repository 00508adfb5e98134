import random
import ./curve { Curve }
import ./design { Design, WidthMm }
import ./helpers { across, are_knotted_alike, down, pie_of, polygon, polyline, random_knot }
import ./pie { Pie }

// Which of the second tangle's crossings are made the way that the first one's first crossing is.
fn alike(before: List<Curve>, after: List<Curve>) -> List<Bool> {
  (tangle, other) = (Tangle(before.map(fine)), Tangle(after.map(fine)))
  other.crossings.map(crossing => cross_the_same_way(tangle, tangle.crossings[0], other, crossing))
}

fn fine(curve: Curve) -> Curve { curve.resampled(7.0) }

test "the four crossings of two hairpins are told apart" {
  hairpins: List<Curve> = [
    polyline([(-100, -20), (100, -20), (100, 20), (-100, 20)]),
    polyline([(-30, -100), (-30, 100), (30, 100), (30, -100)]),
  ]

  expect alike(hairpins, hairpins) == [true, false, false, false]
}

test "a crossing is the same one after it has been turned through a hundred degrees" {
  strips: List<Curve> = [polyline([(-100, 1), (100, 1)]), polyline([(1, -100), (1, 100)])]
  turned = strips.map(curve => Curve(curve.points.map(point => point.rotated(1.75))))
  expect alike(strips, turned) == [true]
}

test "a loop's crossing is the same one after the loop's start has slipped past it" {
  rest = [(100, 100), (100, -100), (-100, 100), (-100, -100)].list()
  begun_at = each(-20, 20)
  expect alike(
    [polygon([(-30, -30)].list() + rest)],
    [polygon([(begun_at, begun_at)].list() + rest)],
  ) == [true]
}

test "a crossing is recognized on the same pie, but not where other lines cross" {
  pie = pie_of([across(0), down(0)])
  expect counterpart(pie.landmarks(), 0, pie.landmarks()) == some(0)
  other = pie_of([across(0), down(10)])
  expect counterpart(pie.landmarks(), 0, other.landmarks()) is none
}

test "each crossing of a knot is recognized at another width, unless it has moved far" (seed: u32) {
  set_time_limit(2m)
  var rng = random.new(seed)
  lines = [random_knot(edit rng)]
  before = Pie.of(Design { lines, width_mm: WidthMm(rng.between(4, 16)) }) else panic("no room")
  after = Pie.of(Design { lines, width_mm: WidthMm(rng.between(4, 16)) }) else panic("no room")
  if not are_knotted_alike(before, after) { return }

  for i, crossing in before.crossings() {
    is_near = crossing.at.distance(after.crossings()[i].at) < 250.0
    expect counterpart(before.landmarks(), i, after.landmarks())
      == if is_near { some(i) } else { none }
  }
}
