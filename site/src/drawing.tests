import ./helpers { across, down, pie_of, points, points_in, polygon, polyline }

test "a loop's path is closed" {
  curves = [polyline([(0, 0), (5, 0)]), polygon([(1, 1), (2, 1), (2, 2)])]
  expect path_of(curves) == "M0.0 0.0L5.0 0.0M1.0 1.0L2.0 1.0L2.0 2.0Z"
}

// A strip is 87 wide, and the bridge goes on for 0.4 of that on each side.
test "the bridge lies along whichever strip is on top, and spans the other" {
  var pie = pie_of([across(0), down(0)])
  bridge = points_in(bridges_path(pie, 0.0))
  expect (bridge[10] - bridge[0]).distance(Vector { x: 156.5 }) < 1.0

  pie.flip(0)
  turned = points_in(bridges_path(pie, 0.0))
  expect (turned[10] - turned[0]).distance(Vector { y: 156.5 }) < 1.0
}

test "shadows fall beside the top strip, and not on it" {
  pie = pie_of([across(0), down(0)])
  middle = pie.crossings()[0].at
  offsets = points_in(shadows_path(pie, 0.5)).map(point => (point - middle).y)
  expect offsets.all(y => 42.0 < y.abs() < 87.0) and offsets.count(y => y < 0.0) * 2 == offsets.size
}

test "a bridge stops halfway to a crossing that's close by" {
  bridge = points_in(bridges_path(pie_of([across(0), down(0), down(130)]), 0.0))
  expect bridge[10].x.is_near(63.0, 1.0)
}
