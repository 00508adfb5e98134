import ./helpers { points, polygon, polyline }

fn elbow() -> Curve { polyline([(0, 0), (40, 0), (40, 20)]) }
fn square() -> Curve { polygon([(0, 0), (40, 0), (40, 40), (0, 40)]) }

expect elbow().length() == 60.0
expect square().length() == 160.0

test "a distance past the end stops there, unless the curve is a loop" {
  expect [-5.0, 50.0, 99.0].map(along => elbow().at(along)) == points([(0, 0), (40, 10), (40, 20)])
  expect [-10.0, 170.0].map(along => square().at(along)) == points([(0, 10), (10, 0)])
}

test "resampling spaces the points evenly" {
  expect elbow().resampled(19.0).points == points([(0, 0), (20, 0), (40, 0), (40, 20)])
  expect square().resampled(9.0).points.size == 18
  expect square().resampled(9.0, repeats: 4).points.size == 16
}

test "rounding cuts the corners and keeps the ends" {
  expect elbow().rounded().points == points([(0, 0), (10, 0), (30, 0), (40, 5), (40, 15), (40, 20)])
}

test "a section follows the corners, even past the start of a loop" {
  expect elbow().section(30.0, 50.0) == points([(30, 0), (40, 0), (40, 10)])
  expect elbow().section(-10.0, 5.0) == points([(0, 0), (5, 0)])
  expect square().section(-10.0, 50.0) == points([(0, 10), (0, 0), (40, 0), (40, 10)])
}

test "a curve of no length is a point" {
  dot = polygon([(7, 7), (7, 7)])
  expect dot.resampled(10.0).at(3.0) == Vector { x: 7.0, y: 7.0 }
}
