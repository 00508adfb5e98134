import ./helpers { polygon, polyline }

fn tangle_of(strips: [Curve]) -> Tangle { Tangle(strips.map(curve => curve.resampled(7.0))) }

fn across(y: Int) -> Curve { polyline([(-300, y), (300, y)]) }
fn down(x: Int) -> Curve { polyline([(x, -300), (x, 300)]) }

test "square crossings need a strip's width between them" {
  ladder = tangle_of([across(1), down(1), down(101)])
  expect gaps(ladder, 60.0).map(gap => gap.length.round()) == [40.0]
  expect is_roomy(ladder, 99.0) and not is_roomy(ladder, 101.0)
}

test "strips overlap for longer where they cross at a slant" {
  slanted = tangle_of([across(1), polyline([(-200, -200), (200, 200)])])
  expect overlap_reach(slanted.crossings[0], 100.0).round() == 121.0
}

test "three strips through nearly one point are crowded" {
  expect not is_roomy(tangle_of([across(1), down(1), polyline([(-200, -190), (200, 210)])]), 30.0)
}

test "strips that lie along each other are crowded, though they never cross" {
  expect is_roomy(tangle_of([across(0), across(50)]), 45.0)
  expect not is_roomy(tangle_of([across(0), across(50)]), 55.0)
}

test "a sharp corner, a tiny ring and a crossing under the crust have no room either" {
  expect not is_roomy(tangle_of([polygon([(0, 0), (400, 0), (0, 400)])]), 50.0)
  expect not is_roomy(tangle_of([polygon([(0, 0), (20, 0), (0, 20)])]), 50.0)
  expect not is_roomy(tangle_of([down(940), polyline([(0, 1), (1000, 1)])]), 50.0)
}

test "strips that meet exactly at one's corner aren't taken to be apart" {
  tangle = Tangle([across(0), down(3)].map(curve => curve.resampled(10.0)))
  expect tangle.crossings.is_empty() and not is_roomy(tangle, 50.0)
}
