import ./helpers { points, polygon, polyline }

fn crossings_met(tangle: Tangle) -> List<List<Size>> {
  tangle.routes.map(route => route.strands.map(strand => strand.crossing))
}

test "crossings are numbered along the strips, whichever way those run" {
  leftward = polyline([(50, 0), (-50, 0)])
  arch = polyline([(-20, 30), (-20, -30), (10, -30), (10, 30)])
  tangle = Tangle([leftward, arch])
  expect tangle.crossings.map(crossing => crossing.at) == points([(10, 0), (-20, 0)])
  expect crossings_met(tangle) == [[0, 1], [1, 0]]
  expect tangle.routes[1].strands.map(strand => tangle.place(strand).along) == [30.0, 120.0]
}

test "a strip that crosses itself goes through that crossing twice" {
  tangle = Tangle([polygon([(-10, -10), (10, 10), (10, -10), (-10, 10)])])
  expect crossings_met(tangle) == [[0, 0]]
  expect tangle.routes[0].step_count() == 2
}

test "the segment that closes a loop can be crossed too" {
  square = polygon([(0, 0), (40, 0), (40, 40), (0, 40)])
  tangle = Tangle([square, polyline([(-10, 10), (10, 10)])])
  expect tangle.crossings.map(crossing => crossing.first.along) == [150.0]
}

expect Tangle([]).crossings.is_empty()
