import ./helpers { points, polygon, polyline }

fn crossings_met(tangle: Tangle) -> List<List<Size>> {
  tangle.routes.map(route => route.strands.map(strand => strand.crossing))
}

test "crossings are numbered along the strips, whichever way those run" {
  leftward = polyline([(50, 0), (-50, 0)])
  arch = polyline([(-20, 30), (-20, -30), (10, -30), (10, 30)])
  tangle = Tangle([leftward, arch])
  expect tangle.crossings.map(crossing => crossing.at) == points([(10, 0), (-20, 0)])
  expect crossings_met(tangle) == [[0, 1], [1, 0]]
  expect tangle.routes[1].strands.map(strand => tangle.place(strand).along) == [30.0, 120.0]
}

test "a strip that crosses itself goes through that crossing twice" {
  tangle = Tangle([polygon([(-10, -10), (10, 10), (10, -10), (-10, 10)])])
  expect crossings_met(tangle) == [[0, 0]]
  expect tangle.routes[0].step_count() == 2
}

test "the segment that closes a loop can be crossed too" {
  square = polygon([(0, 0), (40, 0), (40, 40), (0, 40)])
  tangle = Tangle([square, polyline([(-10, 10), (10, 10)])])
  expect tangle.crossings.map(crossing => crossing.first.along) == [150.0]
}

expect Tangle([]).crossings.is_empty()

data Sketch { corners: List<(i8, i8)>, is_loop: Bool } where 2 <= corners.size <= 8

fn Sketch.sides(self) -> List<(Vector, Vector)> {
  corners = points(@corners.map(((x, y)) => (Int(x), Int(y))))
  count = if @is_loop { corners.size } else { corners.size - 1 }
  List.filled_by(count, i => (corners[i], corners[(i + 1) % corners.size]))
}

// Walks along one strip, and notes how far it has come and where it is at each crossing. The
// corners are small whole numbers, so rounding doesn't change what crosses.
fn walked(own: Sketch, all: [Sketch]) -> List<(F64, Vector)> {
  var met = List<(F64, Vector)>(), distance = 0.0
  for (a, b) in own.sides() {
    for (c, d) in all.flat_map(other => other.sides()) {
      turn = (b - a).cross(d - c)
      if turn == 0.0 { continue }
      (t, u) = ((c - a).cross(d - c) / turn, (c - a).cross(b - a) / turn)
      if 0.0 < t < 1.0 and 0.0 < u < 1.0 { met.push((distance + t * a.distance(b), a.mixed(b, t))) }
    }

    distance += a.distance(b)
  }

  met.sorted_by(((along, _)) => along)
}

// The claims put a route in order of `along`, and this shows that `along` is the true distance.
test "a route is what someone meets who walks along its strip" (sketches: [Sketch; 3]) {
  tangle = Tangle(sketches.map(sketch => {
    Curve(points(sketch.corners.map(((x, y)) => (Int(x), Int(y)))), is_loop: sketch.is_loop)
  }))

  for strip, route in tangle.routes {
    met = walked(sketches[strip], sketches)
    expect route.strands.size == met.size
    for i, (along, at) in met {
      expect tangle.place(route.strands[i]).along.is_near(along, 0.000001)
      expect tangle.crossings[route.strands[i].crossing].at.distance(at) < 0.000001
    }
  }
}
