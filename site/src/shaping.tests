import ./design { Copies }
import ./helpers { Corner, arc, line, points, scribble }

fn ends(shape: Shape) -> List<Vector> {
  [shape.curve.at(0.0), shape.curve.at(shape.curve.length())]
}

fn is_near(found: [Vector], wanted: [(Int, Int)]) -> Bool {
  found.size == wanted.size and points(wanted).all(b => found.any(a => a.distance(b) < 1.0))
}

test "a dot isn't a line" {
  expect Line.traced(points([(0, 0)]), 1) is none
  expect Line.traced(points([(0, 0), (30, 30)]), 1) is none
}

test "loose ends carry on to the crust" {
  expect is_near(shapes_of(line([(100, 0), (300, 0)])).flat_map(ends), [(-1000, 0), (1000, 0)])
}

test "copies are spread evenly round the pie" {
  found = shapes_of(line([(0, 100), (0, 300)], copies: 3)).map(shape => ends(shape)[1])
  expect is_near(found, [(0, 1000), (-866, -500), (866, -500)])
}

test "a line that comes back to its start is a loop, even if it stops short or overshoots" {
  degrees = each(350, 360, 370)
  [ring] = shapes_of(arc(0, 0, 400, degrees))[..] else panic("expected one strip")
  expect ring.curve.is_loop and ring.curve.length().is_near(2513.0, 20.0)
}

test "a line that ends at a copy's start joins it" {
  // Each copy leads to the next but one. Five make one star, and six make two triangles.
  star = shapes_of(line([(0, -700), (411, 566)], copies: 5))
  expect star.map(shape => (shape.curve.is_loop, shape.repeats)) == [(true, 5)]
  triangles = shapes_of(line([(0, -700), (606, 350)], copies: 6))
  expect triangles.map(shape => (shape.curve.is_loop, shape.repeats)) == [(true, 3), (true, 3)]
}

test "a line joins the copy whose ring it ends on, even if it's short or its own start is near" {
  side = line([(0, -500), (250, -433)], copies: 12)
  petal = line([(0, -150), (0, -800), (400, -693), (75, -130)], copies: 12)
  found = shapes_of(each(petal, side))
  expect found.map(shape => (shape.curve.is_loop, shape.repeats)) == [(true, 12)]
}

test "what's drawn off the pie is trimmed away" {
  expect shapes_of(line([(-500, -300), (1150, -300), (1150, 300), (-500, 300)])).size == 2
  expect shapes_of(arc(700, 0, 450, 360)).map(shape => shape.curve.is_loop) == [false]
  expect shapes_of(line([(900, 900), (1100, 700)])).is_empty()
  expect shapes_of(line([(-400, 970), (400, 970)])).is_empty()
}

test "every strip stays in the dish, and is a loop or ends at the crust" (
  corners: List<Corner>,
  copies: Copies,
) {
  for shape in shapes_of(scribble(corners, copies) else return) {
    expect shape.curve.points.all(point => point.length() < rim + 0.001)
    expect shape.curve.is_loop or ends(shape).all(end => end.length().is_near(rim, 0.001))
  }
}
