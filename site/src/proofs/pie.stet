// A flip is saved as a point that's rounded to whole numbers. This shows that it still picks out
// its own crossing, and no other, when the pie is opened again.
part of pie

pub proof fn saved_flips_come_back(pie: Pie, opened: Pie) {
  require opened.is_laid_like(pie) and opened.has_the_flips_of(pie.design)
  claim opened.weave.flipped == pie.weave.flipped

  crossings = pie.weave.tangle.crossings
  prove every i, crossing in crossings {
    opened.crossing_at(vector_of(point_near(crossing.at))) == i
  } by {
    finds_its_crossing(opened, i)
  }

  prove every i, crossing in crossings {
    if pie.weave.flipped[i] { pie.design.flips.has(point_near(crossing.at)) }
  }

  prove every point in pie.design.flips {
    any i, crossing in crossings { pie.weave.flipped[i] and point == point_near(crossing.at) }
  }

  prove every i in 0..crossings.size { opened.weave.flipped[i] == pie.weave.flipped[i] }
}

proof fn finds_its_crossing(pie: Pie, i: Size) {
  require i < pie.crossings().size
  claim pie.crossing_at(vector_of(point_near(pie.crossings()[i].at))) == i

  at = pie.crossings()[i].at
  point = vector_of(point_near(at))
  filling_is_on_the_board(at)
  saved_point_is_close(at)
  own_is_near(at, point, pie.width)
  prove every other in pie.crossings()[..i] {
    not (other.at.distance(point) < pie.width / 2.0)
  } by {
    other_is_far(at, other.at, point, pie.width)
  }
}

spec fn is_on_the_board(at: Vector) -> Bool { at.x.abs() <= 1000.0 and at.y.abs() <= 1000.0 }

proof fn saved_point_is_close(at: Vector) {
  require is_on_the_board(at)
  claim (vector_of(point_near(at)).x - at.x).abs() <= 0.6
  claim (vector_of(point_near(at)).y - at.y).abs() <= 0.6
}

proof fn own_is_near(at: Vector, point: Vector, width: F64) {
  require is_on_the_board(at), layout.is_usable(width)
  require (point.x - at.x).abs() <= 0.6, (point.y - at.y).abs() <= 0.6
  claim at.distance(point) < width / 2.0
}

proof fn other_is_far(at: Vector, other: Vector, point: Vector, width: F64) {
  require is_on_the_board(at), is_on_the_board(other), layout.is_usable(width)
  require (point.x - at.x).abs() <= 0.6, (point.y - at.y).abs() <= 0.6
  require at.distance(other) >= width
  claim not (other.distance(point) < width / 2.0)

  if (other.x - at.x).abs() <= 0.6 * width and (other.y - at.y).abs() <= 0.6 * width {
    is_short(other - at, width)
  } else {
    prove (point.x - other.x).abs() >= 0.55 * width or (point.y - other.y).abs() >= 0.55 * width
    is_long(point - other, width)
  }
}

proof fn is_short(step: Vector, width: F64) {
  require layout.is_usable(width), step.x.abs() <= 0.6 * width, step.y.abs() <= 0.6 * width
  claim step.length() < width
}

proof fn is_long(step: Vector, width: F64) {
  require layout.is_usable(width), step.x.abs() <= 3000.0, step.y.abs() <= 3000.0
  require step.x.abs() >= 0.55 * width or step.y.abs() >= 0.55 * width
  claim step.length() >= width / 2.0
}

proof fn filling_is_on_the_board(at: Vector) {
  require at.length() <= design.filling_radius
  claim is_on_the_board(at)
}
