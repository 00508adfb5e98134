// Turns a drawn line into the center lines of its strips. Each one is either a loop, or runs from
// crust to crust, which is what makes an alternating weave possible.
import math { tau }
import ./curve { Curve }
import ./design { Line, filling_radius, rim }
import ./vector { Vector }

// A line that ends this near to its start, or to a copy's start, is joined to it.
const join_distance = 90.0

// While a line is being drawn, there's a ring of this radius round each of those starts.
pub const ring_radius = 45.0

const step = 25.0

// A line that's shorter than this is a dot, and so is a run of one that's left inside the rim.
const shortest_run = 90.0

// A strip that's made of several copies joined together `repeats` that often round the pie.
pub data Shape { curve: Curve, repeats: Int = 1 }

pub fn shapes_of(line: Line) -> List<Shape> {
  drawn = line.curve().resampled(step)
  first = match joined_copy(line) {
    some(copy_index) => chained(drawn, copy_index, line.copies)
    none => Shape { curve: drawn }
  }

  trimmed = within_dish(first)
  var shapes = List<Shape>()
  for copy_index in 0..line.copies / first.repeats {
    for shape in trimmed {
      points = shape.curve.points.map(point => turned(point, copy_index, line.copies))
      shapes.push(Shape { ..shape, curve: Curve(points, is_loop: shape.curve.is_loop) })
    }
  }

  shapes
}

pub fn turned(point: Vector, copy_index: Int, copies: Int) -> Vector {
  point.rotated(tau * F64(copy_index) / F64(copies))
}

// Which copy's start the line ends at, if any. Copy 0 is the line itself.
pub fn joined_copy(line: Line) -> Int? {
  // A line that ends inside any rings is joined at one of those.
  claim every i in 0..line.copies {
    if can_join(line.curve()) and gap_to(line.curve(), i, line.copies) < ring_radius {
      result is some(joined) and gap_to(line.curve(), joined, line.copies) < ring_radius
    }
  }

  claim if result is some(joined) {
    0 <= joined < line.copies and gap_to(line.curve(), joined, line.copies) < join_distance
  }

  curve = line.curve()
  if not can_join(curve) { return none }

  gaps = List.filled_by(line.copies, i => gap_to(curve, i, line.copies))
  if gaps.find_where(gap => gap < ring_radius) is some(on_ring) { return on_ring }

  // A near miss counts too, unless the line is so short that it could hardly end anywhere else.
  if curve.length() < 3.0 * join_distance { return none }
  gaps.find_where(gap => gap < join_distance)
}

// A dot is no line, and one that begins on the crust is already anchored there.
fn can_join(curve: Curve) -> Bool {
  curve.length() >= shortest_run and curve.at(0.0).length() <= filling_radius
}

// How far a curve ends from the start of one of its copies.
fn gap_to(curve: Curve, copy_index: Int, copies: Int) -> F64 {
  curve.at(curve.length()).distance(turned(curve.at(0.0), copy_index, copies))
}

// Follows the copies from end to start until they come back round. Each is shortened a little, so
// that an end which overshoots leaves no kink.
fn chained(drawn: Curve, stride: Int, copies: Int) -> Shape {
  trim = min(0.6 * join_distance, drawn.length() / 5.0)
  link = drawn.section(trim, drawn.length() - trim)
  repeats = copies / stride.gcd(copies)
  var points = List<Vector>()
  for i in 0..repeats {
    points.append(link.map(point => turned(point, i * stride, copies)))
  }

  Shape { curve: Curve(points, is_loop: true).resampled(step, repeats: repeats), repeats }
}

// Trims off whatever hangs over the rim, and extends each end that's left to the crust.
fn within_dish(shape: Shape) -> List<Shape> {
  var points = copy shape.curve.points
  if shape.curve.is_loop {
    outside = points.find_where(is_outside) else return [shape]
    points.rotate_left(outside)
  }

  runs = points.split_where(is_outside).filter(run => run.size >= 2).map(run => Curve(run.list()))
  runs.filter(run => shows(run)).map(run => Shape { curve: extended(run) })
}

fn is_outside(point: Vector) -> Bool { point.length() >= rim - 1.0 }

// A sliver along the crust isn't worth a strip.
fn shows(run: Curve) -> Bool {
  run.length() >= shortest_run and run.points.any(point => point.length() < filling_radius - step)
}

fn extended(curve: Curve) -> Curve {
  // The last flick of a pointer says little about where the line was going, so look further back.
  (start, end) = (curve.at(0.0), curve.at(curve.length()))
  before = way_to_crust(start, start - curve.at(3.0 * step))
  after = way_to_crust(end, end - curve.at(curve.length() - 3.0 * step))
  Curve(before.reversed() + curve.points + after)
}

// Carries straight on, and bends outward near the crust so as not to meet it at a glancing angle.
fn way_to_crust(from: Vector, toward: Vector) -> List<Vector> {
  var heading = if toward.length() > 0.0 { toward.with_length(1.0) } else { Vector.toward(0.0) }
  var points = List<Vector>(), at = from + heading * step
  while at.length() < rim - step / 2.0 {
    points.push(at)
    heading = (heading + at.with_length(0.15 * (at.length() / rim).powi(4))).with_length(1.0)
    at += heading * step
  }

  points.push(at.with_length(rim))
  points
}
