// Fits a design's strips into the dish. They're nudged until there's room for them, and if that
// isn't enough, they're cut narrower. Flips are saved by position, so changing any number here, or
// in shaping, crowding or nudge, may move the strips of a saved pie and lose its flips.
import math { pi }
import ./crowding
import ./curve { Curve }
import ./design {
  Design, DishCm, Line, WidthMm, filling_radius, narrowest_mm, rim, units_per_mm_in, widest_mm,
}
import ./nudge
import ./shaping { Shape }
import ./tangle { Crossing, Tangle }

const filling_area = pi * filling_radius * filling_radius

// This is several times what any dish can hold, so it's refused before any work is done.
const hopeless_length = 500_000.0

const nudges_a_round = 8
const usual_rounds = 10
const shortest_strip = 5.5  // This is in strip widths.

// Nudging aims for more room than the check asks for. So even strips that would pass after one
// round get a second, to go on spreading and smoothing out.
const fewest_rounds = 2

// Each crossing covers at least a square of a strip's width, and needs free pastry round it. Once
// those squares come to this much, more nudging is taken to be a waste of time.
const hopeless_crossed_area = filling_area / 3.0

// Each step of narrowing costs a whole try at settling. Strips that are wider than this go by 2 mm,
// since that's about the same share of them as 1 mm is of the narrowest.
const finely_narrowed_mm = 8

// These allow only for rounding.
const farthest = rim + 0.001
const nearest_end = rim - 0.001

pub type Layout {
  pub readonly tangle: Tangle,
  // For each strip, which of the design's lines it comes from.
  pub readonly lines: List<Size>,
  pub readonly width_mm: WidthMm,
  pub readonly width: F64,
}
  claim keep_apart(@tangle.crossings, @width)
  claim are_on_the_filling(@tangle.crossings) and is_usable(@width)
  claim have_no_loose_ends(@tangle.strips)

// A third strand through a crossing would make more crossings in the same place.
pub spec fn keep_apart(crossings: [Crossing], distance: F64) -> Bool {
  every i, a in crossings {
    every b in crossings[..i] { a.at.distance(b.at) >= distance }
  }
}

pub spec fn are_on_the_filling(crossings: [Crossing]) -> Bool {
  every crossing in crossings { crossing.at.length() <= filling_radius }
}

// Any strip in any dish is between these widths, in the pie's units.
pub spec fn is_usable(width: F64) -> Bool { 20.0 <= width <= 200.0 }

// Each strip is a loop, or runs from crust to crust, and none goes outside, where it could pass
// round another's end. That's what an alternating weave needs.
pub spec fn have_no_loose_ends(strips: [Curve]) -> Bool {
  every curve in strips {
    every i, point in curve.points {
      is_end = not curve.is_loop and (i == 0 or i == curve.points.size - 1)
      point.length() <= farthest and (if is_end { point.length() >= nearest_end })
    }
  }
}

// A design's strips, which have yet to find room. It leaves out the width that was asked for, so
// that can't affect which widths have room.
data Sketch { shapes: List<Shape>, lines: List<Size>, dish_cm: DishCm }

fn Sketch.of(drawn: [Line], dish_cm: DishCm) -> Sketch? {
  if drawn.sum(line => line.curve().length() * F64(line.copies)) > hopeless_length { return none }

  var shapes = List<Shape>(), lines = List<Size>()
  for i, line in drawn {
    for shape in shaping.shapes_of(line) {
      shapes.push(Shape { ..shape, curve: shifted(shape.curve, 2.0 + 0.1 * F64(i)) })
      lines.push(i)
    }
  }

  Sketch { shapes, lines, dish_cm }
}

fn Sketch.in_units(self, width_mm: WidthMm) -> F64 { F64(width_mm) * units_per_mm_in(@dish_cm) }

// Gives the widest strips that have room, up to the design's width, or none if there are none.
pub fn Layout.fit(design: Design) -> Layout? {
  claim if result is some(layout) { layout.width_mm <= design.width_mm }

  sketch = try Sketch.of(design.lines, design.dish_cm)
  sketch.widest_up_to(design.width_mm)
}

// This is only the start of `fit`, which is quick, and is enough for most designs.
pub fn Layout.first_try(design: Design) -> Layout? {
  sketch = try Sketch.of(design.lines, design.dish_cm)
  if sketch.is_too_much_pastry(design.width_mm) { return none }
  sketch.narrowed(design.width_mm, design.width_mm)
}

pub proof fn asking_for_more_never_gives_less(design: Design, wider: Design) {
  require wider.lines == design.lines, wider.dish_cm == design.dish_cm
  require wider.width_mm >= design.width_mm
  claim if Layout.fit(design) returns some(given) {
    if Layout.fit(wider) returns other { other is some(found) and found.width_mm >= given.width_mm }
  }
}

pub proof fn a_width_that_is_given_can_be_asked_for(design: Design, exact: Design) {
  require exact.lines == design.lines, exact.dish_cm == design.dish_cm
  claim if Layout.fit(design) returns some(given) and given.width_mm == exact.width_mm {
    if Layout.fit(exact) returns other { other is some(found) and identical(found, given) }
  }
}

fn Sketch.widest_up_to(self, asked: WidthMm) -> Layout? {
  claim if result is some(layout) {
    layout.width_mm <= asked and identical(result, @at_width(layout.width_mm))
  }

  claim every mm in narrowest_mm..=asked {
    if result is none or (result is some(layout) and mm > layout.width_mm) { @at_width(mm) is none }
  }

  for mm in reverse narrowest_mm..=asked {
    if @at_width(mm) is some(layout) { return layout }
  }

  none
}

// Wider strips push each other further apart, even if they don't fit themselves. So strips that
// won't settle from where they were drawn are tried again from each greater width.
fn Sketch.at_width(self, width_mm: WidthMm) -> Layout? {
  claim if result is some(layout) { layout.width_mm == width_mm }

  for first_mm in width_mm..=widest_mm {
    if @is_too_much_pastry(first_mm) { break }
    if @narrowed(first_mm, width_mm) is some(layout) { return layout }
  }

  none
}

// A weave has two layers at most, so it's no use trying strips that would more than cover the pie.
fn Sketch.is_too_much_pastry(self, width_mm: WidthMm) -> Bool {
  width = @in_units(width_mm)
  length = @shapes.sum(shape => max(shape.curve.length(), shortest_strip * width))
  length * width > 1.2 * filling_area
}

// Nudges the strips at one width, and then narrows them by steps to the other.
fn Sketch.narrowed(self, first_mm: WidthMm, last_mm: WidthMm) -> Layout? {
  claim if result is some(layout) { layout.width_mm == last_mm }

  var sketch = copy self, mm: Int = first_mm
  while mm > last_mm {
    _ = sketch.settle(mm)
    mm -= if mm > finely_narrowed_mm { 2 } else { 1 }
  }

  sketch.settle(last_mm)
}

// Leaves the strips wherever they've been nudged to, whether or not they found room.
fn Sketch.settle(edit self, width_mm: WidthMm) -> Layout? {
  claim if result is some(layout) { layout.width_mm == width_mm }

  width = @in_units(width_mm)
  for round in 0..rounds_for(width_mm) {
    @shapes = after_a_round(@shapes, width)
    tangle = Tangle(@shapes.map(shape => shape.curve.rounded()))
    if F64(tangle.crossings.size) * width * width > hopeless_crossed_area { break }
    if round + 1 >= fewest_rounds and is_sound(tangle, width) {
      return Layout { tangle, lines: @lines, width_mm, width }
    }

    if round >= usual_rounds { @shapes = unjammed(@shapes, tangle.crossings) }
  }

  none
}

// Strips that lie exactly on each other, or meet at exactly one point, wouldn't know which way to
// part. So each starts out a hair to its right, which keeps the copies symmetric.
fn shifted(curve: Curve, by: F64) -> Curve {
  points =
    List.filled_by(curve.points.size, i => curve.points[i] + curve.heading(i).sideways() * by)
  Curve(points, is_loop: curve.is_loop)
}

// The narrowest strips are the last hope, so they get the longest try.
fn rounds_for(width_mm: WidthMm) -> Int {
  if width_mm == narrowest_mm { 3 * usual_rounds } else { usual_rounds }
}

// As a last resort, a knot that's jammed in the middle is spread toward the crust, and one that's
// jammed against the crust is drawn in.
fn unjammed(shapes: [Shape], crossings: [Crossing]) -> List<Shape> {
  is_central = 2 * crossings.count(crossing => crossing.at.length() < 0.6 * rim) > crossings.size
  shapes.map(shape => {
    points = shape.curve.points.map(
      point => point * (if is_central { 1.05 - 0.05 * point.length() / rim } else { 0.98 })
    )
    Shape { ..shape, curve: Curve(points, is_loop: shape.curve.is_loop) }
  })
}

fn after_a_round(shapes: [Shape], width: F64) -> List<Shape> {
  var strips = shapes.map(
    shape => big_enough(shape.curve, width).resampled(0.45 * width, repeats: shape.repeats)
  )
  strips = nudge.nudged_repeatedly(strips, width, nudges_a_round)
  List.filled_by(shapes.size, i => Shape { curve: strips[i], repeats: shapes[i].repeats })
}

// Pastry can't be bent into a tiny ring or hook. A ring is enlarged about its middle, and a hook
// about the crust that it hangs from.
fn big_enough(curve: Curve, width: F64) -> Curve {
  length = curve.length()
  if length >= shortest_strip * width { return curve }

  center = curve.at(0.0).mixed(curve.at(if curve.is_loop { length / 2.0 } else { length }), 0.5)
  scale = shortest_strip * width / max(length, 1.0)
  Curve(curve.points.map(point => center.mixed(point, scale)), is_loop: curve.is_loop)
}

fn is_sound(tangle: Tangle, width: F64) -> Bool {
  claim if result {
    keep_apart(tangle.crossings, width) and have_no_loose_ends(tangle.strips)
  }

  crowding.is_roomy(tangle, width)
    and are_apart(tangle.crossings, width)
    and are_anchored(tangle.strips)
}

fn are_anchored(strips: [Curve]) -> Bool {
  claim result == have_no_loose_ends(strips)

  for curve in strips {
    for i, point in curve.points {
      if not (point.length() <= farthest) { return false }
      if curve.is_end(i) and not (point.length() >= nearest_end) { return false }
    }
  }

  true
}

fn are_apart(crossings: [Crossing], distance: F64) -> Bool {
  claim result == keep_apart(crossings, distance)

  for i, a in crossings {
    if not crossings[..i].all(b => a.at.distance(b.at) >= distance) { return false }
  }

  true
}
