// What the baker has asked for. This is all that's saved, and the pie is worked out from it.
import json { Json }
import ./curve { Curve }
import ./vector { Vector }

// Strips end at the rim, under the middle of the crust. Every dish has this radius in the pie's
// own units, so a design fits any of them.
pub const rim = 1000.0
pub const filling_radius = 945.0

pub const most_copies = 12
pub const most_lines = 60
pub const narrowest_mm = 4
pub const widest_mm = 16
pub const smallest_dish_cm = 18
pub const largest_dish_cm = 30
pub const least_piece_cm = 10
pub const most_piece_cm = 60

const reach = 1200
const most_points = 4000
const shortest_line = 100.0

pub type Copies = Int where 1 <= it <= most_copies
pub type WidthMm = Int where narrowest_mm <= it <= widest_mm
pub type DishCm = Int where smallest_dish_cm <= it <= largest_dish_cm
pub type PieceCm = Int where least_piece_cm <= it <= most_piece_cm
pub type Offset = Int where -reach <= it <= reach
pub type Point = (Offset, Offset)

pub fn point_near(vector: Vector) -> Point {
  (vector.x.round().to_int_clamped(-reach, reach), vector.y.round().to_int_clamped(-reach, reach))
}

pub fn vector_of(point: Point) -> Vector { Vector { x: F64(point.0), y: F64(point.1) } }

// A line that's repeated `copies` times round the pie, counting itself.
pub data Line { points: List<Point>, copies: Copies } where 2 <= points.size <= most_points
pub Line is Json

// Makes a line from the path of a pointer, with the shakiness smoothed out. It's none for a dot.
pub fn Line.traced(path: [Vector], copies: Copies) -> Line? {
  if path.size < 2 { return none }
  drawn = Curve(path.list())
  if drawn.length() < shortest_line { return none }

  smooth = drawn.resampled(50.0).rounded().rounded()
  spacing = max(30.0, 2.0 * smooth.length() / F64(most_points))
  Line { points: smooth.resampled(spacing).points.map(point_near), copies }
}

pub fn Line.curve(self) -> Curve { Curve(@points.map(vector_of)) }

pub data Design {
  lines: List<Line> = [],
  // Where the crossings are that have been flipped by hand.
  flips: List<Point> = [],
  // Where a crossing is in each group of the weave that has been inverted to suit those flips.
  inversions: List<Point> = [],
  width_mm: WidthMm = 10,
  dish_cm: DishCm = 23,
  longest_piece_cm: PieceCm = 30,
} where lines.size <= most_lines

pub Design is Json

pub fn units_per_mm_in(dish_cm: DishCm) -> F64 { 2.0 * rim / F64(dish_cm * 10) }
pub fn Design.units_per_mm(self) -> F64 { units_per_mm_in(@dish_cm) }

pub fn Design.unflipped(self) -> Design { Design { ..self, flips: [], inversions: [] } }

// The two designs differ in nothing but their flips and inversions.
pub spec fn Design.is_drawn_like(self, other: Design) -> Bool {
  @lines == other.lines
    and @width_mm == other.width_mm
    and @dish_cm == other.dish_cm
    and @longest_piece_cm == other.longest_piece_cm
}
