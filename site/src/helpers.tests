// Shapes that several files' tests share.
import ./curve { Curve }
import ./vector { Vector }

pub fn points(pairs: [(Int, Int)]) -> List<Vector> {
  pairs.map(((x, y)) => Vector { x: F64(x), y: F64(y) })
}

pub fn polyline(pairs: [(Int, Int)]) -> Curve { Curve(points(pairs)) }
pub fn polygon(pairs: [(Int, Int)]) -> Curve { Curve(points(pairs), is_loop: true) }
