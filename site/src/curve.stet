// A line through a list of points, which is measured by the distance along it.
import ./vector { Vector }

pub data Curve {
  // A loop doesn't repeat its first point at the end.
  points: List<Vector>,
  is_loop: Bool,
  // How far along each point is. A loop has one more, for the return to its first point.
  distances: List<F64>,
} where distances.size == points.size + (if is_loop { 1 } else { 0 })

pub fn Curve.new(take points: List<Vector>, is_loop: Bool = false) -> Curve {
  require points.size >= 2

  var distances: List<F64> = [0.0]
  for i in 1..(if is_loop { points.size + 1 } else { points.size }) {
    distances.push(distances[i - 1] + points[i - 1].distance(points[i % points.size]))
  }

  Curve { points, is_loop, distances }
}

pub fn Curve.segment_count(self) -> Int { @distances.size - 1 }
pub fn Curve.length(self) -> F64 { @distances[@segment_count()] }

// An index beyond either end goes round a loop, and stops at the end of any other curve.
pub fn Curve.index(self, i: Int) -> Int {
  if 0 <= i < @points.size { return i }
  if @is_loop { i.floor_mod(@points.size) } else { i.clamp(0, @points.size - 1) }
}

pub fn Curve.point(self, i: Int) -> Vector { @points[@index(i)] }

// The unit vector along the curve at one of its points.
pub fn Curve.heading(self, i: Int) -> Vector { (@point(i + 1) - @point(i - 1)).with_length(1.0) }

pub fn Curve.is_end(self, i: Int) -> Bool { not @is_loop and (i == 0 or i == @points.size - 1) }

// How far a point stands out from midway between its neighbors.
pub fn Curve.bulge(self, i: Int) -> Vector {
  if @is_end(i) { Vector {} } else { @point(i) - @point(i - 1).mixed(@point(i + 1), 0.5) }
}

// About one over the radius of the bend at a point.
pub fn Curve.curvature(self, i: Int) -> F64 {
  if @is_end(i) { return 0.0 }
  (before, after) = (@point(i) - @point(i - 1), @point(i + 1) - @point(i))
  turn = after.with_length(1.0).distance(before.with_length(1.0))
  2.0 * turn / max(before.length() + after.length(), 0.001)
}

// The distance between two places on the curve, by the shorter way if it's a loop.
pub fn Curve.between(self, a: F64, b: F64) -> F64 {
  direct = (a - b).abs()
  if @is_loop { min(direct, @length() - direct) } else { direct }
}

// A distance beyond either end is treated as an index is.
fn Curve.within(self, along: F64) -> F64 {
  if @is_loop and @length() > 0.0 {
    along.floor_mod(@length())
  } else {
    along.clamp(0.0, @length())
  }
}

// The segment that a distance falls in, and how far through it that is, from 0 to 1.
pub fn Curve.locate(self, along: F64) -> (Int, F64) {
  wanted = @within(along)
  i = (@distances.partition_point(distance => distance <= wanted) - 1).clamp(
    0,
    @segment_count() - 1,
  )
  span = @distances[i + 1] - @distances[i]
  (i, if span > 0.0 { (wanted - @distances[i]) / span } else { 0.0 })
}

pub fn Curve.at(self, along: F64) -> Vector {
  (i, share) = @locate(along)
  @point(i).mixed(@point(i + 1), share)
}

pub fn Curve.heading_at(self, along: F64) -> Vector {
  (i, share) = @locate(along)
  @heading(i).mixed(@heading(i + 1), share).with_length(1.0)
}

// The same curve with evenly spaced points, about `spacing` apart. The number of segments is a
// multiple of `repeats`, so that a curve which repeats round the pie stays symmetric.
pub fn Curve.resampled(self, spacing: F64, repeats: Int = 1) -> Curve {
  segments = (@length() / spacing / F64(repeats)).round().to_int_clamped(3, 100_000) * repeats
  step = @length() / F64(segments)
  count = if @is_loop { segments } else { segments + 1 }
  Curve(List.filled_by(count, i => @at(F64(i) * step)), is_loop: @is_loop)
}

// Cuts off every corner, which doubles the number of points. The ends stay where they are.
pub fn Curve.rounded(self) -> Curve {
  var points = List<Vector>()
  if not @is_loop { points.push(@point(0)) }
  for i in 0..@segment_count() {
    points.push(@point(i).mixed(@point(i + 1), 0.25))
    points.push(@point(i).mixed(@point(i + 1), 0.75))
  }

  if not @is_loop { points.push(@point(@points.size - 1)) }
  Curve(points, is_loop: @is_loop)
}

// The points between two distances. On a loop, they may run past the start.
pub fn Curve.section(self, from: F64, to: F64) -> List<Vector> {
  (first, _) = @locate(from)
  var points: List<Vector> = [@at(from)]
  var left = to - from + @within(from) - @distances[first]
  for i in first..(if @is_loop { first + @segment_count() + 1 } else { @segment_count() - 1 }) {
    left -= @point(i).distance(@point(i + 1))
    if left <= 0.0 { break }
    points.push(@point(i + 1))
  }

  points.push(@at(to))
  points
}
