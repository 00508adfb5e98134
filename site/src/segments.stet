// Finds which straight segments cross. They lie on a fine grid of whole numbers, so that rounding
// can't hide a crossing or count one twice.
import ./vector { Vector }

part proofs/segments

const steps_per_unit = 1000.0
const grid_limit = 2_000_000

pub type Coordinate = Int where -grid_limit <= it <= grid_limit
pub data Spot { x: Coordinate, y: Coordinate }

pub fn Spot.near(point: Vector) -> Spot {
  Spot {
    x: (point.x * steps_per_unit).round().to_int_clamped(-grid_limit, grid_limit),
    y: (point.y * steps_per_unit).round().to_int_clamped(-grid_limit, grid_limit),
  }
}

// `index` says which of its strip's segments this is.
pub data Segment { from: Spot, to: Spot, strip: Size = 0, index: Size = 0 }

fn Segment.left(self) -> Coordinate { min(@from.x, @to.x) }
fn Segment.right(self) -> Coordinate { max(@from.x, @to.x) }

// This is positive on one side of the segment's line, negative on the other, and zero on it.
fn Segment.side_of(self, spot: Spot) -> Int {
  (@to.x - @from.x) * (spot.y - @from.y) - (@to.y - @from.y) * (spot.x - @from.x)
}

fn Segment.separates_ends_of(self, other: Segment) -> Bool {
  (from, to) = (@side_of(other.from), @side_of(other.to))
  (from < 0 and to > 0) or (from > 0 and to < 0)
}

// Segments that only touch, as neighbors on a strip do, don't cross.
pub fn Segment.crosses(self, other: Segment) -> Bool {
  @separates_ends_of(other) and other.separates_ends_of(self)
}

// How far through this segment the other one crosses it, from 0 to 1.
pub fn Segment.share_before(self, other: Segment) -> F64 {
  (from, to) = (F64(other.side_of(@from)), F64(other.side_of(@to)))
  from / (from - to)
}

// Sweeps from left to right, so each segment is compared only with those that begin above or
// below it.
pub fn crossing_pairs(segments: [Segment]) -> List<(Segment, Segment)> {
  claim every pair in result {
    segments.has(pair.0) and segments.has(pair.1) and pair.0.crosses(pair.1)
  }

  claim every a in segments {
    every b in segments {
      if a.crosses(b) { result.has((a, b)) or result.has((b, a)) }
    }
  }

  claim if are_distinct(segments) { has_no_repeats(result) }

  sorted = segments.sorted_by(segment => segment.left())
  prove if are_distinct(segments) { are_distinct(sorted) }
  var pairs = List<(Segment, Segment)>()
  for i, a in sorted {
    invariant every pair in pairs { sorted[..i].has(pair.0) }
    invariant every first in 0..i {
      every second in first + 1..sorted.size { is_noted(sorted[first], sorted[second], pairs) }
    }

    pairs.append(crossings_with(a, sorted[i + 1..]))
  }

  pairs
}

pub spec fn are_distinct(segments: [Segment]) -> Bool {
  every j in 0..segments.size {
    every i in 0..j { segments[i] != segments[j] }
  }
}

// No pair is there twice, either way round.
pub spec fn has_no_repeats(pairs: [(Segment, Segment)]) -> Bool {
  every j in 0..pairs.size {
    every i in 0..j {
      pairs[i] != pairs[j] and pairs[i] != (pairs[j].1, pairs[j].0)
    }
  }
}

spec fn is_noted(a: Segment, b: Segment, pairs: [(Segment, Segment)]) -> Bool {
  if a.crosses(b) { pairs.has((a, b)) }
}

fn crossings_with(a: Segment, later: [Segment]) -> List<(Segment, Segment)> {
  proved require later.is_sorted_by(segment => segment.left())
  claim every pair in result { pair.0 == a and later.has(pair.1) and a.crosses(pair.1) }
  claim every b in later { is_noted(a, b, result) }
  claim if are_distinct(later) { has_no_repeats(result) }

  var pairs = List<(Segment, Segment)>()
  for b in later {
    if b.left() > a.right() { break }
    if a.crosses(b) { pairs.push((a, b)) }
  }

  // Stopping early misses nothing, since a segment that begins beyond `a` can't cross it.
  prove every b in later {
    if b.left() > a.right() { not a.crosses(b) }
  }

  pairs
}
