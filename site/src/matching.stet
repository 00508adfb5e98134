// Recognizes a crossing on the pie that a change has made, where it has been numbered and nudged
// afresh. Being near isn't enough, since a neighbor may have been nudged into its place.
import ./design { Line }
import ./tangle { Crossing, Place, Tangle }

// A crossing may be nudged this far by a later change, and still count as the same one.
const farthest_drift = 250.0

// Strips stretch unevenly, so a move along one counts for less than a move across the pie.
const slip_weight = 0.3

// As much of a pie as is needed to recognize its crossings. `strip_lines` has an index into `lines`
// for each strip.
pub data Landmarks { tangle: read Tangle, lines: [Line], strip_lines: [Size] }

// Returns none if the crossing has gone. No two crossings have the same counterpart.
pub fn counterpart(before: Landmarks, crossing: Size, after: Landmarks) -> Size? {
  require crossing < before.tangle.crossings.size
  claim if result is some(found) { could_be(before, crossing, after, found) }
  claim if result is some(found) { nearest_alike(after, found, before) == crossing }
  claim every i in 0..after.tangle.crossings.size {
    if is_best(before, crossing, after, i) and is_best(after, i, before, crossing) { result == i }
  }

  found = try nearest_alike(before, crossing, after)
  if nearest_alike(after, found, before) == crossing { found } else { none }
}

// The two crossings are of the same two strips, which cross the same way, and in nearly one place.
pub spec fn could_be(pie: Landmarks, i: Size, other: Landmarks, j: Size) -> Bool {
  if i >= pie.tangle.crossings.size or j >= other.tangle.crossings.size { return false }
  (own, candidate) = (pie.tangle.crossings[i], other.tangle.crossings[j])
  candidate.at.distance(own.at) < farthest_drift
    and origin(pie, own.first.strip) == origin(other, candidate.first.strip)
    and origin(pie, own.second.strip) == origin(other, candidate.second.strip)
    and cross_the_same_way(pie.tangle, own, other.tangle, candidate)
}

// Of the crossings that are made the same way, however far off, this one has moved the least.
spec fn is_best(pie: Landmarks, i: Size, other: Landmarks, j: Size) -> Bool {
  could_be(pie, i, other, j) and every k, rival in other.tangle.crossings {
    own = pie.tangle.crossings[i]
    if k != j and are_alike(pie, own, other, rival) {
      movement(pie.tangle, own, other.tangle, other.tangle.crossings[j])
        < movement(pie.tangle, own, other.tangle, rival)
    }
  }
}

// If the best match is too far off, the second best isn't taken in its place.
fn nearest_alike(pie: Landmarks, crossing: Size, other: Landmarks) -> Size? {
  require crossing < pie.tangle.crossings.size
  claim if result is some(found) { could_be(pie, crossing, other, found) }
  claim every i in 0..other.tangle.crossings.size {
    if is_best(pie, crossing, other, i) { result == i }
  }

  (own, candidates) = (pie.tangle.crossings[crossing], other.tangle.crossings[..])
  var nearest: Size? = none, least = 0.0
  for i, candidate in candidates {
    invariant if nearest is some(found) {
      found < i
        and are_alike(pie, own, other, candidates[found])
        and identical(least, movement(pie.tangle, own, other.tangle, candidates[found]))
    }

    invariant every k in 0..i {
      if is_best(pie, crossing, other, k) { nearest == k }
    }

    if not are_alike(pie, own, other, candidate) { continue }
    moved = movement(pie.tangle, own, other.tangle, candidate)
    if nearest is none or moved < least { (nearest, least) = (i, moved) }
  }

  if candidates[try nearest].at.distance(own.at) < farthest_drift { nearest } else { none }
}

// How far a crossing would have moved to become the candidate, both across the pie and along its
// strips. In a knot, a neighbor may be nearer, but it's on quite another part of the strip.
fn movement(tangle: Tangle, own: Crossing, other: Tangle, candidate: Crossing) -> F64 {
  (first, second) = matching_places(tangle, own, other, candidate)
  slipped = slip(tangle, own.first, other, first) + slip(tangle, own.second, other, second)
  candidate.at.distance(own.at) + slip_weight * slipped
}

// How far apart two places are along a strip, allowing for its change of length.
fn slip(tangle: Tangle, own: Place, other: Tangle, candidate: Place) -> F64 {
  curve = other.strips[candidate.strip]
  curve.between(own.along * curve.length() / tangle.strips[own.strip].length(), candidate.along)
}

fn are_alike(pie: Landmarks, own: Crossing, other: Landmarks, candidate: Crossing) -> Bool {
  origin(pie, own.first.strip) == origin(other, candidate.first.strip)
    and origin(pie, own.second.strip) == origin(other, candidate.second.strip)
    and cross_the_same_way(pie.tangle, own, other.tangle, candidate)
}

// What a strip is known by from one pie to the next: its line, and which of that line's strips it
// is. If a line has been drawn twice, the count runs on through both.
data Origin { rank: Int, line: read Line }

fn origin(pie: Landmarks, strip: Size) -> Origin {
  line = pie.lines[pie.strip_lines[strip]]
  Origin { rank: pie.strip_lines[..strip].count(i => pie.lines[i] == line), line }
}

// So one strip is never taken for another, even a copy of it.
pub proof fn origins_differ(pie: Landmarks, earlier: Size, later: Size) {
  require earlier < later < pie.strip_lines.size
  claim if origin(pie, earlier) returns a {
    if origin(pie, later) returns b { a != b }
  }
}

// Two strips may cross several times close together. Then one of them comes from the other side, or
// both have turned back. Nudging alone can turn a crossing through more than a right angle.
fn cross_the_same_way(tangle: Tangle, own: Crossing, other: Tangle, candidate: Crossing) -> Bool {
  (first, second) = matching_places(tangle, own, other, candidate)
  (a, b, c, d) = (own.first.heading, own.second.heading, first.heading, second.heading)
  a.cross(b) * c.cross(d) > 0.0 and a.dot(c) + b.dot(d) > -1.0
}

// The candidate's places, in the order of those that they would have come from.
fn matching_places(
  tangle: Tangle,
  own: Crossing,
  other: Tangle,
  candidate: Crossing,
) -> (Place, Place) {
  if have_swapped(tangle, own, other, candidate) {
    (candidate.second, candidate.first)
  } else {
    (candidate.first, candidate.second)
  }
}

// Where a loop crosses itself, its first strand becomes its second if its start slips past.
pub fn have_swapped(tangle: Tangle, own: Crossing, other: Tangle, candidate: Crossing) -> Bool {
  (first, second) = (candidate.first, candidate.second)
  if not other.strips[first.strip].is_loop or first.strip != second.strip { return false }

  slip(tangle, own.first, other, second) + slip(tangle, own.second, other, first)
    < slip(tangle, own.first, other, first) + slip(tangle, own.second, other, second)
}
