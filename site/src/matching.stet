// Recognizes a crossing on the pie that a change has made, where it has been numbered and nudged
// afresh. Being near isn't enough, since a neighbor may have been nudged into its place.
import ./design { Line }
import ./tangle { Crossing, Tangle }

// A crossing may be nudged this far by a later change, and still count as the same one.
const farthest_drift = 250.0

// As much of a pie as is needed to recognize its crossings. `strip_lines` has an index into `lines`
// for each strip.
pub data Outline { tangle: read Tangle, lines: [Line], strip_lines: [Size] }

// Returns none if the crossing has gone. No two crossings have the same counterpart.
pub fn counterpart(before: Outline, crossing: Size, after: Outline) -> Size? {
  require crossing < before.tangle.crossings.size
  claim if result is some(found) { could_be(before, crossing, after, found) }
  claim if result is some(found) { nearest_alike(after, found, before) == crossing }
  claim every i in 0..after.tangle.crossings.size {
    if is_best(before, crossing, after, i) and is_best(after, i, before, crossing) { result == i }
  }

  found = try nearest_alike(before, crossing, after)
  if nearest_alike(after, found, before) == crossing { found } else { none }
}

// The two crossings are of the same two strips, which cross the same way, and in nearly one place.
pub spec fn could_be(pie: Outline, i: Size, other: Outline, j: Size) -> Bool {
  if i >= pie.tangle.crossings.size or j >= other.tangle.crossings.size { return false }
  (own, candidate) = (pie.tangle.crossings[i], other.tangle.crossings[j])
  candidate.at.distance(own.at) < farthest_drift
    and origin(pie, own.first.strip) == origin(other, candidate.first.strip)
    and origin(pie, own.second.strip) == origin(other, candidate.second.strip)
    and cross_the_same_way(pie.tangle, own, other.tangle, candidate)
}

// Of the crossings that it could be, this is the nearest.
spec fn is_best(pie: Outline, i: Size, other: Outline, j: Size) -> Bool {
  could_be(pie, i, other, j) and every k, rival in other.tangle.crossings {
    at = pie.tangle.crossings[i].at
    if k != j and could_be(pie, i, other, k) {
      other.tangle.crossings[j].at.distance(at) < rival.at.distance(at)
    }
  }
}

fn nearest_alike(pie: Outline, crossing: Size, other: Outline) -> Size? {
  require crossing < pie.tangle.crossings.size
  claim if result is some(found) { could_be(pie, crossing, other, found) }
  claim every i in 0..other.tangle.crossings.size {
    if is_best(pie, crossing, other, i) { result == i }
  }

  own = pie.tangle.crossings[crossing]
  var nearest: Size? = none, least = farthest_drift
  for i, candidate in other.tangle.crossings {
    invariant match nearest {
      some(found) => found < i
        and could_be(pie, crossing, other, found)
        and identical(least, other.tangle.crossings[found].at.distance(own.at))
      none => least == farthest_drift
    }

    invariant every k in 0..i {
      if is_best(pie, crossing, other, k) { nearest == k }
    }

    distance = candidate.at.distance(own.at)
    if distance < least and are_alike(pie, own, other, candidate) {
      (nearest, least) = (i, distance)
    }
  }

  nearest
}

fn are_alike(pie: Outline, own: Crossing, other: Outline, candidate: Crossing) -> Bool {
  origin(pie, own.first.strip) == origin(other, candidate.first.strip)
    and origin(pie, own.second.strip) == origin(other, candidate.second.strip)
    and cross_the_same_way(pie.tangle, own, other.tangle, candidate)
}

// What a strip is known by from one pie to the next: its line, and which of that line's strips it
// is. If a line has been drawn twice, the count runs on through both.
data Origin { rank: Int, line: read Line }

fn origin(pie: Outline, strip: Size) -> Origin {
  line = pie.lines[pie.strip_lines[strip]]
  Origin { rank: pie.strip_lines[..strip].count(i => pie.lines[i] == line), line }
}

// So one strip is never taken for another, even a copy of it.
pub proof fn origins_differ(pie: Outline, earlier: Size, later: Size) {
  require earlier < later < pie.strip_lines.size
  claim if origin(pie, earlier) returns a {
    if origin(pie, later) returns b { a != b }
  }
}

// Two strips may cross several times close together. Then one of them comes from the other side, or
// both have turned back. Nudging alone can turn a crossing through more than a right angle.
fn cross_the_same_way(tangle: Tangle, own: Crossing, other: Tangle, candidate: Crossing) -> Bool {
  (a, b) = (own.first.heading, own.second.heading)
  (c, d) = if have_swapped(tangle, own, other, candidate) {
    (candidate.second.heading, candidate.first.heading)
  } else {
    (candidate.first.heading, candidate.second.heading)
  }

  a.cross(b) * c.cross(d) > 0.0 and a.dot(c) + b.dot(d) > -1.0
}

// Where a loop crosses itself, its first strand becomes its second if its start slips past.
fn have_swapped(tangle: Tangle, own: Crossing, other: Tangle, candidate: Crossing) -> Bool {
  curve = other.strips[candidate.first.strip]
  if not curve.is_loop or candidate.first.strip != candidate.second.strip { return false }

  scale = curve.length() / tangle.strips[own.first.strip].length()
  (first, second) = (own.first.along * scale, own.second.along * scale)
  curve.between(first, candidate.second.along) + curve.between(second, candidate.first.along)
    < curve.between(first, candidate.first.along) + curve.between(second, candidate.second.along)
}
