// Recognizes a crossing on the pie that a change has made, where it has been numbered and nudged
// afresh. Being near isn't enough, since a neighbor may have been nudged into its place.
import ./design { Line }
import ./pie { Pie }
import ./tangle { Crossing, Tangle }

// A crossing may be nudged this far by a later change, and still count as the same one.
pub const farthest_drift = 250.0

// Returns none if the crossing has gone. No two crossings have the same counterpart.
pub fn counterpart(before: Pie, crossing: Size, after: Pie) -> Size? {
  found = try nearest_alike(before, crossing, after)
  if nearest_alike(after, found, before) == crossing { found } else { none }
}

fn nearest_alike(pie: Pie, crossing: Size, other: Pie) -> Size? {
  own = pie.crossings()[crossing]
  var nearest: Size? = none, least = farthest_drift
  for i, candidate in other.crossings() {
    distance = candidate.at.distance(own.at)
    if distance < least and are_alike(pie, own, other, candidate) {
      (nearest, least) = (i, distance)
    }
  }

  nearest
}

fn are_alike(pie: Pie, own: Crossing, other: Pie, candidate: Crossing) -> Bool {
  origin(pie, own.first.strip) == origin(other, candidate.first.strip)
    and origin(pie, own.second.strip) == origin(other, candidate.second.strip)
    and cross_the_same_way(pie.weave.tangle, own, other.weave.tangle, candidate)
}

// What a strip is known by from one pie to the next: its line, and which of that line's strips it
// is. If a line has been drawn twice, the count runs on through both.
data Origin { rank: Int, line: Line }

fn origin(pie: Pie, strip: Size) -> Origin {
  line = pie.design.lines[pie.strip_lines[strip]]
  Origin { rank: pie.strip_lines[..strip].count(i => pie.design.lines[i] == line), line }
}

// Two strips may cross several times close together. Then one of them comes from the other side, or
// both have turned back.
fn cross_the_same_way(tangle: Tangle, own: Crossing, other: Tangle, candidate: Crossing) -> Bool {
  (a, b) = (own.first.heading, own.second.heading)
  (c, d) = if have_swapped(tangle, own, other, candidate) {
    (candidate.second.heading, candidate.first.heading)
  } else {
    (candidate.first.heading, candidate.second.heading)
  }

  a.cross(b) * c.cross(d) > 0.0 and a.dot(c) + b.dot(d) > 0.0
}

// Where a loop crosses itself, its first strand becomes its second if its start slips past.
fn have_swapped(tangle: Tangle, own: Crossing, other: Tangle, candidate: Crossing) -> Bool {
  curve = other.strips[candidate.first.strip]
  if not curve.is_loop or candidate.first.strip != candidate.second.strip { return false }

  scale = curve.length() / tangle.strips[own.first.strip].length()
  (first, second) = (own.first.along * scale, own.second.along * scale)
  curve.between(first, candidate.second.along) + curve.between(second, candidate.first.along)
    < curve.between(first, candidate.first.along) + curve.between(second, candidate.second.along)
}
