// Finds the places where strips of some width have too little room to be woven.
import ./curve { Curve }
import ./design { filling_radius }
import ./tangle { Crossing, Strand, Tangle }
import ./vector { Vector }

// Round a square corner, the way along a strip is about this many times the straight way. Beads
// that are further apart than that along it are only close because it has doubled back.
const neighborly_detour = 1.4

// This is the cosine of about 26 degrees. Strands that meet at less lie along each other.
const grazing_alignment = 0.9

// This is a bend whose radius is 0.45 of a strip's width. At half a width, the strip's inner edge
// has already shrunk to a point.
const sharpest_curvature = 2.2

// How far along either strand the two overlap, on each side of the crossing's middle. That's half
// a width where they cross squarely, and more at a slant.
pub fn overlap_reach(crossing: Crossing, width: F64) -> F64 {
  (a, b) = (crossing.first.heading, crossing.second.heading)
  width / 2.0 * (1.0 + a.dot(b).abs()) / max(a.cross(b).abs(), 0.4)
}

// The free pastry between two crossings that follow each other along a strip. Its length is
// negative if their overlaps run together, which would put three layers in one place.
pub data Gap { from: Strand, to: Strand, length: F64, between_middles: F64 }

pub fn gaps(tangle: Tangle, width: F64) -> List<Gap> {
  var found = List<Gap>()
  for strip, route in tangle.routes {
    for i in 0..route.step_count() {
      (from, to) = route.step(i)
      lap = if i + 1 == route.strands.size { tangle.strips[strip].length() } else { 0.0 }
      between = lap + tangle.place(to).along - tangle.place(from).along
      covered = overlap_reach(tangle.crossings[from.crossing], width)
        + overlap_reach(tangle.crossings[to.crossing], width)
      found.push(Gap { from, to, length: between - covered, between_middles: between })
    }
  }

  found
}

// One of the points of a strip.
pub data Bead { strip: Int, index: Int, along: F64, at: Vector, heading: Vector }

// Calls `visit` with each two beads that are within `distance` of each other, apart from those that
// are only close because they're neighbors on one strip.
pub fn for_close_beads(strips: [Curve], distance: F64, visit: fn(Bead, Bead)) {
  beads = beads_of(strips).sorted_by(bead => bead.at.x)
  for i, a in beads {
    for b in beads[i + 1..] {
      if b.at.x - a.at.x >= distance { break }
      if (b.at.y - a.at.y).abs() >= distance or a.at.distance(b.at) >= distance { continue }
      if a.strip != b.strip
          or strips[a.strip].between(a.along, b.along) > neighborly_detour * distance {
        visit(a, b)
      }
    }
  }
}

fn beads_of(strips: [Curve]) -> List<Bead> {
  var beads = List<Bead>()
  for strip, curve in strips {
    for index, at in curve.points {
      beads.push(Bead {
        strip,
        index,
        along: curve.distances[index],
        at,
        heading: curve.heading(index),
      })
    }
  }

  beads
}

// This is 1 for strands that run side by side, and 0 for those that cross squarely. Nothing may
// cross under the crust, so there all strands count as side by side.
pub fn alignment(a: Bead, b: Bead) -> F64 {
  if min(a.at.length(), b.at.length()) > filling_radius {
    1.0
  } else {
    a.heading.dot(b.heading).abs()
  }
}

// Whether one strip lies along another, or along itself, without crossing it cleanly.
fn has_graze(strips: [Curve], width: F64) -> Bool {
  var found = false
  for_close_beads(strips, width, (a, b) => if alignment(a, b) > grazing_alignment { found = true })
  found
}

// Whether strips meet where no crossing was found. That happens if a corner of one lies exactly on
// the other, so that none of their segments properly cross.
fn has_touch(tangle: Tangle, width: F64) -> Bool {
  var found = false
  for_close_beads(tangle.strips, 0.3 * width, (a, _) => {
    if not tangle.crossings.any(crossing => crossing.at.distance(a.at) < 0.75 * width) {
      found = true
    }
  })

  found
}

fn has_kink(curve: Curve, width: F64) -> Bool {
  if curve.is_loop and curve.length() < 3.0 * width { return true }
  for i in 0..curve.points.size {
    if curve.curvature(i) * width > sharpest_curvature { return true }
  }

  false
}

pub fn is_roomy(tangle: Tangle, width: F64) -> Bool {
  gaps(tangle, width).all(gap => gap.length >= 0.0)
    and tangle.crossings.all(crossing => crossing.at.length() <= filling_radius - width / 2.0)
    and not tangle.strips.any(curve => has_kink(curve, width))
    and not has_graze(tangle.strips, width)
    and not has_touch(tangle, width)
}
