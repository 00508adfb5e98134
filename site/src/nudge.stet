// Eases crowded strips apart, a little at a time. Nothing here has to be exact, since its results
// are checked before they're used.
import ./crowding
import ./curve { Curve }
import ./design { filling_radius, rim }
import ./tangle { Place, Tangle }
import ./vector { Vector }

// These are in strip widths. They ask for more room than the check does, so that it's soon met.
const wanted_gap = 0.3
const wanted_spacing = 1.3
const tightest_bend = 0.85
const shortest_curl = 7.0
const longest_move = 0.15

// For each strip, how each of its points is being pushed.
type Pushes = List<List<Vector>>

// This is nearly all the work of weaving a pie, so the page runs it as Wasm.
export fn nudged_repeatedly(take strips: List<Curve>, width: F64, times: Size) -> List<Curve> {
  for _ in 0..times { strips = nudged(strips, width) }
  strips
}

fn nudged(take strips: List<Curve>, width: F64) -> List<Curve> {
  var pushes = strips.map(curve => List.filled(curve.points.size, Vector {}))
  part_neighbors(edit pushes, strips, width)
  tangle = Tangle(strips)
  part_crossings(edit pushes, tangle, width)
  open_curls(edit pushes, tangle, width)
  clear_the_crust(edit pushes, tangle, width)
  List.filled_by(pushes.size, i => eased(pushed(tangle.strips[i], pushes[i], width), width))
}

// Strands that run side by side repel each other, which also squares up a glancing crossing.
fn part_neighbors(edit pushes: Pushes, strips: [Curve], width: F64) {
  spacing = wanted_spacing * width
  crowding.for_close_beads(strips, spacing, (a, b) => {
    strength = (crowding.alignment(a, b) - 0.66) * 0.5
    if strength <= 0.0 { return }
    push = (a.at - b.at).with_length((spacing - a.at.distance(b.at)) * strength)
    pushes[a.strip][a.index] += push
    pushes[b.strip][b.index] -= push
  })
}

// Two crossings move apart along a strip when the strands that cross it there do.
fn part_crossings(edit pushes: Pushes, tangle: Tangle, width: F64) {
  for gap in crowding.gaps(tangle, width) {
    shortfall = min(wanted_gap * width - gap.length, width)
    if shortfall <= 0.0 { continue }
    for (strand, distance) in [(gap.from, -shortfall), (gap.to, shortfall)] {
      push = tangle.place(strand).heading * distance
      push_at(edit pushes, tangle, tangle.place(strand.other()), push)
    }
  }
}

// A small curl is blown up from inside. Easing its bend would only make it creep along the strip.
fn open_curls(edit pushes: Pushes, tangle: Tangle, width: F64) {
  for gap in crowding.gaps(tangle, width) {
    shortfall = shortest_curl * width - gap.between_middles
    if gap.from.crossing != gap.to.crossing or shortfall <= 0.0 { continue }

    start = tangle.place(gap.from)
    curve = tangle.strips[start.strip]
    alongs = [0.25, 0.5, 0.75].map(share => start.along + share * gap.between_middles)
    middle = curve.at(alongs[0]).mixed(curve.at(alongs[2]), 0.5)
    for along in alongs {
      push = (curve.at(along) - middle).with_length(0.3 * shortfall)
      push_at(edit pushes, tangle, Place { ..start, along }, push)
    }
  }
}

fn clear_the_crust(edit pushes: Pushes, tangle: Tangle, width: F64) {
  for crossing in tangle.crossings {
    excess = crossing.at.length() - (filling_radius - 0.9 * width)
    if excess <= 0.0 { continue }
    for place in [crossing.first, crossing.second] {
      push_at(edit pushes, tangle, place, crossing.at.with_length(-excess))
    }
  }
}

fn push_at(edit pushes: Pushes, tangle: Tangle, place: Place, push: Vector) {
  curve = tangle.strips[place.strip]
  (i, share) = curve.locate(place.along)
  pushes[place.strip][i] += push * (1.0 - share)
  pushes[place.strip][curve.index(i + 1)] += push * share
}

// Each push is shared with the points nearby, so that the strip sways and isn't dented.
fn pushed(curve: Curve, pushes: [Vector], width: F64) -> Curve {
  var shared = List.filled_by(pushes.size, i => {
    side = curve.heading(i).sideways()
    side * side.dot(pushes[i])
  })

  for _ in 0..6 {
    shared = List.filled_by(
      shared.size,
      i => (shared[curve.index(i - 1)] + shared[i] + shared[curve.index(i + 1)]) / 3.0,
    )
  }

  points = List.filled_by(shared.size, i => {
    moved = curve.points[i] + shared[i].limited_to(longest_move * width)
    kept_in_dish(curve, i, moved, width)
  })

  Curve(points, is_loop: curve.is_loop)
}

// An end slides round the rim, and the rest of the strip is steered clear of the crust.
fn kept_in_dish(curve: Curve, i: Int, point: Vector, width: F64) -> Vector {
  clear = filling_radius - 0.7 * width
  if curve.is_loop { return point.limited_to(clear) }
  if curve.is_end(i) { return point.with_length(rim) }

  from_end = min(curve.distances[i], curve.length() - curve.distances[i])
  point.limited_to(max(clear, rim - 0.5 * from_end))
}

// Opens out any bend that's too tight for pastry, and smooths away ripples.
fn eased(curve: Curve, width: F64) -> Curve {
  bulges = List.filled_by(curve.points.size, i => curve.bulge(i))
  excesses = List.filled_by(
    curve.points.size,
    i => bulges[i] * max(1.0 - 1.0 / (curve.curvature(i) * tightest_bend * width), 0.0),
  )
  points = List.filled_by(curve.points.size, i => {
    if curve.is_end(i) { return curve.points[i] }
    ripple = bulges[i] - (bulges[curve.index(i - 1)] + bulges[curve.index(i + 1)]) / 2.0
    hinge = excesses[i] - (excesses[curve.index(i - 2)] + excesses[curve.index(i + 2)]) / 2.0
    curve.points[i] - ripple * 0.25 - hinge * 0.3
  })

  Curve(points, is_loop: curve.is_loop)
}
