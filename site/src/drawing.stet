// Works out the SVG paths that a pie is drawn with.
import ./crowding
import ./curve { Curve }
import ./pie { Pie }
import ./vector { Vector }

pub fn path_through(points: [Vector]) -> Text {
  "M" + points.map(point => "{point.x.to_fixed(1)} {point.y.to_fixed(1)}").join("L")
}

pub fn path_of(curves: [Curve]) -> Text {
  curves.map(curve => path_through(curve.points) + if curve.is_loop { "Z" } else { "" }).join("")
}

// The stretch of a strip that goes over another. On a bend the overlap is a little longer than
// this, so a bridge is drawn out into the free pastry before and after it.
data Bridge {
  strip: Size,
  curve: read Curve,
  from: F64,
  to: F64,
  free_before: F64,
  free_after: F64,
}

fn bridges(pie: Pie) -> List<Bridge> {
  tangle = pie.weave.tangle
  most = 0.4 * pie.width
  var found = List<Bridge>()
  for crossing in 0..tangle.crossings.size {
    top = pie.weave.top(crossing)
    (from, to) = pie.overlap_at(top)
    strip = tangle.place(top).strip
    found.push(Bridge {
      strip,
      curve: tangle.strips[strip],
      from,
      to,
      free_before: most,
      free_after: most,
    })
  }

  for gap in crowding.gaps(tangle, pie.width) {
    share = min(gap.length / 2.0, most)
    if pie.weave.is_over(gap.from) { found[gap.from.crossing].free_after = share }
    if pie.weave.is_over(gap.to) { found[gap.to.crossing].free_before = share }
  }

  found
}

// The top strand of every crossing, with `margin` added at each end.
pub fn bridges_path(pie: Pie, margin: F64) -> Text {
  bridges(pie).map(bridge => bridge.path(margin)).join("")
}

// Wherever one of these strips is on top.
pub fn bridges_of(pie: Pie, strips: [Size]) -> Text {
  bridges(pie).filter(bridge => strips.has(bridge.strip)).map(bridge => bridge.path(0.0)).join("")
}

// The points are evenly spaced, since a very short last segment would skew the end of the stroke.
fn Bridge.path(self, margin: F64) -> Text {
  (from, to) = (@from - @free_before - margin, @to + @free_after + margin)
  path_through(List.filled_by(11, i => @curve.at(from + (to - from) * F64(i) / 10.0)))
}

// The shadows that top strands cast on the ones below: a crescent along each edge, which is
// `depth` of a strip's width at its thickest.
pub fn shadows_path(pie: Pie, depth: F64) -> Text {
  var path = ""
  for bridge in bridges(pie) {
    for side in [-1.0, 1.0] { path += crescent(bridge, side * pie.width, depth) }
  }

  path
}

fn crescent(bridge: Bridge, width: F64, depth: F64) -> Text {
  middle = (bridge.from + bridge.to) / 2.0
  reach = (bridge.to - bridge.from) / 2.0 + 0.3 * width.abs()
  var inner = List<Vector>(), outer = List<Vector>()
  for share in [-1.0, -0.8, -0.5, -0.25, 0.0, 0.25, 0.5, 0.8, 1.0] {
    along = middle + share * reach
    (at, across) = (bridge.curve.at(along), bridge.curve.heading_at(along).sideways() * width)
    inner.push(at + across * 0.49)
    outer.push(at + across * (0.49 + depth * (1.0 - share.powi(4))))
  }

  path_through(inner + outer.reversed()) + "Z"
}
