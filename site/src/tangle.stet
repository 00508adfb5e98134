// A set of strips, the places where they cross, and the order in which each strip meets those.
import ./curve { Curve }
import ./segments { Segment, Spot, crossing_pairs }
import ./vector { Vector }

// Where a strip goes through a crossing, and which way it's heading.
pub data Place { strip: Size, along: F64, heading: Vector }

// Both places are on the same strip if it crosses itself.
pub data Crossing { at: Vector, first: Place, second: Place }

// One of the two strands at a crossing.
pub data Strand { crossing: Size, is_first: Bool }

pub fn Strand.other(self) -> Strand { Strand { crossing: @crossing, is_first: not @is_first } }

// A strip's route lists its strands from one end to the other.
pub data Route { strands: List<Strand>, is_loop: Bool }

// A step goes from one strand to the next. A loop has one more, from its last back to its first.
pub fn Route.step_count(self) -> Int {
  if @is_loop or @strands.is_empty() { @strands.size } else { @strands.size - 1 }
}

pub fn Route.step(self, i: Int) -> (Strand, Strand) {
  require 0 <= i < @step_count()

  (@strands[i], @strands[if i + 1 < @strands.size { i + 1 } else { 0 }])
}

pub type Tangle {
  pub readonly strips: List<Curve>,
  pub readonly crossings: List<Crossing>,
  pub readonly routes: List<Route>,
}
  claim @routes.size == @strips.size
  claim every route in @routes {
    every strand in route.strands { strand.crossing < @crossings.size }
  }
  // Between them, the strips go through each crossing exactly twice.
  claim every strand: Strand {
    if strand.crossing < @crossings.size { visits(@routes, strand) == 1 }
  }

pub spec fn visits(routes: [Route], strand: Strand) -> Int {
  routes.sum(route => route.strands.count(other => other == strand))
}

pub fn Tangle.new(take strips: List<Curve>) -> Tangle {
  var crossings = crossing_pairs(segments_of(strips)).map(((a, b)) => crossing_of(strips, a, b))

  // This numbers the crossings in the order that someone who lays the strips first meets them.
  crossings.sort_by(crossing => (crossing.first.strip, crossing.first.along))
  routes = routes_of(strips, crossings)
  Tangle { strips, crossings, routes }
}

pub fn Tangle.place(self, strand: Strand) -> Place { place_of(@crossings, strand) }

fn place_of(crossings: [Crossing], strand: Strand) -> Place {
  crossing = crossings[strand.crossing]
  if strand.is_first { crossing.first } else { crossing.second }
}

fn segments_of(strips: [Curve]) -> List<Segment> {
  var segments = List<Segment>()
  for strip, curve in strips {
    spots = curve.points.map(point => Spot.near(point))
    for index in 0..curve.segment_count() {
      segments.push(Segment { from: spots[index], to: spots[curve.index(index + 1)], strip, index })
    }
  }

  segments
}

fn crossing_of(strips: [Curve], a: Segment, b: Segment) -> Crossing {
  (on_a, on_b) = (place_on(strips[a.strip], a, b), place_on(strips[b.strip], b, a))
  (first, second) = if (a.strip, a.index) < (b.strip, b.index) {
    (on_a, on_b)
  } else {
    (on_b, on_a)
  }

  Crossing { at: strips[first.strip].at(first.along), first, second }
}

fn place_on(curve: Curve, own: Segment, other: Segment) -> Place {
  (start, end) = (curve.distances[own.index], curve.distances[own.index + 1])
  along = start + (end - start) * own.share_before(other)
  Place { strip: own.strip, along, heading: curve.heading_at(along) }
}

fn routes_of(strips: [Curve], crossings: [Crossing]) -> List<Route> {
  claim result.size == strips.size
  claim every route in result {
    every strand in route.strands { strand.crossing < crossings.size }
  }

  claim every strand: Strand {
    if strand.crossing < crossings.size { visits(result, strand) == 1 }
  }

  var routes = strips.map(curve => Route { strands: [], is_loop: curve.is_loop })
  for i, crossing in crossings {
    invariant every strand: Strand {
      visits(routes, strand) == if strand.crossing < i { 1 } else { 0 }
    }

    routes[crossing.first.strip].strands.push(Strand { crossing: i, is_first: true })
    routes[crossing.second.strip].strands.push(Strand { crossing: i, is_first: false })
  }

  for edit route in routes {
    route.strands.sort_by(strand => place_of(crossings, strand).along)
  }

  routes
}
