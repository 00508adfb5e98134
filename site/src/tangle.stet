// A set of strips, the places where they cross, and the order in which each strip meets those.
import ./curve { Curve }
import ./segments { Segment, Spot, are_distinct, crossing_pairs }
import ./vector { Vector }

// Where a strip goes through a crossing, and which way it's heading.
pub data Place { strip: Size, segment: Size, along: F64, heading: Vector }

// Both places are on the same strip if it crosses itself.
pub data Crossing { at: Vector, first: Place, second: Place }

// One of the two strands at a crossing.
pub data Strand { crossing: Size, is_first: Bool }

pub fn Strand.other(self) -> Strand { Strand { crossing: @crossing, is_first: not @is_first } }

// A strip's route lists its strands from one end to the other.
pub data Route { strands: List<Strand>, is_loop: Bool }

// A step goes from one strand to the next. A loop has one more, from its last back to its first.
pub fn Route.step_count(self) -> Int {
  if @is_loop or @strands.is_empty() { @strands.size } else { @strands.size - 1 }
}

pub fn Route.step(self, i: Int) -> (Strand, Strand) {
  require 0 <= i < @step_count()

  (@strands[i], @strands[if i + 1 < @strands.size { i + 1 } else { 0 }])
}

pub type Tangle {
  pub readonly strips: List<Curve>,
  pub readonly crossings: List<Crossing>,
  pub readonly routes: List<Route>,
}
  // There's one crossing wherever two of the strips' segments cross, and there are no others.
  claim every crossing in @crossings { is_real(@strips, crossing) }
  claim misses_none(@strips, @crossings)
  claim @crossings.all_distinct(segments_at)
  claim @routes.size == @strips.size
  claim every route in @routes {
    every strand in route.strands { strand.crossing < @crossings.size }
  }
  // Between them, the strips go through each crossing exactly twice.
  claim every strand: Strand {
    if strand.crossing < @crossings.size { visits(@routes, strand) == 1 }
  }
  // Each route has its own strip's strands, in order along it, and is a loop just when that is.
  claim every strip, route in @routes {
    route.is_loop == @strips[strip].is_loop
      and belong_to(strip, route.strands, @crossings)
      and are_in_order(route.strands, @crossings)
  }

spec fn belong_to(strip: Size, strands: [Strand], crossings: [Crossing]) -> Bool {
  every strand in strands {
    strand.crossing < crossings.size and place_of(crossings, strand).strip == strip
  }
}

spec fn are_in_order(strands: [Strand], crossings: [Crossing]) -> Bool {
  every later in 0..strands.size {
    every earlier in 0..later {
      not (place_of(crossings, strands[later]).along < place_of(crossings, strands[earlier]).along)
    }
  }
}

// A segment joins one of a strip's points to the next, and a loop's last point to its first.
spec fn has_segment(strips: [Curve], strip: Size, index: Size) -> Bool {
  strip < strips.size
    and index < strips[strip].points.size - (if strips[strip].is_loop { 0 } else { 1 })
}

spec fn segment_at(strips: [Curve], strip: Size, index: Size) -> Segment {
  points = strips[strip].points
  next = if index + 1 < points.size { index + 1 } else { 0 }
  Segment { from: Spot.near(points[index]), to: Spot.near(points[next]), strip, index }
}

spec fn is_on(strips: [Curve], segment: Segment) -> Bool {
  has_segment(strips, segment.strip, segment.index)
    and segment == segment_at(strips, segment.strip, segment.index)
}

spec fn comes_before(a: Segment, b: Segment) -> Bool {
  a.strip < b.strip or (a.strip == b.strip and a.index < b.index)
}

spec fn segments_at(crossing: Crossing) -> (Size, Size, Size, Size) {
  (crossing.first.strip, crossing.first.segment, crossing.second.strip, crossing.second.segment)
}

spec fn is_real(strips: [Curve], crossing: Crossing) -> Bool {
  (first, second) = (crossing.first, crossing.second)
  if not has_segment(strips, first.strip, first.segment) { return false }
  if not has_segment(strips, second.strip, second.segment) { return false }
  a = segment_at(strips, first.strip, first.segment)
  b = segment_at(strips, second.strip, second.segment)
  comes_before(a, b) and a.crosses(b)
}

spec fn misses_none(strips: [Curve], crossings: [Crossing]) -> Bool {
  every a: Segment {
    every b: Segment {
      if is_on(strips, a) and is_on(strips, b) and comes_before(a, b) and a.crosses(b) {
        any crossing in crossings {
          segments_at(crossing) == (a.strip, a.index, b.strip, b.index)
        }
      }
    }
  }
}

pub spec fn visits(routes: [Route], strand: Strand) -> Int {
  routes.sum(route => route.strands.count(other => other == strand))
}

pub fn Tangle.new(take strips: List<Curve>) -> Tangle {
  claim identical(result.strips, old strips)

  var crossings = crossings_of(strips)

  // This numbers the crossings in the order that someone who lays the strips first meets them.
  crossings.sort_by(crossing => (crossing.first.strip, crossing.first.along))
  routes = routes_of(strips, crossings)
  Tangle { strips, crossings, routes }
}

pub fn Tangle.place(self, strand: Strand) -> Place { place_of(@crossings, strand) }

fn place_of(crossings: [Crossing], strand: Strand) -> Place {
  require strand.crossing < crossings.size
  claim never panics

  crossing = crossings[strand.crossing]
  if strand.is_first { crossing.first } else { crossing.second }
}

fn crossings_of(strips: [Curve]) -> List<Crossing> {
  claim every crossing in result { is_real(strips, crossing) }
  claim misses_none(strips, result)
  claim result.all_distinct(segments_at)

  crossing_pairs(segments_of(strips)).map(((a, b)) => crossing_of(strips, a, b))
}

fn segments_of(strips: [Curve]) -> List<Segment> {
  claim every segment in result { is_on(strips, segment) }
  claim every segment: Segment {
    if is_on(strips, segment) { result.has(segment) }
  }

  claim are_distinct(result)

  var segments = List<Segment>()
  for strip, curve in strips {
    invariant are_distinct(segments) and every segment in segments { segment.strip < strip }

    spots = curve.points.map(point => Spot.near(point))
    for index in 0..curve.segment_count() {
      segments.push(Segment { from: spots[index], to: spots[curve.index(index + 1)], strip, index })
    }
  }

  segments
}

fn crossing_of(strips: [Curve], a: Segment, b: Segment) -> Crossing {
  claim segments_at(result)
    == if comes_before(a, b) {
      (a.strip, a.index, b.strip, b.index)
    } else {
      (b.strip, b.index, a.strip, a.index)
    }

  (on_a, on_b) = (place_on(strips[a.strip], a, b), place_on(strips[b.strip], b, a))
  (first, second) = if (a.strip, a.index) < (b.strip, b.index) {
    (on_a, on_b)
  } else {
    (on_b, on_a)
  }

  Crossing { at: strips[first.strip].at(first.along), first, second }
}

fn place_on(curve: Curve, own: Segment, other: Segment) -> Place {
  (start, end) = (curve.distances[own.index], curve.distances[own.index + 1])
  along = start + (end - start) * own.share_before(other)
  Place { strip: own.strip, segment: own.index, along, heading: curve.heading_at(along) }
}

fn routes_of(strips: [Curve], crossings: [Crossing]) -> List<Route> {
  claim result.size == strips.size
  claim every route in result {
    every strand in route.strands { strand.crossing < crossings.size }
  }

  claim every strand: Strand {
    if strand.crossing < crossings.size { visits(result, strand) == 1 }
  }

  claim every strip, route in result {
    route.is_loop == strips[strip].is_loop
      and belong_to(strip, route.strands, crossings)
      and are_in_order(route.strands, crossings)
  }

  var routes = strips.map(curve => Route { strands: [], is_loop: curve.is_loop })
  for i, crossing in crossings {
    invariant every strand: Strand {
      visits(routes, strand) == if strand.crossing < i { 1 } else { 0 }
    }

    routes[crossing.first.strip].strands.push(Strand { crossing: i, is_first: true })
    routes[crossing.second.strip].strands.push(Strand { crossing: i, is_first: false })
  }

  for done, edit route in routes {
    invariant every earlier in routes[..done] { are_in_order(earlier.strands, crossings) }
    invariant every strip, each_one in routes { belong_to(strip, each_one.strands, crossings) }

    put_in_order(edit route.strands, crossings)
  }

  routes
}

fn put_in_order(edit strands: List<Strand>, crossings: [Crossing]) {
  proved require every strand in strands { strand.crossing < crossings.size }
  claim is_permutation(strands, old strands)
  claim are_in_order(strands, crossings)

  strands.sort_by(strand => place_of(crossings, strand).along)
}
