// A design, together with the woven strips that it comes to.
import ./crowding { overlap_reach }
import ./design { Design, PieceCm, Point, WidthMm, point_near, vector_of }
import ./layout { Layout }
import ./matching { Landmarks, could_be, counterpart, have_swapped }
import ./tangle { Crossing, Strand }
import ./vector { Vector }
import ./weave { Weave }

part proofs/pie

pub type Pie {
  pub readonly design: Design,
  pub readonly weave: Weave,
  // For each strip, which of the design's lines it comes from.
  pub readonly strip_lines: List<Size>,
  // This is less than the design asks for if the strips had no room.
  pub readonly width_mm: WidthMm,
  pub readonly width: F64,
}
  claim layout.keep_apart(@weave.tangle.crossings, @width)
  claim layout.are_on_the_filling(@weave.tangle.crossings) and layout.is_usable(@width)
  claim layout.have_no_loose_ends(@weave.tangle.strips)
  // The flips that are saved are just those of the weave.
  claim @design.flips == flip_points(@weave.tangle.crossings, @weave.flipped)

spec fn flip_points(crossings: [Crossing], flipped: [Bool]) -> [Point] {
  range_list(0, crossings.size).filter(i => flipped[i]).map(i => point_near(crossings[i].at))
}

// The two pies differ in nothing but which strands are on top.
pub spec fn Pie.is_laid_like(self, other: Pie) -> Bool {
  identical(@weave.tangle, other.weave.tangle)
    and identical(@strip_lines, other.strip_lines)
    and identical(@width, other.width)
    and @width_mm == other.width_mm
    and @design.is_drawn_like(other.design)
}

// Returns none if there's no room for the design's strips. Strips with no loose ends can always
// alternate, but that isn't proved, so any that can't are refused too.
pub fn Pie.of(design: Design) -> Pie? {
  claim if result is some(pie) {
    pie.design.is_drawn_like(design) and pie.has_the_flips_of(design)
  }

  claim if result is some(pie) {
    Layout.fit(design) is some(fitted) and pie.width_mm == fitted.width_mm
  }

  Pie.woven(design, try Layout.fit(design))
}

// Gives the same pie as `of`, or none if finding room for it would take a search.
pub fn Pie.at_first_try(design: Design) -> Pie? {
  claim if result is some(pie) {
    pie.design.is_drawn_like(design) and pie.has_the_flips_of(design)
  }

  Pie.woven(design, try Layout.first_try(design))
}

fn Pie.woven(design: Design, take fitted: Layout) -> Pie? {
  claim if result is some(pie) {
    pie.design.is_drawn_like(design) and pie.has_the_flips_of(design)
  }

  claim if result is some(pie) { pie.width_mm == (old fitted).width_mm }

  var pie = Pie {
    design: design.unflipped(),
    weave: try Weave.settle(fitted.tangle),
    strip_lines: fitted.lines,
    width_mm: fitted.width_mm,
    width: fitted.width,
  }

  for point in design.inversions {
    if pie.crossing_at(vector_of(point)) is some(crossing) { pie.invert(crossing) }
  }

  for point in design.flips {
    if pie.crossing_at(vector_of(point)) is some(crossing) and not pie.weave.flipped[crossing] {
      pie.flip(crossing)
    }
  }

  pie
}

// A crossing is flipped just when one of the design's flips is on it.
pub spec fn Pie.has_the_flips_of(self, design: Design) -> Bool {
  every i, is_flipped in @weave.flipped {
    is_flipped == any point in design.flips { @crossing_at(vector_of(point)) == i }
  }
}

pub fn Pie.bare() -> Pie { Pie.of(Design {}) else panic("an empty dish has room") }

pub fn Pie.crossings(self) -> [Crossing] { @weave.tangle.crossings }
pub fn Pie.strip_count(self) -> Int { @weave.tangle.strips.size }
pub fn Pie.flip_count(self) -> Int { @design.flips.size }

// No two crossings are within a width of each other, so this can only mean one of them.
pub fn Pie.crossing_at(self, point: Vector) -> Size? {
  claim if result is some(i) {
    i < @crossings().size and @crossings()[i].at.distance(point) < @width / 2.0
  }

  @crossings().find_where(crossing => crossing.at.distance(point) < @width / 2.0)
}

// From where to where along its strip a strand overlaps the other, in the pie's units.
pub fn Pie.overlap_at(self, strand: Strand) -> (F64, F64) {
  along = @weave.tangle.place(strand).along
  reach = overlap_reach(@crossings()[strand.crossing], @width)
  (along - reach, along + reach)
}

pub fn Pie.strips_of_line(self, line: Size) -> List<Size> {
  var strips = List<Size>()
  for strip, source in @strip_lines {
    if source == line { strips.push(strip) }
  }

  strips
}

// Nothing is laid out or woven again, so this is immediate.
pub fn Pie.set_longest_piece(edit self, cm: PieceCm) {
  claim identical(self, Pie { ..old self, design: Design { ..old @design, longest_piece_cm: cm } })

  @design.longest_piece_cm = cm
}

pub fn Pie.unflip_all(edit self) {
  claim @is_laid_like(old self) and not @weave.flipped.has(true)

  for crossing in 0..@crossings().size {
    if @weave.flipped[crossing] { @flip(crossing) }
  }
}

pub fn Pie.flip(edit self, crossing: Size) {
  require crossing < @crossings().size
  claim @is_laid_like(old self)
  claim every i in 0..@crossings().size {
    (@weave.flipped[i] != (old self).weave.flipped[i]) == (i == crossing)
      and (@weave.first_on_top[i] != (old self).weave.first_on_top[i]) == (i == crossing)
  }

  @weave.flip(crossing)
  var flips = List<Point>()
  for i, each_one in @weave.tangle.crossings {
    invariant flips == range_list(0, i)
      .filter(k => @weave.flipped[k])
      .map(k => point_near(@weave.tangle.crossings[k].at))

    if @weave.flipped[i] { flips.push(point_near(each_one.at)) }
  }

  @design.flips = flips
}

fn Pie.invert(edit self, crossing: Size) {
  require crossing < @crossings().size
  claim @is_laid_like(old self) and identical(@weave.flipped, (old self).weave.flipped)

  @weave.invert(crossing)
  @design.inversions.push(point_near(@weave.tangle.crossings[crossing].at))
}

// Makes the pie for a changed design. Each flip follows its crossing to wherever that has been
// nudged, and is dropped if the crossing has gone.
pub fn Pie.changed_to(self, design: Design) -> Pie? {
  claim if result is some(next) { next.design.is_drawn_like(design) }
  claim if result is some(next) { next.has_carried_flips(self) }

  // No crossing is flipped unless the baker had flipped one of the same two strips, close by.
  claim if result is some(next) { next.has_flips_only_from(self) }

  var next = try Pie.of(design.unflipped())
  spec fresh = next
  for i, is_flipped in @weave.flipped {
    invariant next.is_laid_like(fresh) and identical(next.landmarks(), fresh.landmarks())
    invariant every j, is_carried in next.weave.flipped {
      is_carried == any k in 0..i {
        @weave.flipped[k] and counterpart(@landmarks(), k, fresh.landmarks()) == j
      }
    }

    if is_flipped and counterpart(@landmarks(), i, next.landmarks()) is some(found) {
      next.flip(found)
    }
  }

  for crossing in next.upside_down_groups(self) { next.invert(crossing) }

  next
}

// Gives a crossing in each group where most of the flips that were carried over from `before` have
// ended up with the other strand on top.
fn Pie.upside_down_groups(self, before: Pie) -> List<Size> {
  var tallies = Map<Size, Tally>()
  for i, was_flipped in before.weave.flipped {
    if not was_flipped { continue }
    found = counterpart(before.landmarks(), i, @landmarks()) else continue
    edit tally = tallies.get_or_insert(@weave.groups[found], Tally { crossing: found })
    if @has_same_top(found, before, i) { tally.kept += 1 } else { tally.reversed += 1 }
  }

  tallies.values().filter(tally => tally.reversed > tally.kept).map(tally => tally.crossing)
}

data Tally { crossing: Size, kept: Int = 0, reversed: Int = 0 }

// Whether the strand that's on top at a crossing is the one that was on top at its counterpart.
pub fn Pie.has_same_top(self, crossing: Size, before: Pie, was: Size) -> Bool {
  (own, earlier) = (@weave.tangle, before.weave.tangle)
  is_swapped = have_swapped(earlier, earlier.crossings[was], own, own.crossings[crossing])
  @weave.first_on_top[crossing] == (before.weave.first_on_top[was] != is_swapped)
}

pub fn Pie.landmarks(self) -> Landmarks {
  Landmarks { tangle: @weave.tangle, lines: @design.lines, strip_lines: @strip_lines }
}

// A crossing is flipped just when it's the counterpart of one that was.
pub spec fn Pie.has_carried_flips(self, before: Pie) -> Bool {
  every j, is_flipped in @weave.flipped {
    is_flipped == any i, was_flipped in before.weave.flipped {
      was_flipped and counterpart(before.landmarks(), i, @landmarks()) == j
    }
  }
}

pub spec fn Pie.has_flips_only_from(self, before: Pie) -> Bool {
  every j, is_flipped in @weave.flipped {
    if is_flipped {
      any i, was_flipped in before.weave.flipped {
        was_flipped and could_be(before.landmarks(), i, @landmarks(), j)
      }
    }
  }
}

// Strips have letters, as a spreadsheet's columns do, which leaves numbers to mean crossings.
pub fn strip_name(strip: Size) -> Text {
  letter = "{Char(u8('A' + strip % 26))}"
  if strip < 26 { letter } else { strip_name(strip / 26 - 1) + letter }
}
