// A design, together with the woven strips that it comes to.
import ./design { Design, WidthMm, point_near, vector_of }
import ./layout { Layout }
import ./matching { counterpart }
import ./tangle { Crossing }
import ./vector { Vector }
import ./weave { Weave }

pub type Pie {
  pub readonly design: Design,
  pub readonly weave: Weave,
  // For each strip, which of the design's lines it comes from.
  pub readonly strip_lines: List<Size>,
  // This is less than the design asks for if the strips had no room.
  pub readonly width_mm: WidthMm,
  pub readonly width: F64,
}
  claim layout.keep_apart(@weave.tangle.crossings, @width)
  claim layout.have_no_loose_ends(@weave.tangle.strips)

// Returns none if there's no room for the design's strips. Strips with no loose ends can always
// alternate, but that isn't proved, so any that can't are refused too.
pub fn Pie.of(design: Design) -> Pie? {
  fitted = try Layout.fit(design)
  var pie = Pie {
    design: Design { ..design, flips: [] },
    weave: try Weave.settle(fitted.tangle),
    strip_lines: fitted.lines,
    width_mm: fitted.width_mm,
    width: fitted.width,
  }

  for point in design.flips {
    if pie.crossing_at(vector_of(point)) is some(crossing) and not pie.weave.flipped[crossing] {
      pie.flip(crossing)
    }
  }

  pie
}

pub fn Pie.bare() -> Pie { Pie.of(Design {}) else panic("an empty dish has room") }

pub fn Pie.crossings(self) -> [Crossing] { @weave.tangle.crossings }
pub fn Pie.strip_count(self) -> Int { @weave.tangle.strips.size }
pub fn Pie.flip_count(self) -> Int { @design.flips.size }

// No two crossings are within a width of each other, so this can only mean one of them.
pub fn Pie.crossing_at(self, point: Vector) -> Size? {
  @crossings().find_where(crossing => crossing.at.distance(point) < @width / 2.0)
}

pub fn Pie.strips_of_line(self, line: Size) -> List<Size> {
  var strips = List<Size>()
  for strip, source in @strip_lines {
    if source == line { strips.push(strip) }
  }

  strips
}

pub fn Pie.unflip_all(edit self) {
  for crossing in 0..@crossings().size {
    if @weave.flipped[crossing] { @flip(crossing) }
  }
}

pub fn Pie.flip(edit self, crossing: Size) {
  @weave.flip(crossing)
  var flips = List<design.Point>()
  for i, each_one in @weave.tangle.crossings {
    if @weave.flipped[i] { flips.push(point_near(each_one.at)) }
  }

  @design.flips = flips
}

// Makes the pie for a changed design. Each flip follows its crossing to wherever that has been
// nudged, and is dropped if the crossing has gone.
pub fn Pie.changed_to(self, design: Design) -> Pie? {
  var next = try Pie.of(Design { ..design, flips: [] })
  for i, is_flipped in @weave.flipped {
    if is_flipped and counterpart(self, i, next) is some(found) { next.flip(found) }
  }

  next
}

// Strips have letters, as a spreadsheet's columns do, which leaves numbers to mean crossings.
pub fn strip_name(strip: Size) -> Text {
  letter = "{Char(u8('A' + strip % 26))}"
  if strip < 26 { letter } else { strip_name(strip / 26 - 1) + letter }
}
