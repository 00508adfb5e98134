import ./design { Line }
import ./helpers { Corner, arc, expect_sound_strips, line, polyline, scribble }
import ./patterns { Pattern }
import ./weave { Weave }

fn fitted(lines: List<Line>) -> Layout { Layout.fit(Design { lines }) else panic("no room") }

fn expect_sound(layout: Layout) {
  expect_sound_strips(layout.tangle, layout.width)
  expect Weave.settle(layout.tangle) is not none
}

test "lines that have room stay where they were drawn" {
  layout = fitted([line([(-300, 0), (300, 0)]), arc(0, 0, 500, 360)])
  expect layout.width_mm == 10 and layout.lines == [0, 1]
  expect layout.tangle.crossings.map(crossing => (crossing.at.x / 20.0).round()) == [-25.0, 25.0]
  expect layout.tangle.strips[0].points.all(point => point.y.abs() < 5.0)
}

test "five strips through the center are parted into ten crossings, and stay symmetric" {
  layout = fitted([line([(-300, 0), (500, 0)], copies: 5)])
  expect_sound(layout)
  spots = layout.tangle.crossings.map(crossing => crossing.at)
  expect layout.width_mm == 10 and spots.size == 10
  expect spots.all(spot => spots.any(other => other.distance(shaping.turned(spot, 1, 5)) < 1.0))
}

test "a line that's drawn twice becomes two strips side by side" {
  twice = line([(-300, 100), (300, 100)])
  layout = fitted([twice, twice])
  middles = layout.tangle.strips.map(curve => curve.at(curve.length() / 2.0))
  expect middles[0].distance(middles[1]) >= layout.width
}

test "awkward lines are woven at full width" {
  awkward = each(
    arc(0, 0, 500, 360, copies: 6),
    arc(0, -400, 50, 360, copies: 6),
    arc(0, 0, 940, 360),
    arc(0, -400, 25, 360, copies: 6),
    line([(0, -400), (70, -400), (0, -400)], copies: 4),
    line([(0, -250), (125, -217)], copies: 12),
    line([(-500, -300), (500, -300), (-400, -305)]),
    line([(-500, 10), (500, 30)], copies: 12),
  )
  layout = fitted([awkward])
  expect_sound(layout)
  expect layout.width_mm == 10
}

test "a dense design gets narrower strips, and a hopeless one is refused" {
  chords = [100, 300, 500, 700].map(y => line([(-300, y), (300, y)], copies: 7))
  layout = fitted(chords)
  expect_sound(layout)
  expect layout.width_mm < 10

  thicket = List.filled_by(8, i => line([(-300, 20 + 90 * i), (300, 50 + 90 * i)], copies: 12))
  expect Layout.fit(Design { lines: thicket }) is none
}

test "a tiny curl at the tip of a hairpin is opened, and doesn't creep away" {
  hairpin = scribble([(-103, 32), (0, 67), (0, 97), (-101, 37), (28, 97)], 3) else panic("a dot")
  layout = Layout.fit(Design { lines: [hairpin], width_mm: 4, dish_cm: 18 }) else panic("no room")
  expect_sound(layout)
  expect layout.tangle.strips[0].length() > 0.9 * shaping.shapes_of(hairpin)[0].curve.length()
}

test "a narrow hook in from the crust is widened, and doesn't shrink to nothing" {
  hook = scribble([(-122, 15), (-84, 0), (-114, 13), (0, 0)], 3) else panic("a dot")
  layout = Layout.fit(Design { lines: [hook], width_mm: 14, dish_cm: 18 }) else panic("no room")
  expect_sound(layout)
}

test "a knot that's jammed against the crust is drawn in" {
  knot = scribble([(-39, 104), (-63, -97), (-42, 107), (-76, 0), (0, -7)], 3) else panic("a dot")
  layout = Layout.fit(Design { lines: [knot], width_mm: 4, dish_cm: 18 }) else panic("no room")
  expect_sound(layout)
}

fn is_accepted(strips: [Curve]) -> Bool {
  is_sound(Tangle(strips.map(curve => curve.resampled(10.0))), 50.0)
}

test "a strip that stops short of the crust, or runs past it, isn't accepted" {
  expect is_accepted([polyline([(-1000, 0), (1000, 0)])])
  (start, end) = each((-999, 1000), (-1000, 999), (-1001, 1000), (-1000, 1001))
  expect not is_accepted([polyline([(start, 0), (end, 0)])])
}

test "a loop needn't reach the crust, but mustn't cross it" {
  ring = shaping.shapes_of(arc(0, 0, 500, 360))[0].curve
  expect is_accepted([ring])
  expect not is_accepted([Curve(ring.points.map(point => point * 2.1), is_loop: true)])
}

type FewCopies = Int where 1 <= it <= 4

test "any scribble finds room, and can be woven" (
  corners: [Corner; 5],
  copies: FewCopies,
  width_mm: WidthMm,
) {
  set_time_limit(120s)
  lines = [scribble(corners, copies) else return]
  expect_sound(Layout.fit(Design { lines, width_mm }) else panic("no room"))
}

// This is 0 for a refusal.
fn width_given(design: Design, asked: Int) -> Int {
  Int(Layout.fit(Design { ..design, width_mm: WidthMm(asked) })?.width_mm else return 0)
}

test "the lattice has room at 13 mm, so asking for more never gives less" {
  widths = [13, 14, 15, 16].map(mm => width_given(Design { lines: Pattern.lattice.lines() }, mm))
  expect widths[0] == 13 and widths.is_sorted()
}

test "twelve strips through the center get no narrower as the slider goes up" {
  set_time_limit(2m)
  spokes = Design { lines: [Line { points: [(-300, 0), (300, 0)], copies: 12 }] }
  widths = List.filled_by(13, i => width_given(spokes, 4 + i))
  expect widths == widths.sorted()
  for i, mm in widths { expect mm <= 4 + i and widths[mm - 4] == mm }
  expect widths[10 - 4] >= 8 and widths[16 - 4] >= 10
}

test "a design that only settles after being spread by wider strips isn't refused at 4 mm" {
  set_time_limit(2m)
  lines: List<Line> = [
    arc(-133, -276, 269, 360, copies: 9),
    line([(620, 552), (991, 662), (121, -313)], copies: 3),
    arc(-190, -121, 132, 360, copies: 12),
    arc(-53, -550, 358, 360, copies: 4),
  ]
  expect width_given(Design { lines, dish_cm: 20 }, each(10, 4)) == 4
}

test "a first try that finds room gives just what the whole search does" (
  corners: [Corner; 4],
  copies: FewCopies,
  width_mm: WidthMm,
  dish_cm: DishCm,
) {
  set_time_limit(120s)
  design = Design { lines: [scribble(corners, copies) else return], width_mm, dish_cm }
  if Layout.first_try(design) is some(layout) { expect Layout.fit(design) == layout }
}
