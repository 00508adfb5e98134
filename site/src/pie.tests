import ./design { Line }
import ./helpers { across, down, line, pie_of }
import ./patterns

expect [0, 25, 26, 27, 701, 702].map(i => strip_name(i)) == ["A", "Z", "AA", "AB", "ZZ", "AAA"]

// One strip goes across and two go down, and the crossing on the right is flipped.
fn flipped_on_the_right() -> Pie {
  var pie = pie_of([across(0), down(-100), down(100)])
  pie.flip(1)
  pie
}

fn redrawn(pie: Pie, lines: List<Line>) -> Pie {
  pie.changed_to(Design { ..pie.design, lines }) else panic("no room")
}

test "a saved design gives the same pie again, flips and all" {
  pie = flipped_on_the_right()
  expect pie.weave.flipped == [false, true]
  expect Pie.of(pie.design) == pie
}

test "a saved flip is ignored if it's repeated, or isn't at a crossing" {
  design = Design { ..flipped_on_the_right().design, flips: [(100, 0), (101, 0), (500, 500)] }
  expect Pie.of(design) == flipped_on_the_right()
}

test "a flip follows its crossing when a new line takes its place and its number" {
  pie = redrawn(flipped_on_the_right(), [across(0), down(-100), down(100), down(85)])
  expect pie.crossings().map(crossing => crossing.second.strip) == [1, 3, 2]
  expect pie.weave.flipped == [false, false, true]
}

test "a flip goes with its line, and doesn't jump to a neighbor" {
  pie = redrawn(flipped_on_the_right(), [across(0), down(-100)])
  expect pie.weave.flipped == [false] and pie.flip_count() == 0
}

test "a flip survives the erasing of an earlier line" {
  expect redrawn(flipped_on_the_right(), [across(0), down(100)]).weave.flipped == [true]
}

// For each flip, its two strips, and how many times those have crossed before.
fn flips_by_strip(pie: Pie) -> List<(Size, Size, Int)> {
  pairs = pie.crossings().map(crossing => (crossing.first.strip, crossing.second.strip))
  var found = List<(Size, Size, Int)>()
  for i, pair in pairs {
    if pie.weave.flipped[i] {
      found.push((pair.0, pair.1, pairs[..i].count(other => other == pair)))
    }
  }

  found
}

// Narrow strips are nudged less, so another crossing ends up nearest to where the flip was. In the
// first pie it's of other copies, and in the second it's of the same two.
test "a flip doesn't jump to a neighbor when the strips are cut narrower" {
  drawn = each(
    line([(-360, 360), (360, -270)], copies: 5),
    line([(-450, -360), (180, 90), (810, -810)], copies: 5),
  )
  var pie = pie_of([drawn])
  pie.flip(1)
  narrow = pie.changed_to(Design { ..pie.design, width_mm: 4 }) else panic("no room")
  expect flips_by_strip(narrow) == flips_by_strip(pie)
}

test "a flip on a line that's drawn twice goes with its own strip" {
  var pie = pie_of([across(0), down(0), down(0)])
  strip = each(1, 2)
  pie.flip(pie.weave.tangle.routes[strip].strands[0].crossing)
  expect redrawn(pie, [across(0), down(0)]).weave.flipped == [strip == 1]
}

// Each of these is one strip, so all of its crossings are of the same two. Neither change makes or
// undoes a crossing, so they keep their numbers.
test "a flip on a knot stays on its crossing when the strips are cut to another width" {
  five_lobes: List<Line> = [line([(0, -748), (-389, -132), (125, -73), (-711, -231)], copies: 5)]
  (lines, from, to) = each((five_lobes, 13, 5), (patterns.surprise(10), 10, 16))
  var pie = Pie.of(Design { lines, width_mm: WidthMm(from) }) else panic("no room")
  pie.flip(2)
  after = pie.changed_to(Design { ..pie.design, width_mm: WidthMm(to) }) else panic("no room")
  expect after.weave.flipped == pie.weave.flipped
}

fn top_heading(pie: Pie, crossing: Size) -> Vector {
  pie.weave.tangle.place(pie.weave.top(crossing)).heading
}

// At the new width the knot's start has slipped past a crossing, so the weaving begins elsewhere.
test "the strand that the baker put on top stays there when the strips are cut a little wider" {
  var pie = pie_of(patterns.surprise(16))
  crossing = each(14, 20)
  pie.flip(crossing)
  after = pie.changed_to(Design { ..pie.design, width_mm: 11 }) else panic("no room")
  carried = after.weave.flipped.find(true) else panic("the flip was lost")
  expect top_heading(after, carried).dot(top_heading(pie, crossing)) > 0.9
}

// A line across the middle of another must invert the weave on one side of it.
test "a new line between flips inverts the side that has fewer, and a reload keeps that" {
  lines: List<Line> = [across(0), down(-400), down(0), down(400)]
  var pie = pie_of(lines)
  for crossing in 0..3 { pie.flip(crossing) }
  expect pie.weave.first_on_top == [false, true, false]

  (x, wanted) = each((-200, [true, true, true, false]), (200, [false, true, true, true]))
  after = redrawn(pie, lines + [down(x)])
  expect after.weave.first_on_top == wanted.list() and Pie.of(after.design) == after
}
