import ./helpers { across, down, pie_of }

expect [0, 25, 26, 27, 701, 702].map(i => strip_name(i)) == ["A", "Z", "AA", "AB", "ZZ", "AAA"]

// One strip goes across and two go down, and the crossing on the right is flipped.
fn flipped_on_the_right() -> Pie {
  var pie = pie_of([across(0), down(-100), down(100)])
  pie.flip(1)
  pie
}

fn redrawn(pie: Pie, lines: List<Line>) -> Pie {
  pie.changed_to(Design { ..pie.design, lines }) else panic("no room")
}

test "a saved design gives the same pie again, flips and all" {
  pie = flipped_on_the_right()
  expect pie.weave.flipped == [false, true]
  expect Pie.of(pie.design) == pie
}

test "a saved flip is ignored if it's repeated, or isn't at a crossing" {
  design = Design { ..flipped_on_the_right().design, flips: [(100, 0), (101, 0), (500, 500)] }
  expect Pie.of(design) == flipped_on_the_right()
}

test "a flip follows its crossing when a new line takes its place and its number" {
  pie = redrawn(flipped_on_the_right(), [across(0), down(-100), down(100), down(85)])
  expect pie.crossings().map(crossing => crossing.second.strip) == [1, 3, 2]
  expect pie.weave.flipped == [false, false, true]
}

test "a flip goes with its line, and doesn't jump to a neighbor" {
  pie = redrawn(flipped_on_the_right(), [across(0), down(-100)])
  expect pie.weave.flipped == [false] and pie.flip_count() == 0
}

test "a flip survives the erasing of an earlier line" {
  expect redrawn(flipped_on_the_right(), [across(0), down(100)]).weave.flipped == [true]
}
