import ./design { Design, DishCm, WidthMm }
import ./helpers { Corner, across, arc, down, expect_sound_rows, pie_of, scribble }

// Each row's marks, with where each begins and ends to the nearest millimeter.
fn described(template: Template) -> List<Text> {
  template.rows.map(
    row => row.marks
      .map(mark => {
        level = if mark.is_over { "over" } else { "under" }
        "{mark.number} {level} {mark.from.to_fixed(0)}-{mark.to.to_fixed(0)}"
      })
      .join(", ")
  )
}

test "a strip across a 20 cm dish is 20 cm long, with its marks where the others cross" {
  // The others are 2 cm left of the center and 2 cm right of it.
  design = Design { lines: [across(0), down(-198), down(202)], dish_cm: 20 }
  template = templates_of(Pie.of(design) else panic("no room"))[0]
  expect template.length.is_near(200.0, 0.1)
  expect described(template) == ["1 over 75-85", "2 under 115-125"]
}

test "a flip swaps over and under on both templates" {
  var pie = pie_of([across(0), down(0)])
  expect templates_of(pie).map(template => template.rows[0].marks[0].is_over) == [true, false]
  pie.flip(0)
  expect templates_of(pie).map(template => template.rows[0].marks[0].is_over) == [false, true]
}

test "a loop is opened between crossings, even if it was begun on one" {
  // The ring is 10 cm across, so its two crossings are 157 mm apart.
  design = Design { lines: [arc(0, 0, 505, 360), down(0)], dish_cm: 20 }
  ring = templates_of(Pie.of(design) else panic("no room"))[0]
  middles = ring.rows.flat_map(row => row.marks).map(mark => (mark.from + mark.to) / 2.0)
  expect ring.is_loop and middles.size == 2
  expect middles[0].is_near(78.5, 1.5) and middles[1].is_near(235.5, 1.5)
}

test "a strip that just misses three rows doesn't end in a sliver" {
  marks = [165.0, 325.0].map(from => Mark { number: 1, is_over: true, from, to: from + 20.0 })
  expect rows_of(marks, 504.0).map(row => row.to - row.from) == [165.0, 160.0, 104.5, 74.5]
}

test "rows fit the paper, add up to the strip, and hold their marks whole" (
  corners: [Corner; 5],
  width_mm: WidthMm,
  dish_cm: DishCm,
) {
  set_time_limit(120s)
  lines = [scribble(corners, 3) else return]
  expect_sound_rows(Pie.of(Design { lines, width_mm, dish_cm }) else panic("no room"))
}
