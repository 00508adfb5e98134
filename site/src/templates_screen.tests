import json
import test_tabs { BoundingBox, BrowserTab, css, open_tab, role, wait }
import ./baker {
  Cause, choose, cut_at_most, draw, link_for, open_bare_pie, open_ladder, open_page, open_saved,
  ring, settle, start_weaving,
}
import ./design { Design, Line }
import ./helpers { across, dense_design, down, line }
import ./patterns { Pattern }

with test_tabs

// The pieces that each template's heading names.
fn named(tab: BrowserTab) -> List<List<Text>> {
  tab.texts(css("h3")).map(heading => {
    words = heading.replace(",", "").words().list().map(word => Text(word))
    words[(if words[0] == "Cut" { 2 } else { 0 })..words.size - 2].list()
  })
}

// What's on the template that's drawn from a piece.
fn on_piece(tab: BrowserTab, piece: Str, selector: Str) -> List<Text> {
  template = ":is([aria-label='Piece {piece}'], [aria-label^='Pieces {piece},'])"
  tab.texts(css("{template} {selector}"))
}

// Each piece's marks as they're printed, such as "1 over", on an outline or in the list below it.
fn marks_by_piece(tab: BrowserTab) -> Map<Text, List<Text>> {
  var printed = Map<Text, List<Text>>()
  for names in named(tab) {
    numbers = on_piece(tab, names[0], ".crossing-number")
    levels = on_piece(tab, names[0], ".level")
    printed[names[0]] = List.filled_by(numbers.size, i => "{numbers[i]} {levels[i]}")
    for i, other in on_piece(tab, names[0], "dt") {
      printed[other] = on_piece(tab, names[0], ".others div:nth-child({i + 1}) .listed")
    }
  }

  printed
}

// The marks along each strip that the plan names, of which there may be up to 26.
fn marks_by_strip(tab: BrowserTab) -> Map<Text, List<Text>> {
  printed = marks_by_piece(tab)
  var strips = Map<Text, List<Text>>()
  for piece in tab.texts(css(".on-screen .arrow")) {
    strips.get_or_insert(piece.first_bytes(1), []).extend(printed.get(piece) else [])
  }

  strips
}

fn marks(tab: BrowserTab, strip: Str) -> List<Text> {
  marks_by_strip(tab).get(strip) else panic("no such strip")
}

// Reads all that's printed, whichever piece it's for.
fn expect_each_number_twice(tab: BrowserTab, crossings: Size) {
  (numbers, levels) = (tab.texts(css(".mark .crossing-number")), tab.texts(css(".level")))
  printed =
    List.filled_by(numbers.size, i => "{numbers[i]} {levels[i]}") + tab.texts(css(".listed"))
  wanted = List.filled_by(crossings, i => i + 1).flat_map(n => ["{n} over", "{n} under"])
  expect printed.sorted() == wanted.sorted()
  expect marks_by_strip(tab).values().flat_map(own => own).sorted() == wanted.sorted()
}

test "in every pattern, each number is printed once as over and once as under, in turn" {
  (pattern, crossings) = each(("Plait", 27), ("Swirl", 24), ("Lattice", 60))
  tab = open_page()
  choose(tab, pattern)
  tab.click("Templates")
  for _, own in marks_by_strip(tab) {
    for i in 1..own.size {
      expect own[i].ends_with("over") != own[i - 1].ends_with("over")
    }
  }

  expect_each_number_twice(tab, crossings)
  expect tab.count(css(".on-screen .crossing-number")) == crossings
}

test "the templates say what the pie shows, and follow a flip" {
  tab = open_ladder(dish_cm: 20)
  tab.click("Templates")
  expect ["A", "B", "C"].map(strip => marks(tab, strip).join(", "))
    == ["1 over, 2 under", "1 under", "2 over"]
  tab.click("Pie")
  tab.click("Flip")
  choose(tab, "Crossing 2: C over A")
  tab.click("Templates")
  expect ["A", "B", "C"].map(strip => marks(tab, strip).join(", "))
    == ["1 over, 2 over", "1 under", "2 under"]
  expect tab.texts(css(".under .crossing-number, .listed.under b")) == ["1", "2"]
}

test "on paper, a template is at its true size" {
  tab = open_ladder(dish_cm: 20)
  tab.click("Templates")
  tab.type("Strips to print", "Only strip A")
  expect tab.texts(css("h3")) == ["A1 22.0 cm"]
  expect tab.is_visible(role(:button, "Print"))
  tab.set_printing(true)
  expect not tab.is_visible(role(:button, "Print")) and tab.count(css(".on-paper .tint")) == 1

  // The crossings are 3 cm to each side of the center. With the spare, each is 80 mm from its end,
  // and the second is in the second row.
  pixels_a_mm = 96.0 / 25.4
  (rows, bands) = (tab.bounding_boxes(css(".pastry")), tab.bounding_boxes(css(".band")))
  expect (rows.sum(row => row.width) / pixels_a_mm).is_near(220.0, 0.5)
  expect (rows[0].height / pixels_a_mm).is_near(10.0, 0.1)
  expect ((bands[0].x - rows[0].x) / pixels_a_mm).is_near(75.0, 1.0)
  expect ((rows[1].x + rows[1].width - bands[1].x) / pixels_a_mm).is_near(85.0, 1.0)
  spares = tab.bounding_boxes(css(".spare"))
  expect spares.size == 2 and spares.all(spare => (spare.width / pixels_a_mm).is_near(10.0, 0.2))
  expect spares[0].x.is_near(rows[0].x, 0.5)
  expect (spares[1].x + spares[1].width).is_near(rows[1].x + rows[1].width, 0.5)
}

test "only the ends that are to be taped together are dashed" {
  tab = open_ladder(dish_cm: 20)
  tab.click("Templates")
  expect tab.attribute(css("[aria-label='Piece A1'] svg:first-of-type .join"), "d") != "M0 0v10"
  expect tab.attribute(css("[aria-label='Piece A1'] svg:last-of-type .join"), "d") == "M0 0v10"
}

fn to_cut(tab: BrowserTab) -> Text {
  tab.click("Pie")
  tab.texts(css(".figures dd"))[2]
}

test "a line across the pie is one piece, or two with a join that shows" {
  tab = open_bare_pie()
  draw(tab, [(-200, 0), (200, 0)])
  expect to_cut(tab) == "25 cm"
  tab.click("Templates")
  expect tab.texts(css("h3")) == ["A1 25.0 cm"]
  expect on_piece(tab, "A1", ".meets") == ["Meets the crust", "Meets the crust"]
  cut_at_most(tab, 20)
  expect tab.texts(css("h3")) == ["A1 13.0 cm", "A2 13.0 cm"]
  expect on_piece(tab, "A1", ".meets") == ["Meets the crust", "Meets A2, in a join that will show"]
  expect on_piece(tab, "A2", ".meets") == ["Meets A1, in a join that will show", "Meets the crust"]
  expect to_cut(tab) == "26 cm"
}

// A goes across, and over B.
fn open_cross() -> BrowserTab {
  tab = open_bare_pie()
  draw(tab, [(-200, 0), (200, 0)])
  draw(tab, [(0, -200), (0, 200)])
  cut_at_most(tab, 15)
  tab
}

test "the strip that goes under hides its join, and a flip swaps which that is" {
  tab = open_cross()
  (top, bottom) = each(("A", "B"), ("B", "A"))
  if top == "B" {
    for button in ["Pie", "Flip", "Crossing 1: A over B", "Templates"] { choose(tab, button) }
  }

  expect tab.texts(css("[aria-label^='Piece {bottom}'] small")) == ["13.0 cm", "13.0 cm"]
  expect tab.texts(css("[aria-label^='Piece {top}'] small")).sorted() == ["12.5 cm", "13.5 cm"]
  expect marks(tab, bottom) == ["1 under"] and on_piece(tab, "{bottom}1", ".level") == ["under"]
  expect marks(tab, top) == ["1 over"]
  expect on_piece(tab, "{bottom}1", ".meets")[1] == "Meets {bottom}2, in a hidden join"
  expect on_piece(tab, "{top}1", ".meets")[1] == "Meets {top}2, in a join that will show"
}

test "however the rosette is cut, each number is printed once as over and once as under" {
  (cm, templates, count) = each((30, 1, 8), (60, 1, 4), (15, 2, 8))
  tab = open_page()
  cut_at_most(tab, cm)
  expect named(tab).map(names => names.size) == List.filled(templates, count)
  expect on_piece(tab, "A1", ".meets") == ["A hidden join", "A hidden join"]
  expect_each_number_twice(tab, 24)
}

test "a shared template has its own piece's numbers, and lists those of the others" {
  tab = open_page()
  tab.click("Templates")
  tab.type("Strips to print", "Only strip A")
  expect on_piece(tab, "A1", ".crossing-number") == ["3", "4", "5", "6", "7", "8"]
  expect on_piece(tab, "A1", ".lead-in")
    == ["The numbers above are for A1. In the same order, the others have these:"]
  expect on_piece(tab, "A1", "dt") == ["A2"]
  expect on_piece(tab, "A1", ".listed")
    == ["9 over", "10 under", "11 over", "12 under", "1 over", "2 under"]
  expect on_piece(tab, "A1", ".listed.under b") == ["10", "12", "2"]
}

test "a flip takes its two pieces off the template that they shared" {
  tab = open_page()
  for button in ["Lattice", "Flip", "Crossing 12: C over B", "Templates"] { choose(tab, button) }
  expect named(tab)[..3].map(names => names.join(" ")) == ["A1 D1", "B1", "C1"]
  expect_each_number_twice(tab, 60)
}

test "on a loop, a piece that shares with no other names its neighbors" {
  (cm, start, end) = each(
    (10, "Meets D4, in a hidden join", "Meets D2, in a join that will show"),
    (60, "Meets D1, in a hidden join", "Meets D1, in a hidden join"),
  )
  tab = open_page()
  choose(tab, "Plait")
  cut_at_most(tab, cm)
  expect on_piece(tab, "D1", ".meets") == [start, end]
}

fn totals(tab: BrowserTab) -> Text { tab.texts(css(".totals")).join("") }

test "the summary counts the pieces and the joins in view, and rounds the sheet up" {
  tab = open_cross()
  expect totals(tab) == "4 pieces, with 1 join in view. Roll a sheet 14 by 4 cm."
  cut_at_most(tab, 25)
  expect totals(tab) == "2 pieces, with 0 joins in view. Roll a sheet 25 by 2 cm."
  tab.click("Pie")
  tab.type("Strip width", "7")
  settle()
  cut_at_most(tab, 10)

  // Each strip is three pieces of 8.8 cm, since a hidden join in B would leave as many in view.
  expect totals(tab) == "6 pieces, with 4 joins in view. Roll a sheet 9 by 5 cm."
}

test "choosing a strip prints all its pieces, and the summary is then for those" {
  tab = open_page()
  tab.click("Templates")
  expect totals(tab) == "8 pieces, with 0 joins in view. Roll a sheet 27 by 8 cm."
  tab.type("Strips to print", "Only strip C")
  expect tab.texts(css("h3")) == ["Cut 2: C1, C2 26.2 cm"]
  expect totals(tab) == "2 pieces, with 0 joins in view. Roll a sheet 27 by 2 cm."
}

// It goes from crust to crust. In a 23 cm dish, 5 cm is 435 of the pie's units, and 8 cm is 696.
fn draw_level(tab: BrowserTab, y: Int) {
  half = F64(1000 * 1000 - y * y).sqrt().to_int_clamped()
  draw(tab, [(-half, y), (half, y)])
}

fn open_triangle() -> BrowserTab {
  tab = open_bare_pie(copies: 3)
  draw_level(tab, -696)
  tab.click("Templates")
  tab
}

test "three copies of a line share one template, and are all counted and on the plan" {
  tab = open_triangle()
  expect tab.texts(css("h3")) == ["Cut 3: A1, B1, C1 18.5 cm"]
  expect tab.texts(css(".name")) == ["A1 ×3", "A1 ×3"] and tab.count(css(".lead-in, .others")) == 0
  expect totals(tab) == "3 pieces, with 0 joins in view. Roll a sheet 19 by 3 cm."
  expect tab.texts(css(".on-screen .arrow")) == ["A1", "B1", "C1"]
  expect to_cut(tab) == "56 cm"
}

test "a chosen strip isn't matched with the others" {
  tab = open_triangle()
  tab.type("Strips to print", "Only strip B")
  expect tab.texts(css("h3")) == ["B1 18.5 cm"] and tab.texts(css(".name")) == ["B1", "B1"]
  expect totals(tab) == "1 piece, with 0 joins in view. Roll a sheet 19 by 1 cm."
}

test "the two halves of a strip don't share, and a shared template says what kind its ends are" {
  tab = open_triangle()
  cut_at_most(tab, 15)
  expect tab.texts(css("h3")) == ["Cut 3: A1, B1, C1 9.8 cm", "Cut 3: A2, B2, C2 9.8 cm"]
  expect on_piece(tab, "A1", ".meets") == ["Meets the crust", "A join that will show"]
  expect on_piece(tab, "A2", ".meets") == ["A join that will show", "Meets the crust"]
  expect totals(tab) == "6 pieces, with 3 joins in view. Roll a sheet 10 by 6 cm."
}

test "a ring's pieces share a template, whether or not its strip is chosen" {
  set_time_limit(120s)
  tab = open_bare_pie()
  draw(tab, ring(696.0, 72))

  // Lengths are to within 2 mm. The pen's smoothing takes about 3 mm off the whole ring.
  for (cm, names, length) in [
    (30, "Cut 2: A1, A2", 26.1),
    (15, "Cut 4: A1, A2, A3, A4", 13.6),
    (60, "A1", 51.0),
  ] {
    cut_at_most(tab, cm)
    for strips in ["All the strips", "Only strip A"] {
      tab.type("Strips to print", strips)
      printed = tab.texts(css("h3 small"))[0]
      expect tab.texts(css("h3")) == ["{names} {printed}"]
      expect (printed.cut(' ').0.to_float() else panic("no length")).is_near(length, 0.2)
    }
  }

  expect on_piece(tab, "A1", ".meets") == List<Text>.filled(2, "Meets A1, in a join that will show")
}

test "lines that were drawn separately share a template, which comes where the first would" {
  tab = open_bare_pie()
  for y in [-435, 0, 435] { draw_level(tab, y) }
  tab.click("Templates")
  expect tab.texts(css("h3")) == ["Cut 2: A1, C1 22.7 cm", "B1 25.0 cm"]
}

test "a piece that goes over doesn't share with one that goes under" {
  tab = open_bare_pie()
  draw_level(tab, 0)
  draw(tab, [(0, -1000), (0, 1000)])
  tab.click("Templates")
  expect tab.texts(css("h3")) == ["A1 25.0 cm", "B1 25.0 cm"]
  expect tab.texts(css(".level")) == ["over", "under"] and tab.count(css(".others")) == 0
}

test "To cut includes the spare" {
  tab = open_page()
  expect to_cut(tab) == "210 cm"
  choose(tab, "Lattice")
  expect to_cut(tab) == "351 cm"
}

test "every row has its piece's name, and any count, inside its outline, clear of the numbers" {
  set_time_limit(120s)
  comb = List.filled_by(27, i => line([(50 * i - 650, -600), (50 * i - 650, 600)])) + [across(0)]
  (design, label, is_crowded) = each(
    (Design { lines: Pattern.rosette.lines(), longest_piece_cm: 60 }, "A1 ×4", false),
    (Design { lines: Pattern.lattice.lines(), width_mm: 12, longest_piece_cm: 10 }, "A1 ×4", true),
    (Design { lines: Pattern.lattice.lines(), longest_piece_cm: 10 }, "A1 ×4", true),
    (Design { lines: [across(0), down(0)], width_mm: 12, longest_piece_cm: 60 }, "A1", false),
    (Design { lines: comb, width_mm: 4, longest_piece_cm: 10 }, "A1 ×2", true),
  )
  tab = open_saved(design)
  settle()
  tab.click("Templates")
  expect on_piece(tab, "A1", ".name") == List<Text>.filled(on_piece(tab, "A1", ".row").size, label)
  (rows, names) = (tab.bounding_boxes(css(".pastry")), tab.bounding_boxes(css(".name")))
  numbers = tab.bounding_boxes(css(".mark .crossing-number")).map(ink)
  expect rows.size == names.size

  // Only a name that has no room between the marks is moved up, above the numbers.
  heights = List.filled_by(
    rows.size,
    i => (names[i].y + names[i].height / 2.0 - rows[i].y) / rows[i].height,
  )
  expect heights.any(height => height < 0.4) == is_crowded
  for i, name in names.map(ink) {
    expect rows[i].x < name.x and name.x + name.width < rows[i].x + rows[i].width
    expect rows[i].y < name.y and name.y + name.height < rows[i].y + rows[i].height
    expect not numbers.any(number => number.overlaps(name))
  }
}

// Capitals and digits fill only the middle of a line of text.
fn ink(line: BoundingBox) -> BoundingBox {
  BoundingBox { ..line, y: line.y + 0.18 * line.height, height: 0.64 * line.height }
}

test "the sheet gives the width that the strips were really cut to" {
  tab = open_page()
  tab.type("Strip width", "16")
  choose(tab, "Lattice")
  mm = tab.texts(css(".narrowed"))[0].words().list()[2].to_int() else panic("no width")
  tab.click("Templates")
  expect mm < 16 and tab.is_visible("Strips {mm} mm wide, for a 23 cm dish.")
  expect tab.attribute(css(".template:first-of-type svg:first-of-type .pastry"), "height") == "{mm}"
}

test "a bare pie has nothing to print" {
  tab = open_bare_pie()
  tab.click("Templates")
  expect tab.count(css(".empty")) == 1 and tab.count(role(:button, "Print")) == 0
  expect tab.count(css(".template")) == 0 and totals(tab) == ""
}

fn expect_only_a_wait(tab: BrowserTab) {
  expect tab.is_disabled("Print") and tab.count(css(".template, .laying")) == 0
  expect tab.texts(css(".paper"))
    == ["The pie is being woven. The templates will be here when it's done."]
}

test "after a reload or a change of dish, the templates wait for the pie, and then come by themselves" {
  set_time_limit(2m)
  tab = open_saved(dense_design())
  tab.click("Templates")
  expect_only_a_wait(tab)
  settle()
  expect tab.is_visible("Strips 7 mm wide, for a 23 cm dish.")

  tab.click("Pie")
  tab.type("Dish size", "20")
  tab.click("Templates")
  expect_only_a_wait(tab)
  settle()
  expect tab.is_visible("Strips 6 mm wide, for a 20 cm dish.") and tab.is_enabled("Print")
  expect totals(tab).starts_with("21 pieces,")
}

test "the chosen strip is still chosen once the pie has been woven again" {
  tab = open_page()
  tab.click("Templates")
  tab.type("Strips to print", "Only strip B")
  tab.store(:local, "design", json.encode(Design { lines: [across(0), down(0)] }))
  expect_only_a_wait(tab)
  settle()
  expect tab.value("Strips to print") == "1" and named(tab) == [["B1"]]
}

test "the arrow keys move the longest piece without blanking the templates or losing the focus" {
  tab = open_page()
  choose(tab, "Star")
  tab.click("Templates")
  tab.focus("Longest piece")
  for _ in 0..5 {
    tab.press("right")
    expect tab.is_focused("Longest piece") and tab.is_enabled("Print")
    expect tab.count(css(".template")) > 0
  }

  expect tab.value("Longest piece") == "35"
  tab.reload()
  tab.click("Templates")
  expect tab.value("Longest piece") == "35"
}

test "if Undo takes away the chosen strip, the choice goes back to all the strips" {
  tab = open_page()
  for button in ["Lattice", "Templates"] { choose(tab, button) }
  tab.type("Strips to print", "Only strip P")
  expect tab.texts(css("h3")) == ["P1 17.7 cm"]
  choose(tab, "Undo")
  expect tab.value("Strips to print") == ""
  expect totals(tab) == "8 pieces, with 0 joins in view. Roll a sheet 27 by 8 cm."
}

test "the strip after Z is AA" {
  lines =
    List.filled_by(27, i => Line { points: [(-200, 50 * i - 650), (200, 50 * i - 650)], copies: 1 })
  tab = open_tab(link_for(Design { lines, width_mm: 4 }))
  settle()
  tab.click("Templates")
  expect tab.texts(css("option"))[26..] == ["Only strip Z", "Only strip AA"]
  tab.type("Strips to print", "Only strip AA")
  expect tab.texts(css("h3")) == ["AA1 16.9 cm"]
  expect totals(tab) == "1 piece, with 0 joins in view. Roll a sheet 17 by 1 cm."
}

// The figures that the browser's own printing would put on paper, if it would draw any strips.
fn printed(tab: BrowserTab) -> List<Text> {
  tab.set_printing(true)
  has_strips = tab.is_visible(css(".board, .template, .laying, .poster-page"))
  tab.set_printing(false)
  if has_strips {
    tab.texts(css(".figures dd, .summary, h3, .caption text, .plan text"))
  } else {
    []
  }
}

type Showing = pie | templates | plan_alone

fn show(tab: BrowserTab, showing: Showing) {
  if showing != :pie { tab.click("Templates") }
  if showing == :plan_alone { tab.click("Plan alone, at true size") }
}

test "nothing can be printed but the pie that the baker is waiting for" {
  set_time_limit(2m)
  (tab, wanted) = start_weaving(Cause.all[each(0..Cause.all.size)])
  showing = each(Showing.pie, :templates, :plan_alone)
  show(tab, showing)
  var first = List<Text>()
  for _ in 0..20 {
    first = printed(tab)
    if showing != :pie { expect tab.is_disabled("Print") == first.is_empty() }
    if not first.is_empty() { break }
    wait(5ms)
  }

  tab.close()
  fresh = open_saved(wanted)
  settle()
  show(fresh, showing)
  expect not first.is_empty() and first == printed(fresh)
}
