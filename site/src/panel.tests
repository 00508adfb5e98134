import test_tabs { BrowserTab, css }
import ./baker { choose, draw, open_bare_pie, open_page, slide }

with test_tabs

// How wide the strips are drawn, on a pie that's 2000 across.
fn drawn_width(tab: BrowserTab) -> F64 {
  width = tab.attribute(css(".raw .bridges path:first-child"), "stroke-width") else ""
  (width.to_float() else panic("no width")).round()
}

test "the strips are drawn to scale, and are as long as the dish is wide, plus their spare" {
  tab = open_bare_pie()
  draw(tab, [(-200, 0), (200, 0)])
  draw(tab, [(0, -200), (0, 200)])
  slide(tab, "Dish size", 20)
  expect tab.texts(css(".figures dd")) == ["2", "1", "44 cm"] and drawn_width(tab) == 100.0
  slide(tab, "Strip width", 15)
  expect drawn_width(tab) == 150.0 and tab.is_visible("15 mm")
}

test "Undo puts a slider back" {
  tab = open_page()
  slide(tab, "Strip width", 6)
  choose(tab, "Undo")
  expect tab.value("Strip width") == "10" and drawn_width(tab) == 87.0
}

test "strips that have no room are cut narrower, until the design has room again" {
  tab = open_page()
  slide(tab, "Dish size", 20)
  slide(tab, "Strip width", 16)
  choose(tab, "Lattice")
  mm = (drawn_width(tab) / 10.0).to_fixed(0)
  expect drawn_width(tab) < 160.0 and tab.is_visible("Cut to {mm} mm, so that this design fits.")
  choose(tab, "Bare pie")
  expect tab.count(css(".narrowed")) == 0 and drawn_width(tab) == 160.0
}
