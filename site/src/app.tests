import test_tabs { css, wait }
import ./baker { bridges_path, choose, counts, draw, open_page }

with test_tabs

test "the page opens on a woven rosette" {
  tab = open_page()
  expect counts(tab) == ["4", "24"]
  expect bridges_path(tab).bytes.count(byte => byte == 'M') == 24
  expect tab.is_disabled("Undo") and tab.is_disabled("Redo")
}

test "each surprise is different" {
  tab = open_page()
  choose(tab, "Surprise")
  first = bridges_path(tab)
  choose(tab, "Surprise")
  expect not first.is_empty() and bridges_path(tab) != first
}

test "both screens fit a phone" {
  tab = open_page()
  tab.resize(360, 740)
  expect not tab.overflows_horizontally(css("html"))
  expect tab.bounding_box(css(".board")).width > 340.0
  tab.click("Templates")
  expect not tab.overflows_horizontally(css("html"))
}

test "no run of clicks breaks the page" {
  set_time_limit(120s)
  open_page().run_random_steps(60)
}

test "README.md's first pie has the figures that it gives" {
  tab = open_page()
  expect tab.texts(css(".figures dd")) == ["4", "24", "210 cm"]
  choose(tab, "Bare pie")
  draw(tab, [(-300, -500), (300, -500)])
  expect tab.texts(css(".figures dd")) == ["4", "4", "83 cm"]
  tab.click("Bake the pie")
  wait(7s)
  expect tab.is_visible("Golden and bubbling")
  tab.click("Templates")
  expect tab.texts(css(".summary")) == [
    "Strips 10 mm wide, for a 23 cm dish.",
    "4 pieces, with 0 joins in view. Roll a sheet 21 by 4 cm.",
  ]
  expect tab.texts(css("h3")) == ["Cut 4: A1, B1, C1, D1 20.7 cm"]
  expect tab.count(css(".pastry")) == 2 and tab.is_enabled("Print")
}
