import test_tabs { css, open_tab }
import ./baker { bridges_path, choose, counts, open_page, settle }

with test_tabs

test "the page opens on a woven rosette" {
  tab = open_page()
  expect counts(tab) == ["4", "24"]
  expect bridges_path(tab).bytes.count(byte => byte == 'M') == 24
  expect tab.is_disabled("Undo") and tab.is_disabled("Redo")
}

test "a pattern replaces the pie, and can be undone and redone" {
  tab = open_page()
  choose(tab, "Lattice")
  expect counts(tab) == ["16", "60"]
  choose(tab, "Bare pie")
  expect tab.texts(css(".figures dd")) == ["0", "0", "0 cm"]
  choose(tab, "Undo")
  choose(tab, "Undo")
  expect counts(tab) == ["4", "24"] and tab.is_disabled("Undo")
  choose(tab, "Redo")
  expect counts(tab) == ["16", "60"]
}

test "choosing the same pattern twice is one step" {
  tab = open_page()
  choose(tab, "Hearts")
  choose(tab, "Hearts")
  choose(tab, "Undo")
  expect counts(tab) == ["4", "24"]
}

test "clicks that come while the pie is weaving happen in order" {
  tab = open_page()
  choose(tab, "Hearts")
  tab.click("Lattice")
  tab.click("Swirl")
  tab.click("Undo")
  expect tab.count(css(".busy")) == 1
  settle()
  expect counts(tab) == ["16", "60"] and tab.count(css(".busy")) == 0
}

test "each surprise is different" {
  tab = open_page()
  choose(tab, "Surprise")
  first = bridges_path(tab)
  choose(tab, "Surprise")
  expect not first.is_empty() and bridges_path(tab) != first
}

test "both screens fit a phone" {
  tab = open_page()
  tab.resize(360, 740)
  expect not tab.overflows_horizontally(css("html"))
  expect tab.bounding_box(css(".board")).width > 340.0
  tab.click("Templates")
  expect not tab.overflows_horizontally(css("html"))
}

test "no run of clicks breaks the page" {
  set_time_limit(120s)
  open_page().run_random_steps(60)
}
