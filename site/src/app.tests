import test_tabs { css }
import ./baker { bridges_path, choose, counts, open_page }

with test_tabs

test "the page opens on a woven rosette" {
  tab = open_page()
  expect counts(tab) == ["4", "24"]
  expect bridges_path(tab).bytes.count(byte => byte == 'M') == 24
  expect tab.is_disabled("Undo") and tab.is_disabled("Redo")
}

test "each surprise is different" {
  tab = open_page()
  choose(tab, "Surprise")
  first = bridges_path(tab)
  choose(tab, "Surprise")
  expect not first.is_empty() and bridges_path(tab) != first
}

test "both screens fit a phone" {
  tab = open_page()
  tab.resize(360, 740)
  expect not tab.overflows_horizontally(css("html"))
  expect tab.bounding_box(css(".board")).width > 340.0
  tab.click("Templates")
  expect not tab.overflows_horizontally(css("html"))
}

test "no run of clicks breaks the page" {
  set_time_limit(120s)
  open_page().run_random_steps(60)
}
