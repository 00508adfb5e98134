import test_tabs { css, wait }
import ./baker { bridges_path, choose, cut_at_most, open_page }

with test_tabs

test "baking counts down, and leaves the weave as it was" {
  tab = open_page()
  woven = bridges_path(tab)
  tab.click("Flip")
  tab.click("Bake the pie")
  wait(3070ms)
  expect tab.texts(css(".timer span")) == ["25 min to go"] and tab.count(css(".crossing")) == 0
  wait(4s)
  expect tab.is_visible("Golden and bubbling") and bridges_path(tab) == woven
  tab.click("Back to dough")
  expect tab.is_visible("Bake the pie") and not tab.is_visible("Golden and bubbling")
}

test "a change takes the pie out of the oven, and the next bake starts from the beginning" {
  tab = open_page()
  tab.click("Bake the pie")
  wait(3s)
  expect tab.count(css(".in-oven")) == 1
  choose(tab, "Hearts")
  wait(10s)
  expect tab.count(css(".in-oven")) == 0 and not tab.is_visible("Golden and bubbling")
  tab.click("Bake the pie")
  expect tab.texts(css(".timer span")) == ["45 min to go"]
}

test "the pastry browns as the minutes pass" {
  tab = open_page()
  tab.click("Bake the pie")
  wait(1400ms)
  expect (tab.attribute(css(".baked"), "style") else "").contains("opacity: 0.2")
  wait(6s)
  expect (tab.attribute(css(".baked"), "style") else "").contains("opacity: 1")
}

test "a baked pie outlasts a look at the templates, but not a change of the longest piece" {
  tab = open_page()
  tab.click("Bake the pie")
  wait(7s)
  for screen in ["Templates", "Pie"] { tab.click(screen) }
  expect tab.is_visible("Golden and bubbling")
  cut_at_most(tab, 20)
  tab.click("Pie")
  expect tab.is_visible("Bake the pie") and not tab.is_visible("Golden and bubbling")
}
