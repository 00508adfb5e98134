import test_tabs { css }
import ./baker { choose, counts, drag_through, open_bare_pie, open_page, settle }

with test_tabs

test "letters pick the tools and bake the pie" {
  tab = open_page()
  tab.press("f")
  expect tab.count(css(".crossing")) == 24
  tab.press("e")
  expect tab.count("Erase A, B, C, D") == 1
  tab.press("b")
  expect tab.count(css(".in-oven")) == 1 and tab.count(css(".pen")) == 1
}

test "undo and redo have their usual keys, but only while the pie is showing" {
  tab = open_page()
  choose(tab, "Hearts")
  tab.press("ctrl+z")
  expect counts(tab) == ["4", "24"]
  tab.press(each("ctrl+shift+z", "ctrl+y"))
  tab.click("Templates")
  tab.press("ctrl+z")
  expect tab.texts(css("h3")) == ["Cut 5: A1, B1, C1, D1, E1 29.9 cm"]
}

test "changing tool in the middle of a line abandons it" {
  tab = open_bare_pie()
  drag_through(tab, [(-300, 0), (300, 0)])
  tab.press("f")
  tab.press("d")
  tab.pointer_up()
  settle()
  expect counts(tab) == ["0", "0"] and tab.count(css(".drawn")) == 0
}
