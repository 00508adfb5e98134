import test_tabs { BrowserTab, css, open_blank_tab }
import ./baker { bridges_path, choose, counts, drag_through, draw, open_bare_pie, pixel, settle }
import ./helpers { points_in }

with test_tabs

test "short lines run out to the crust, and cross where they were heading" {
  tab = open_bare_pie()
  draw(tab, [(-300, 0), (-100, 0)])
  expect tab.texts(css(".figures dd")) == ["1", "0", "25 cm"]
  draw(tab, [(300, 500), (300, 300)])
  expect counts(tab) == ["2", "1"]
  expect points_in(bridges_path(tab))[5].distance(Vector { x: 300.0 }) < 15.0
}

test "a line is copied round the pie, and earlier lines keep their own number of copies" {
  tab = open_bare_pie(copies: 3)
  draw(tab, [(-150, 300), (150, 300)])
  expect counts(tab) == ["3", "3"]
  tab.type("Copies of the next line", "1")
  draw(tab, [(-150, -800), (150, -800)])
  expect counts(tab) == ["4", "5"]
}

test "a line that ends on a copy's ring joins the copies into one strip" {
  tab = open_bare_pie(copies: 5)
  drag_through(tab, [(0, -700), (411, 566)])
  expect tab.count(css(".start")) == 5 and tab.count(css(".planned")) > 0
  tab.pointer_up()
  settle()
  expect counts(tab) == ["1", "5"]
  expect tab.count(css(".start")) == 0 and tab.count(css(".planned")) == 0
}

test "a click, or a line that misses the filling, changes nothing and says why" {
  tab = open_bare_pie()
  draw(tab, [(0, 0)])
  expect tab.is_visible("Hold and drag to draw a line.")
  draw(tab, [(-300, -1080), (300, -1080)])
  expect tab.is_visible("That line missed the cherries. Draw over the filling.")
  choose(tab, "Undo")
  expect counts(tab) == ["4", "24"]
}

test "Escape abandons the line that's being drawn" {
  tab = open_bare_pie()
  drag_through(tab, [(-300, 0), (300, 0)])
  tab.press("escape")
  tab.pointer_up()
  settle()
  expect counts(tab) == ["0", "0"]
  draw(tab, [(-300, 0), (300, 0)])
  expect counts(tab) == ["1", "0"]
}

test "a line that has no room is refused, and the pie stays as it was" {
  set_time_limit(120s)
  tab = open_bare_pie(copies: 12)
  draw(tab, List.filled_by(14, i => (if i % 2 == 0 { -700 } else { 700 }, 90 * i - 600)))
  expect tab.is_visible(
    "There's no room to weave that line in. Try fewer copies, or erase something first."
  )
  expect counts(tab) == ["0", "0"] and tab.count(css(".drawn")) == 0
}

fn touch(tab: BrowserTab, point: (Int, Int), finger: Int = 1) {
  (x, y) = pixel(tab, point)
  tab.finger_down(css(".board"), x, y, finger: finger)
}

fn slide(tab: BrowserTab, point: (Int, Int), finger: Int = 1) {
  (x, y) = pixel(tab, point)
  tab.finger_move(css(".board"), x, y, finger: finger)
}

test "a second finger is ignored, and a canceled touch draws nothing" {
  tab = open_blank_tab()
  tab.add_touch_screen()
  tab.visit("/")
  choose(tab, "Bare pie")
  tab.type("Copies of the next line", "1")

  touch(tab, (0, -300))
  slide(tab, (0, 300))
  tab.cancel_touch()
  settle()
  expect counts(tab) == ["0", "0"]

  touch(tab, (-300, 0))
  touch(tab, (0, 600), finger: 2)
  slide(tab, (400, 600), finger: 2)
  tab.finger_up(finger: 2)
  slide(tab, (300, 0))
  tab.finger_up()
  settle()
  expect tab.texts(css(".figures dd")) == ["1", "0", "25 cm"]
}
