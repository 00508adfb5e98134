// What a baker does on the page, and reads from it, for the page tests to share.
import codec
import json
import test_tabs { BrowserTab, css, open_blank_tab, open_tab, wait }
import ./design { Design }

// Gives the worker time to weave.
pub fn settle() { wait(200ms) }

pub fn choose(tab: BrowserTab, button: Str) {
  tab.click(button)
  settle()
}

// Leaves the templates showing.
pub fn cut_at_most(tab: BrowserTab, cm: Int) {
  tab.click("Templates")
  tab.type("Longest piece", "{cm}")
}

pub fn longest_piece(tab: BrowserTab) -> Text {
  tab.click("Templates")
  tab.value("Longest piece")
}

pub fn open_page() -> BrowserTab {
  tab = open_tab("/")
  settle()
  tab
}

// Doesn't wait for the design to be woven.
pub fn open_saved(design: Design) -> BrowserTab {
  tab = open_blank_tab()
  tab.store(:local, "design", json.encode(design))
  tab.visit("/")
  tab
}

pub fn link_for(design: Design) -> Text { "/#{codec.base64_url(json.encode(design))}" }

// The number of strips, and of crossings.
pub fn counts(tab: BrowserTab) -> List<Text> { tab.texts(css(".figures dd"))[..2].list() }

pub fn bridges_path(tab: BrowserTab) -> Text {
  tab.attribute(css(".raw .bridges path:first-child"), "d") else panic("no bridges")
}

// A bare pie, on which each line is drawn `copies` times.
pub fn open_bare_pie(copies: Int = 1) -> BrowserTab {
  tab = open_page()
  choose(tab, "Bare pie")
  tab.type("Copies of the next line", "{copies}")
  tab
}

// Where on the board a point of the pie is, in pixels. The filling is about 1000 in radius.
pub fn pixel(tab: BrowserTab, point: (Int, Int)) -> (F64, F64) {
  scale = tab.bounding_box(css(".board")).width / 2360.0
  (F64(point.0 + 1180) * scale, F64(point.1 + 1180) * scale)
}

pub fn move_to(tab: BrowserTab, point: (Int, Int)) {
  (x, y) = pixel(tab, point)
  tab.point_at(css(".board"), x, y)
}

// Leaves the pointer down.
pub fn drag_through(tab: BrowserTab, points: [(Int, Int)]) {
  move_to(tab, points[0])
  tab.pointer_down()
  for point in points[1..] { move_to(tab, point) }
}

pub fn draw(tab: BrowserTab, points: [(Int, Int)]) {
  drag_through(tab, points)
  tab.pointer_up()
  settle()
}
