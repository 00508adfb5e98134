// What a baker does on the page, and reads from it, for the page tests to share.
import codec
import json
import test_tabs { BrowserTab, css, open_blank_tab, open_tab, wait }
import ./design { Design, point_near }
import ./helpers { across, design_of, down }
import ./patterns { Pattern }
import ./vector { Vector }

// Gives the worker time to weave.
pub fn settle() { wait(200ms) }

pub fn choose(tab: BrowserTab, button: Str) {
  tab.click(button)
  settle()
}

pub fn slide(tab: BrowserTab, label: Str, to: Int) {
  tab.type(label, "{to}")
  settle()
}

// Leaves the templates showing.
pub fn cut_at_most(tab: BrowserTab, cm: Int) {
  tab.click("Templates")
  tab.type("Longest piece", "{cm}")
}

pub fn longest_piece(tab: BrowserTab) -> Text {
  tab.click("Templates")
  tab.value("Longest piece")
}

pub fn open_page() -> BrowserTab {
  tab = open_tab("/")
  settle()
  tab
}

// Doesn't wait for the design to be woven.
pub fn open_saved(design: Design) -> BrowserTab { open_saved_text(json.encode(design)) }

pub fn open_saved_text(text: Str) -> BrowserTab {
  tab = open_blank_tab()
  tab.store(:local, "design", text)
  tab.visit("/")
  tab
}

pub fn link_for(design: Design) -> Text { "/#{codec.base64_url(json.encode(design))}" }

pub fn follow_link(tab: BrowserTab, design: Design) {
  tab.visit(link_for(design))
  settle()
}

// Presses Copy link, and gives the link as `link_for` does, without the site's address.
pub fn copy_a_link(tab: BrowserTab) -> Text {
  tab.click("Pie")
  choose(tab, "Copy link")
  (_, fragment) = (tab.copied() else "").cut('#')
  "/#{fragment else panic("no link was copied")}"
}

// The number of strips, and of crossings.
pub fn counts(tab: BrowserTab) -> List<Text> { tab.texts(css(".figures dd"))[..2].list() }

pub fn bridges_path(tab: BrowserTab) -> Text {
  tab.attribute(css(".raw .bridges path:first-child"), "d") else panic("no bridges")
}

// A bare pie, on which each line is drawn `copies` times.
pub fn open_bare_pie(copies: Int = 1) -> BrowserTab {
  tab = open_page()
  choose(tab, "Bare pie")
  tab.type("Copies of the next line", "{copies}")
  tab
}

// Where on the board a point of the pie is, in pixels. The filling is about 1000 in radius.
pub fn pixel(tab: BrowserTab, point: (Int, Int)) -> (F64, F64) {
  scale = tab.bounding_box(css(".board")).width / 2360.0
  (F64(point.0 + 1180) * scale, F64(point.1 + 1180) * scale)
}

pub fn move_to(tab: BrowserTab, point: (Int, Int)) {
  (x, y) = pixel(tab, point)
  tab.point_at(css(".board"), x, y)
}

// Leaves the pointer down.
pub fn drag_through(tab: BrowserTab, points: [(Int, Int)]) {
  move_to(tab, points[0])
  tab.pointer_down()
  for point in points[1..] { move_to(tab, point) }
}

pub fn draw(tab: BrowserTab, points: [(Int, Int)]) {
  drag_through(tab, points)
  tab.pointer_up()
  settle()
}

// The path of a pointer that goes once round the pie's center.
pub fn ring(radius: F64, steps: Int) -> List<(Int, Int)> {
  List.filled_by(steps + 1, i => {
    (x, y) = point_near(Vector.toward(F64(360 * i / steps).to_radians()) * radius)
    (Int(x), Int(y))
  })
}

// Strip A goes across the middle, and B and C go down, `rung_x` to each side of the center.
pub fn open_ladder(rung_x: Int = 300, dish_cm: Int? = none) -> BrowserTab {
  tab = open_bare_pie()
  if dish_cm is some(cm) { slide(tab, "Dish size", cm) }
  draw(tab, [(-200, 0), (200, 0)])
  for x in [-rung_x, rung_x] { draw(tab, [(x, -200), (x, 200)]) }
  tab
}

// The ways that a pie comes to be woven.
pub type Cause = dish | two_changes | erasure | pattern | link | other_tab | reload

// Starts the weaving, and gives the design that the baker is then waiting for.
pub fn start_weaving(cause: Cause) -> (BrowserTab, Design) {
  cross = Design { lines: [across(0), down(0)] }
  other = Design { lines: [across(300)], dish_cm: 26 }
  needs_a_search = Design { lines: Pattern.lattice.lines(), width_mm: 16 }
  tab = open_saved(if cause == :reload { needs_a_search } else { cross })
  wanted = match cause {
    :dish => {
      tab.type("Dish size", "20")
      Design { ..cross, dish_cm: 20 }
    }
    :two_changes => {
      tab.type("Strip width", "7")
      tab.type("Dish size", "20")
      Design { ..cross, width_mm: 7, dish_cm: 20 }
    }
    :erasure => {
      tab.click("Erase")
      tab.press_in("Erase B", "enter")
      Design { lines: [across(0)] }
    }
    :pattern => {
      tab.click("Hearts")
      design_of(:hearts)
    }
    :link => {
      tab.visit(link_for(other))
      other
    }
    :other_tab => {
      tab.store(:local, "design", json.encode(other))
      other
    }
    :reload => needs_a_search
  }

  (tab, wanted)
}
