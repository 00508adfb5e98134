// Undo and Redo, pressed while changes are being woven.
import test_tabs { BrowserTab, css }
import ./baker { choose, counts, drag_through, draw, open_saved, settle }
import ./design { Design, point_near }
import ./helpers { dense_design }
import ./patterns { Pattern }
import ./vector { Vector }

with test_tabs

fn start_line(tab: BrowserTab, points: [(Int, Int)]) {
  drag_through(tab, points)
  tab.pointer_up()
  expect tab.count(css(".busy")) == 1
}

// The level line is the baker's latest change.
fn open_dense_pie() -> BrowserTab {
  tab = open_saved(Design { lines: Pattern.swirl.lines() })
  tab.type("Copies of the next line", "12")
  draw(tab, [(-300, 0), (300, 0)])
  expect counts(tab) == ["12", "120"]
  tab
}

// This has a radius of 2 cm, and no room on the dense pie.
fn start_ring(tab: BrowserTab) {
  ring = List.filled_by(37, i => Vector.toward(F64(10 * i).to_radians()) * 174.0)
  start_line(tab, ring.map(at => (Int(point_near(at).0), Int(point_near(at).1))))
}

test "Undo takes back just the line that's being woven, though that has no room" {
  set_time_limit(4m)
  tab = open_dense_pie()
  start_ring(tab)
  tab.click("Undo")
  settle()
  expect counts(tab) == ["12", "120"] and tab.is_disabled("Redo")
  tab.reload()
  settle()
  expect counts(tab) == ["12", "120"]
}

test "a second Undo takes back the line before the one that has no room" {
  set_time_limit(4m)
  tab = open_dense_pie()
  start_ring(tab)
  for _ in 0..2 { tab.click("Undo") }
  settle()
  expect counts(tab) == ["6", "24"]
  choose(tab, "Redo")
  expect counts(tab) == ["12", "120"] and tab.is_disabled("Redo")
}

test "the first line since a reload can be undone while it's being woven, and then redone" {
  set_time_limit(4m)
  tab = open_saved(dense_design())
  settle()
  tab.type("Copies of the next line", "1")
  start_line(tab, [(-200, 600), (200, 600)])
  expect tab.count(css(".drawn")) > 0 and tab.is_enabled("Undo")
  tab.click("Undo")
  expect tab.count(css(".drawn")) == 0 and tab.is_disabled("Undo")
  settle()
  expect counts(tab) == ["12", "120"]
  choose(tab, "Redo")
  expect counts(tab)[0] == "13"
}
