// Undo and Redo on the page, both when it's idle and while changes are being woven.
import random
import test_tabs { BrowserTab, css, wait }
import ./baker {
  choose, counts, drag_through, draw, longest_piece, open_page, open_saved, ring, settle,
}
import ./design { Design }
import ./helpers { across, dense_design, design_of, line, lines_off_the_pie }

with test_tabs

test "a pattern replaces the pie, and can be undone and redone" {
  tab = open_page()
  choose(tab, "Lattice")
  expect counts(tab) == ["16", "60"]
  choose(tab, "Bare pie")
  expect tab.texts(css(".figures dd")) == ["0", "0", "0 cm"]
  choose(tab, "Undo")
  choose(tab, "Undo")
  expect counts(tab) == ["4", "24"] and tab.is_disabled("Undo")
  choose(tab, "Redo")
  expect counts(tab) == ["16", "60"]
}

test "choosing the same pattern twice is one step" {
  tab = open_page()
  choose(tab, "Hearts")
  choose(tab, "Hearts")
  choose(tab, "Undo")
  expect counts(tab) == ["4", "24"]
}

test "Undo keeps a hundred steps" {
  set_time_limit(4m)
  tab = open_page()
  for button in ["Lattice", "Hearts", "Templates"] { choose(tab, button) }
  for i in 0..99 {
    tab.type("Longest piece", if i % 2 == 0 { "21" } else { "20" })
  }

  tab.click("Pie")
  for _ in 0..100 {
    expect tab.is_enabled("Undo")
    tab.click("Undo")
  }

  expect tab.is_disabled("Undo") and counts(tab) == ["16", "60"] and longest_piece(tab) == "30"
}

fn start_line(tab: BrowserTab, points: [(Int, Int)]) {
  drag_through(tab, points)
  tab.pointer_up()
  expect tab.count(css(".busy")) == 1
}

// The level line is the baker's latest change.
fn open_dense_pie() -> BrowserTab {
  tab = open_saved(design_of(:swirl))
  tab.type("Copies of the next line", "12")
  draw(tab, [(-300, 0), (300, 0)])
  expect counts(tab) == ["12", "120"]
  tab
}

// This has a radius of 2 cm, and no room on the dense pie.
fn start_ring(tab: BrowserTab) { start_line(tab, ring(174.0, 36)) }

test "Undo takes back just the line that's being woven, though that has no room" {
  set_time_limit(4m)
  tab = open_dense_pie()
  start_ring(tab)
  tab.click("Undo")
  settle()
  expect counts(tab) == ["12", "120"] and tab.is_disabled("Redo")
  tab.reload()
  settle()
  expect counts(tab) == ["12", "120"]
}

test "a second Undo takes back the line before the one that has no room" {
  set_time_limit(4m)
  tab = open_dense_pie()
  start_ring(tab)
  for _ in 0..2 { tab.click("Undo") }
  settle()
  expect counts(tab) == ["6", "24"]
  choose(tab, "Redo")
  expect counts(tab) == ["12", "120"] and tab.is_disabled("Redo")
}

test "the first line since a reload can be undone while it's being woven, and then redone" {
  set_time_limit(4m)
  tab = open_saved(dense_design())
  settle()
  tab.type("Copies of the next line", "1")
  start_line(tab, [(-200, 600), (200, 600)])
  expect tab.count(css(".drawn")) > 0 and tab.is_enabled("Undo")
  tab.click("Undo")
  expect tab.count(css(".drawn")) == 0 and tab.is_disabled("Undo")
  settle()
  expect counts(tab) == ["12", "120"]
  choose(tab, "Redo")
  expect counts(tab)[0] == "13"
}

// What the baker has done, as the dish size that each change set, or none if it had no room.
data Model { done: List<Int?> = [], undone: List<Int?> = [] }

fn Model.dish(self) -> Int { @done.filter_map(cm => cm).last() else 23 }

fn Model.change(edit self, cm: Int?) {
  @done.push(cm)
  @undone.retain(other => cm is none and other is not none)
}

fn Model.undo(edit self) {
  if @done.pop() is some(cm) { @undone.push(cm) }
}

fn Model.redo(edit self) {
  if @undone.pop() is some(cm) { @done.push(cm) }
}

fn Model.forget_the_refused(edit self) {
  @done.retain(cm => cm is not none)
  @undone.retain(cm => cm is not none)
}

test "each Undo takes back the latest change that's left, however presses and weaving overlap" {
  set_time_limit(4m)
  var rng = random.new(each(0..3)), model = Model {}

  // With 60 lines, any more are refused.
  tab = open_saved(Design { lines: lines_off_the_pie(59) + [across(0)] })
  for _ in 0..15 {
    for _ in 0..8 {
      if tab.count(css(".busy")) == 0 { model.forget_the_refused() }
      match rng.below(9) {
        0 | 1 => {
          start_line(tab, [(0, -200), (0, 200)])
          model.change(none)
        }
        2 | 3 => {
          taken = [tab.value("Dish size"), "{model.dish()}"]
          sizes = List.filled_by(13, i => 18 + i).filter(cm => not taken.has("{cm}"))
          cm = sizes[rng.below(sizes.size)]
          tab.type("Dish size", "{cm}")
          model.change(cm)
        }
        4 | 5 | 6 => {
          tab.press("ctrl+z")
          model.undo()
        }
        7 => {
          tab.press("ctrl+y")
          model.redo()
        }
        else => wait(10ms)  // That's as long as one change takes.
      }
    }

    settle()
    model.forget_the_refused()
    expect tab.value("Dish size") == "{model.dish()}"
    expect tab.is_disabled("Undo") == model.done.is_empty()
    expect tab.is_disabled("Redo") == model.undone.is_empty()
  }

  tab.reload()
  expect tab.value("Dish size") == "{model.dish()}"
}
