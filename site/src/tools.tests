import test_tabs { BrowserTab, css }
import ./baker {
  bridges_path, choose, counts, draw, open_bare_pie, open_ladder, open_page, open_saved, settle,
}
import ./design { point_near }
import ./helpers { across, arc, down, line, pie_of, points_in }
import ./vector { Vector }

with test_tabs

// For each crossing, whether the strip that's drawn on top is the one that goes across.
fn across_on_top(tab: BrowserTab) -> List<Bool> {
  points_in(bridges_path(tab))
    .chunks(11)
    .list()
    .map(bridge => (bridge[10].x - bridge[0].x).abs() > 80.0)
}

test "a click flips one crossing, and another flips it back" {
  tab = open_ladder()
  tab.click("Flip")
  expect across_on_top(tab) == [true, false]
  choose(tab, "Crossing 2: C over A")
  expect across_on_top(tab) == [true, true] and tab.is_visible("1 flipped by hand")
  expect tab.texts(css(".flipped")) == ["2"]
  choose(tab, "Crossing 2: A over C, flipped")
  expect across_on_top(tab) == [true, false] and tab.is_disabled("Unflip all")
}

test "crossings can be flipped from the keyboard, and all put back in one step" {
  tab = open_page()
  woven = bridges_path(tab)
  tab.click("Flip")
  tab.press_in(css(".crossing:nth-child(3)"), "enter")
  tab.press_in(css(".crossing:nth-child(7)"), "space")
  expect tab.texts(css(".flipped")) == ["3", "7"] and bridges_path(tab) != woven
  choose(tab, "Unflip all")
  expect bridges_path(tab) == woven and tab.is_visible("0 flipped by hand")
  choose(tab, "Undo")
  expect tab.texts(css(".flipped")) == ["3", "7"]
}

test "a flip stays with its crossing when another line is erased" {
  tab = open_ladder()
  tab.click("Flip")
  choose(tab, "Crossing 2: C over A")
  tab.click("Erase")
  tab.press_in("Erase B", "enter")
  settle()
  tab.click("Flip")
  expect counts(tab) == ["2", "1"] and tab.texts(css(".flipped")) == ["1"]
}

test "a click on a strip erases it with all its copies, and a click on the filling erases nothing" {
  tab = open_bare_pie(copies: 3)
  draw(tab, [(-150, 300), (150, 300)])
  tab.click("Erase")
  draw(tab, [(0, 0)])
  expect counts(tab) == ["3", "3"] and tab.count("Erase A, B, C") == 1
  draw(tab, [(0, 300)])
  expect counts(tab) == ["0", "0"]
}

test "a flip that has to wait for a change follows the crossing that was clicked" {
  tab = open_bare_pie(copies: 5)
  draw(tab, [(-360, 360), (360, -270)])
  tab.click("Flip")
  tab.type("Strip width", "4")
  tab.press_in("Crossing 2: B over A", "enter")
  expect tab.count(css(".busy")) == 1
  settle()
  expect tab.attribute(css(".flipped"), "aria-label") == "Crossing 2: A over B, flipped"
}

test "a flip that has to wait for an erasure goes with its line" {
  tab = open_ladder()
  tab.click("Erase")
  tab.press_in("Erase B", "enter")
  tab.click("Flip")
  tab.press_in("Crossing 1: A over B", "enter")
  settle()
  expect counts(tab) == ["2", "1"] and tab.is_visible("0 flipped by hand")
}

test "a click where two strips cross erases the one on top" {
  tab = open_ladder()
  tab.click("Erase")
  draw(tab, [(-300, 0)])
  expect counts(tab) == ["2", "0"]
}

fn click_at(tab: BrowserTab, at: Vector) {
  (x, y) = point_near(at)
  draw(tab, [(x, y)])
}

test "at every crossing, flipped or not, a click erases the line that shows there" {
  set_time_limit(2m)
  var pie = pie_of([line([(-150, 300), (150, 300)], copies: 3), arc(0, 0, 450, 360)])
  pie.flip(0)
  tab = open_saved(pie.design)
  tab.click("Erase")
  for i, crossing in pie.crossings() {
    is_ring_on_top = pie.weave.tangle.place(pie.weave.top(i)).strip == 3
    click_at(tab, crossing.at)
    expect counts(tab)[0] == if is_ring_on_top { "3" } else { "1" }
    choose(tab, "Undo")
  }
}

test "a click between two crowded crossings flips the nearer one" {
  set_time_limit(2m)
  pie = pie_of([across(0), across(20), down(0), down(20)])
  tab = open_saved(pie.design)
  tab.click("Flip")
  for i, crossing in pie.crossings() {
    for j, neighbor in pie.crossings() {
      if j == i or neighbor.at.distance(crossing.at) > 1.5 * pie.width { continue }
      click_at(tab, crossing.at.mixed(neighbor.at, 0.465))
      expect tab.texts(css(".flipped")) == ["{i + 1}"]
      choose(tab, "Undo")
    }
  }
}
