// What's kept across a reload, and how two tabs keep in step.
import json
import test_tabs { BrowserTab, css, wait }
import ./baker {
  bridges_path, choose, counts, cut_at_most, longest_piece, open_page, open_saved_text, settle,
}
import ./design { Design, Line }
import ./helpers { thicket }

with test_tabs

test "the pie is the same after a reload, flips and sizes included" {
  tab = open_page()
  choose(tab, "Plait")
  tab.type("Strip width", "7")
  settle()
  tab.click("Flip")
  choose(tab, css(".crossing:nth-child(5)"))
  before = bridges_path(tab)

  tab.reload()
  tab.click("Flip")
  expect bridges_path(tab) == before and tab.value("Strip width") == "7"
  expect tab.texts(css(".flipped")) == ["5"]
}

test "the longest piece is undone and redone, and kept by a reload and by other changes" {
  tab = open_page()
  cut_at_most(tab, 15)
  choose(tab, "Undo")
  expect longest_piece(tab) == "30" and tab.is_disabled("Undo")
  choose(tab, "Redo")
  expect longest_piece(tab) == "15"
  tab.reload()
  expect longest_piece(tab) == "15"
  tab.click("Pie")
  choose(tab, "Star")
  tab.type("Dish size", "26")
  choose(tab, "Bare pie")
  expect counts(tab) == ["0", "0"] and longest_piece(tab) == "15"
}

test "a save from before there was a longest piece opens at 30 cm" {
  tab = open_saved_text(`{"lines":[{"points":[[-200,0],[200,0]],"copies":1}],"dish_cm":20}`)
  expect counts(tab) == ["1", "0"] and longest_piece(tab) == "30"
}

test "the longest piece isn't lost to a change that's being woven, in this tab or another" {
  (first, second) = (open_page(), open_page())
  first.click("Hearts")
  cut_at_most(if each(false, true) { first } else { second }, 15)
  wait(1s)
  for tab in [first, second] {
    expect longest_piece(tab) == "15"
    tab.click("Pie")
    expect counts(tab) == ["5", "10"]
  }
}

test "what's undone stays undone" {
  tab = open_page()
  choose(tab, "Hearts")
  choose(tab, "Lattice")
  choose(tab, "Undo")
  tab.reload()
  expect counts(tab) == ["5", "10"]
}

test "a second tab follows the first, and can't undo its work" {
  (first, second) = (open_page(), open_page())
  choose(second, "Hearts")
  choose(first, "Lattice")
  expect counts(second) == ["16", "60"] and second.is_disabled("Undo")
}

test "two tabs that change the pie at the same moment end up agreeing" {
  (first, second) = (open_page(), open_page())
  first.click("Hearts")
  second.click("Lattice")
  settle()
  expect counts(first) == counts(second) and counts(first) != ["4", "24"]
}

test "a flip in one tab isn't lost to a change that another tab is still weaving" {
  (first, second) = (open_page(), open_page())
  second.click("Flip")
  first.type("Strip width", "7")
  second.press_in(css(".crossing:nth-child(3)"), "enter")
  expect first.count(css(".busy")) == 1
  wait(1s)
  expect second.value("Strip width") == "7" and second.texts(css(".flipped")) == ["3"]
}

type Touch = width | dish | flip

fn touch(tab: BrowserTab, chosen: Touch) {
  match chosen {
    :width => tab.type("Strip width", "7")
    :dish => tab.type("Dish size", "26")
    :flip => tab.press_in(css(".crossing:nth-child(3)"), "enter")
  }
}

test "when two tabs change different things at about the same time, both changes are kept" {
  set_time_limit(2m)
  (a, b) = (each(Touch.width, :dish, :flip), each(Touch.width, :dish, :flip))
  if a == b { return }
  tabs = [open_page(), open_page()]
  for tab in tabs { tab.click("Flip") }
  touch(tabs[0], a)
  wait(each(0ms, 5ms, 20ms, 100ms))
  touch(tabs[1], b)
  wait(1s)
  for tab in tabs {
    expect tab.value("Strip width") == if [a, b].has(:width) { "7" } else { "10" }
    expect tab.value("Dish size") == if [a, b].has(:dish) { "26" } else { "23" }
    expect tab.count(css(".flipped")) == if [a, b].has(:flip) { 1 } else { 0 }
  }
}

test "the baker can go on working, and undo, when nothing can be saved" {
  tab = open_page()
  choose(tab, "Hearts")
  tab.set_storage_full(true)
  choose(tab, "Lattice")
  tab.type("Strip width", "7")
  settle()
  expect counts(tab)[0] == "16" and tab.is_visible("Your changes couldn't be saved on this device.")
  choose(tab, "Undo")
  expect counts(tab) == ["16", "60"] and tab.value("Strip width") == "10"
}

test "a saved design that's damaged gives the rosette, and one with no room a bare pie" {
  zigzag = Line {
    points: List.filled_by(4000, i => (if i % 2 == 0 { -900 } else { 900 }, i % 900)),
    copies: 12,
  }

  (text, expected) = each(
    (`{"lines":[{"points":[],"copies":0}]}`, "4 24"),
    (json.encode(Design { lines: [zigzag] }), "0 0"),
  )
  tab = open_saved_text(text)
  expect counts(tab).join(" ") == expected
}

test "the baker is warned if their saved design has no room, and it's kept until they replace it" {
  own = json.encode(thicket())
  tab = open_page()
  tab.store(:local, "design", own)
  if each(false, true) { tab.reload() }
  settle()
  expect tab.is_visible(
    "There's no room for your saved pie. If you change this one, it will replace it."
  )
  expect counts(tab) == ["0", "0"] and tab.stored(:local, "design") == own
  cut_at_most(tab, 15)
  expect tab.stored(:local, "design") == own.replace(`piece_cm":30`, `piece_cm":15`)
}

test "a saved pie that has to be cut narrower is woven while the page answers, and keeps its flips" {
  tab = open_page()
  choose(tab, "Lattice")
  tab.type("Strip width", "16")
  settle()
  tab.click("Flip")
  choose(tab, css(".crossing:nth-child(5)"))
  (drawn, stored) = (bridges_path(tab), tab.stored(:local, "design"))

  tab.reload()
  tab.click("Flip")
  expect tab.count(css(".busy")) == 1 and counts(tab) == ["0", "0"]
  settle()
  expect bridges_path(tab) == drawn and tab.texts(css(".flipped")) == ["5"]
  expect tab.stored(:local, "design") == stored and tab.is_disabled("Undo")
}
