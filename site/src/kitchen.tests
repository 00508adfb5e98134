// Jobs take their turns, and only those that need it weave the pie again.
import test_tabs { css, wait }
import ./baker { bridges_path, choose, counts, cut_at_most, open_page, open_saved, settle }
import ./design { Design }
import ./patterns { Pattern }

with test_tabs

test "clicks that come while the pie is weaving happen in order" {
  tab = open_page()
  choose(tab, "Hearts")
  tab.click("Lattice")
  tab.click("Swirl")
  tab.click("Undo")
  expect tab.count(css(".busy")) == 1
  settle()
  expect counts(tab) == ["16", "60"] and tab.count(css(".busy")) == 0
}

test "a change that's made while the saved pie is being woven is made to that pie" {
  tab = open_saved(Design { lines: Pattern.lattice.lines(), width_mm: 16 })
  expect counts(tab) == ["0", "0"]
  tab.type("Dish size", "24")
  wait(1s)
  expect counts(tab)[0] == "16"
    and tab.value("Strip width") == "16"
    and tab.value("Dish size") == "24"
}

test "the longest piece changes at once, and leaves the pie and its flip as they were" {
  tab = open_page()
  tab.click("Flip")
  choose(tab, css(".crossing:nth-child(5)"))
  before = bridges_path(tab)
  cut_at_most(tab, 15)
  expect (tab.stored(:local, "design") else "").contains(`"longest_piece_cm":15`)
  tab.click("Pie")
  expect tab.count(css(".busy")) == 0 and tab.count(css(".toast")) == 0
  expect bridges_path(tab) == before and tab.texts(css(".flipped")) == ["5"]
}
