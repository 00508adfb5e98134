// Using the page while a link is opening.
import test_tabs { BrowserTab, css, open_tab }
import ./baker {
  choose, counts, drag_through, link_for, longest_piece, move_to, open_page, open_saved, settle,
}
import ./design { Design }
import ./helpers { across, dense_design, down, thicket }

with test_tabs

fn slide_if_possible(tab: BrowserTab, slider: Str, to: Int) {
  if tab.is_enabled(slider) { tab.type(slider, "{to}") }
}

fn click_if_possible(tab: BrowserTab, button: Str) {
  if tab.is_enabled(button) { tab.click(button) }
}

fn says_a_link_is_opening(tab: BrowserTab) -> Bool {
  tab.texts(css("[role=status]")).any(text => text.starts_with("A link is opening"))
}

// The strips, the crossings, the dish size and the longest piece.
fn figures(tab: BrowserTab) -> List<Text> {
  tab.click("Pie")
  counts(tab) + [tab.value("Dish size"), longest_piece(tab)]
}

test "no change is taken while a link is opening, and both screens say that it is" {
  set_time_limit(2m)
  choose(open_page(), "Star")
  tab = open_tab(link_for(dense_design()))
  said_on_the_pie = says_a_link_is_opening(tab)
  drag_through(tab, [(-200, 600), (200, 600)])
  tab.pointer_up()
  click_if_possible(tab, "Hearts")
  slide_if_possible(tab, "Dish size", 25)
  expect counts(tab) == ["4", "24"]
  tab.click("Templates")
  slide_if_possible(tab, "Longest piece", 20)
  said_on_the_templates = says_a_link_is_opening(tab)

  settle()
  expect figures(tab) == ["12", "120", "23", "30"]
  expect said_on_the_pie and said_on_the_templates and not says_a_link_is_opening(tab)
  tab.reload()
  expect figures(tab) == ["4", "24", "23", "30"]
}

type Control = pen | flip | unflip_all | erase | pattern | width | dish | longest_piece

fn try_to_use(tab: BrowserTab, control: Control) {
  match control {
    :pen => {
      drag_through(tab, [(-200, 600), (200, 600)])
      tab.pointer_up()
    }
    :flip => {
      tab.click("Flip")
      tab.press_in(css(".crossing"), "enter")
    }
    :unflip_all => for button in ["Flip", "Unflip all"] { click_if_possible(tab, button) }
    :erase => {
      tab.click("Erase")
      tab.press_in("Erase A", "enter")
    }
    :pattern => click_if_possible(tab, "Bare pie")
    :width => slide_if_possible(tab, "Strip width", 7)
    :dish => slide_if_possible(tab, "Dish size", 25)
    :longest_piece => {
      tab.click("Templates")
      slide_if_possible(tab, "Longest piece", 20)
    }
  }
}

// It has a flip, so every control has something to change.
fn open_own_cross() -> BrowserTab {
  open_saved(Design { lines: [across(0), down(0)], flips: [(0, 0)] })
}

// Whatever works on the baker's cross would work on this too.
fn friends_ladder() -> Design {
  Design { lines: [across(0), down(0), down(500)], flips: [(0, 0)] }
}

fn expect_the_ladder_as_it_was_sent(tab: BrowserTab) {
  expect figures(tab) == ["3", "2", "23", "30"]
  for button in ["Pie", "Flip"] { tab.click(button) }
  expect tab.value("Strip width") == "10" and tab.texts(css(".flipped")) == ["1"]
}

test "whatever is tried while a link is opening, its pie comes as sent and nothing is saved" {
  set_time_limit(2m)
  tab = open_own_cross()
  own = tab.stored(:local, "design")
  tab.visit(link_for(friends_ladder()))
  try_to_use(tab, Control.all[each(0..Control.all.size)])
  settle()
  expect tab.stored(:local, "design") == own
  expect_the_ladder_as_it_was_sent(tab)
}

test "a press that began before a link's pie appeared doesn't change that pie when it's let go" {
  set_time_limit(2m)
  tab = open_own_cross()
  own = tab.stored(:local, "design")
  (tool, path) = each(
    ("Draw", [(-200, 600), (200, 600)]),
    ("Flip", [(0, 0), (0, 0)]),
    ("Erase", [(-500, 0), (-500, 0)]),
  )
  tab.visit(link_for(friends_ladder()))
  tab.click(tool)
  drag_through(tab, path[..1])
  settle()
  move_to(tab, path[1])
  tab.pointer_up()
  settle()
  expect tab.stored(:local, "design") == own
  expect_the_ladder_as_it_was_sent(tab)
}

test "what's tried while a link is on its way to being refused isn't taken, but later changes are" {
  tab = open_own_cross()
  tab.visit(link_for(thicket()))
  try_to_use(tab, :erase)
  settle()
  expect tab.is_visible("There's no room for that design.") and not says_a_link_is_opening(tab)
  expect counts(tab) == ["2", "1"]
  try_to_use(tab, :erase)
  settle()
  expect counts(tab) == ["1", "0"]
}
