// Using the page while a link is opening.
import test_tabs { BrowserTab, css, open_tab }
import ./baker { choose, counts, drag_through, link_for, longest_piece, open_page, settle }
import ./helpers { dense_design }

with test_tabs

fn slide_if_possible(tab: BrowserTab, slider: Str, to: Int) {
  if tab.is_enabled(slider) { tab.type(slider, "{to}") }
}

fn click_if_possible(tab: BrowserTab, button: Str) {
  if tab.is_enabled(button) { tab.click(button) }
}

fn says_a_link_is_opening(tab: BrowserTab) -> Bool {
  tab.texts(css("[role=status]")).any(text => text.starts_with("A link is opening"))
}

// The strips, the crossings, the dish size and the longest piece.
fn figures(tab: BrowserTab) -> List<Text> {
  tab.click("Pie")
  counts(tab) + [tab.value("Dish size"), longest_piece(tab)]
}

test "no change is taken while a link is opening, and both screens say that it is" {
  set_time_limit(2m)
  choose(open_page(), "Star")
  tab = open_tab(link_for(dense_design()))
  said_on_the_pie = says_a_link_is_opening(tab)
  drag_through(tab, [(-200, 600), (200, 600)])
  tab.pointer_up()
  click_if_possible(tab, "Hearts")
  slide_if_possible(tab, "Dish size", 25)
  expect counts(tab) == ["4", "24"]
  tab.click("Templates")
  slide_if_possible(tab, "Longest piece", 20)
  said_on_the_templates = says_a_link_is_opening(tab)

  settle()
  expect figures(tab) == ["12", "120", "23", "30"]
  expect said_on_the_pie and said_on_the_templates and not says_a_link_is_opening(tab)
  tab.reload()
  expect figures(tab) == ["4", "24", "23", "30"]
}
