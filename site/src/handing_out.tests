// However a pie comes to be woven, nothing is handed out for the pie from before.
import json
import test_tabs { BrowserTab, css, wait }
import ./baker { link_for, open_saved, settle }
import ./design { Design }
import ./helpers { across, design_of, down }
import ./patterns { Pattern }

with test_tabs

type Cause = dish | two_changes | erasure | pattern | link | other_tab | reload

// Starts the weaving, and gives the design that the baker is then waiting for.
fn start_weaving(cause: Cause) -> (BrowserTab, Design) {
  cross = Design { lines: [across(0), down(0)] }
  other = Design { lines: [across(300)], dish_cm: 26 }
  needs_a_search = Design { lines: Pattern.lattice.lines(), width_mm: 16 }
  tab = open_saved(if cause == :reload { needs_a_search } else { cross })
  wanted = match cause {
    :dish => {
      tab.type("Dish size", "20")
      Design { ..cross, dish_cm: 20 }
    }
    :two_changes => {
      tab.type("Strip width", "7")
      tab.type("Dish size", "20")
      Design { ..cross, width_mm: 7, dish_cm: 20 }
    }
    :erasure => {
      tab.click("Erase")
      tab.press_in("Erase B", "enter")
      Design { lines: [across(0)] }
    }
    :pattern => {
      tab.click("Hearts")
      design_of(:hearts)
    }
    :link => {
      tab.visit(link_for(other))
      other
    }
    :other_tab => {
      tab.store(:local, "design", json.encode(other))
      other
    }
    :reload => needs_a_search
  }

  (tab, wanted)
}

test "the first link that can be copied is to the pie that the baker is waiting for" {
  set_time_limit(2m)
  (tab, wanted) = start_weaving(Cause.all[each(0..Cause.all.size)])
  for _ in 0..100 {
    if tab.is_disabled("Copy link") { wait(1ms) }
  }

  tab.click("Copy link")
  settle()
  expect (tab.copied() else "").ends_with(link_for(wanted))
}

// The figures that the browser's own printing would put on paper, if it would draw any strips.
fn printed(tab: BrowserTab) -> List<Text> {
  tab.set_printing(true)
  has_strips = tab.is_visible(css(".board, .template, .laying, .poster-page"))
  tab.set_printing(false)
  if has_strips {
    tab.texts(css(".figures dd, .summary, h3, .caption text, .plan text"))
  } else {
    []
  }
}

type Showing = pie | templates | plan_alone

fn show(tab: BrowserTab, showing: Showing) {
  if showing != :pie { tab.click("Templates") }
  if showing == :plan_alone { tab.click("Plan alone, at true size") }
}

test "nothing can be printed but the pie that the baker is waiting for" {
  set_time_limit(2m)
  (tab, wanted) = start_weaving(Cause.all[each(0..Cause.all.size)])
  showing = each(Showing.pie, :templates, :plan_alone)
  show(tab, showing)
  var first = List<Text>()
  for _ in 0..20 {
    first = printed(tab)
    if showing != :pie { expect tab.is_disabled("Print") == first.is_empty() }
    if not first.is_empty() { break }
    wait(5ms)
  }

  tab.close()
  fresh = open_saved(wanted)
  settle()
  show(fresh, showing)
  expect not first.is_empty() and first == printed(fresh)
}
