// The notices and the rings that tell of flips which a change has dropped or turned over.
import test_tabs { BrowserTab, css, wait }
import ./baker { choose, counts, draw, follow_link, open_ladder, open_page, settle }
import ./design { Design }
import ./helpers { across, down, line, lines_off_the_pie }

with test_tabs

const one_turned_over = "1 flip was turned over. Undo brings it back."
const one_dropped = "1 flip was dropped. Undo brings it back."

// The flips put B over A, and A over C.
fn open_flipped_ladder() -> BrowserTab {
  tab = open_ladder(rung_x: 470)
  tab.click("Flip")
  choose(tab, "Crossing 1: A over B")
  choose(tab, "Crossing 2: C over A")
  tab
}

fn draw_down(tab: BrowserTab, x: Int) {
  tab.click("Draw")
  draw(tab, [(x, -200), (x, 200)])
}

fn erase(tab: BrowserTab, strip: Str) {
  tab.click("Erase")
  tab.press_in("Erase {strip}", "enter")
}

fn has_flips(tab: BrowserTab, flips: [Str]) -> Bool {
  tab.click("Flip")
  tab.count(css(".flipped")) == flips.size
    and flips.all(flip => tab.count("Crossing {flip}, flipped") == 1)
}

fn notice_count(tab: BrowserTab) -> Int {
  tab.texts(css(".toast")).count(text => text.contains("flip"))
}

fn ring_count(tab: BrowserTab) -> Int { tab.count(css(".turned-over .ring")) }

test "a line that turns a flip over is announced until it's undone, and not when it's redone" {
  tab = open_flipped_ladder()
  draw_down(tab, 0)
  expect has_flips(tab, ["1: B over A", "3: C over A"])
  expect tab.texts(css("[aria-live], [role=alert], [role=status]"))
    .any(text => text.contains(one_turned_over))
  wait(1m)
  expect tab.is_visible(one_turned_over) and notice_count(tab) == 1
  choose(tab, "Undo")
  expect has_flips(tab, ["1: B over A", "2: A over C"]) and notice_count(tab) == 0
  choose(tab, "Redo")
  expect counts(tab) == ["4", "3"] and notice_count(tab) == 0
}

test "a line that leaves every flip as it was has no notice" {
  tab = open_flipped_ladder()
  draw_down(tab, -720)
  expect has_flips(tab, ["2: B over A", "3: A over C"]) and notice_count(tab) == 0
}

test "a flip that goes with an erased strip is told of as dropped" {
  tab = open_flipped_ladder()
  erase(tab, "C")
  settle()
  expect tab.is_visible(one_dropped) and notice_count(tab) == 1 and has_flips(tab, ["1: B over A"])
  expect ring_count(tab) == 0
  choose(tab, "OK")
  expect notice_count(tab) == 0 and counts(tab) == ["2", "1"]
}

test "a harmless change of width has no notice, and nor has a pattern" {
  tab = open_flipped_ladder()
  tab.type("Strip width", "12")
  settle()
  expect has_flips(tab, ["1: B over A", "2: A over C"]) and notice_count(tab) == 0
  choose(tab, "Rosette")
  expect counts(tab) == ["4", "24"] and notice_count(tab) == 0
}

test "flips that the baker takes away have no notice" {
  tab = open_flipped_ladder()
  for button in ["Crossing 1: B over A, flipped", "Unflip all", "Bare pie"] {
    choose(tab, button)
    expect tab.count(css(".flipped")) < 2 and notice_count(tab) == 0
    choose(tab, "Undo")
  }

  follow_link(tab, Design {})
  expect counts(tab) == ["0", "0"] and notice_count(tab) == 0
}

test "each notice can still be read when more changes follow at once" {
  tab = open_flipped_ladder()
  draw_down(tab, 0)
  erase(tab, "B")
  tab.type("Strip width", "12")
  wait(8s)
  expect tab.is_visible(one_turned_over) and tab.is_visible(one_dropped) and notice_count(tab) == 2
  wait(4s)
  expect notice_count(tab) == 0
}

test "just the crossing that was turned over is ringed, and a click there flips it back" {
  tab = open_flipped_ladder()
  draw_down(tab, 0)
  expect ring_count(tab) == 1 and tab.name_of(css(".turned-over")) == "Turned over: crossing 3"
  for (axis, wanted) in [("cx", 470.0), ("cy", 0.0)] {
    found = (tab.attribute(css(".ring"), axis) else "").to_float() else panic("no ring")
    expect (found - wanted).abs() < 10.0
  }

  tab.click("Flip")
  draw(tab, [(470, 0)])
  expect ring_count(tab) == 0 and tab.count("Crossing 3: A over C") == 1
}

test "the rings and the notice aren't printed" {
  tab = open_flipped_ladder()
  draw_down(tab, 0)
  expect tab.is_visible(css(".turned-over")) and tab.is_visible(one_turned_over)
  tab.set_printing(true)
  expect not tab.is_visible(css(".turned-over")) and not tab.is_visible(one_turned_over)
}

type Next = undo | undo_and_redo | width | unflip_all | pattern | link | reload | other_tab

test "the rings go with whatever replaces the pie" {
  set_time_limit(2m)
  tab = open_flipped_ladder()
  draw_down(tab, 0)
  expect ring_count(tab) == 1
  match Next.all[each(0..Next.all.size)] {
    :undo => tab.click("Undo")
    :undo_and_redo => for button in ["Undo", "Redo"] { choose(tab, button) }
    :width => tab.type("Strip width", "12")
    :unflip_all => for button in ["Flip", "Unflip all"] { choose(tab, button) }
    :pattern => tab.click("Rosette")
    :link => follow_link(tab, Design { lines: [across(0), down(-300), down(0), down(300)] })
    :reload => tab.reload()
    :other_tab => choose(open_page(), "Hearts")
  }

  settle()
  expect ring_count(tab) == 0
}

test "a refused change has no notice of its own, and leaves the rings" {
  tab = open_page()
  follow_link(tab, Design { lines: lines_off_the_pie(56) + [across(0), down(-470), down(470)] })
  tab.type("Copies of the next line", "1")
  for button in ["Flip", "Crossing 1: A over B", "Crossing 2: C over A"] { choose(tab, button) }
  draw_down(tab, 0)
  choose(tab, "OK")
  draw_down(tab, 200)
  expect tab.has_text(css(".toasts"), "There's no room to weave that line in.")
  expect notice_count(tab) == 0 and ring_count(tab) == 1
}
