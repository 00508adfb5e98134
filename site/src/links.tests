// Copying a link, what its pie does to the baker's own, and using the page while it's opening.
// test/links.mjs has the links that are followed in a tab that's already open.
import test_tabs { BrowserTab, css, open_tab, wait }
import ./baker {
  Cause, bridges_path, choose, copy_a_link, counts, cut_at_most, drag_through, follow_link,
  link_for, longest_piece, move_to, open_page, open_saved, open_saved_text, settle, start_weaving,
}
import ./helpers { across, dense_design, design_of, down, thicket }
import ./patterns { Pattern }

with test_tabs

test "a link opens the same pie for a friend, who can go back to their own" {
  tab = open_page()
  choose(tab, "Star")
  tab.click("Flip")
  choose(tab, css(".crossing:nth-child(2)"))
  link = copy_a_link(tab)

  friend = open_tab("/", browser: "friend")
  choose(friend, "Hearts")
  friend.visit(link)
  settle()
  expect bridges_path(friend) == bridges_path(tab)
  choose(friend, "Undo")
  friend.reload()
  settle()
  expect counts(friend) == ["5", "10"]
}

test "a damaged link says so, and leaves the pie alone" {
  tab = open_tab("/#eyJsaW5lcyI6W3")
  settle()
  expect tab.is_visible("That link is damaged, so here is your own pie.")
  expect counts(tab) == ["4", "24"] and tab.address() == "/"
}

test "a link has the longest piece" {
  tab = open_page()
  cut_at_most(tab, 15)
  friend = open_tab(copy_a_link(tab), browser: "friend")
  settle()
  expect longest_piece(friend) == "15"
}

test "an older link opens at 30 cm, and one that asks for 9 or 61 is damaged" {
  (setting, opens_at) = each(
    ("", some("30")),
    (`,"longest_piece_cm":9`, none),
    (`,"longest_piece_cm":10`, some("10")),
    (`,"longest_piece_cm":60`, some("60")),
    (`,"longest_piece_cm":61`, none),
  )
  tab = open_page()
  cut_at_most(tab, 15)
  design = `{"lines":[],"flips":[],"inversions":[],"width_mm":10,"dish_cm":23` + setting + "}"
  tab.visit("/#{codec.base64_url(design)}")
  settle()
  expect tab.is_visible("That link is damaged, so here is your own pie.") == (opens_at is none)
  expect longest_piece(tab) == (opens_at else "15")
}

test "looking at a friend's pie in another tab, and closing it, leaves the baker's own" {
  own = open_page()
  choose(own, "Hearts")
  friends = open_tab(link_for(design_of(:lattice)))
  settle()
  expect counts(friends) == ["16", "60"]
  friends.close()
  settle()
  expect counts(own) == ["5", "10"] and own.is_enabled("Undo")
}

test "a pie from a link is kept once it's changed, as the page warns, and Undo goes back" {
  tab = open_page()
  choose(tab, "Hearts")
  follow_link(tab, design_of(:lattice))
  expect tab.is_visible("This pie is from a link. If you change it, it will replace your own.")
  tab.type("Strip width", "7")
  settle()
  expect counts(open_page()) == ["16", "60"]
  choose(tab, "Undo")
  expect counts(tab) == ["16", "60"] and counts(open_page()) == ["5", "10"]
}

fn copied_design(tab: BrowserTab) -> Design? { design_in(try copy_a_link(tab).strip_prefix("/#")) }

fn pieces(tab: BrowserTab) -> Text {
  tab.click("Templates")
  (count, _) = tab.texts(css(".totals")).join("").cut(' ')
  count
}

// The baker's own pie is Star.
fn open_friends_hearts_at_20_cm() -> BrowserTab {
  tab = open_page()
  choose(tab, "Star")
  follow_link(tab, design_of(:hearts))
  expect pieces(tab) == "5"
  cut_at_most(tab, 20)
  expect pieces(tab) == "10"
  tab
}

test "on a pie from a link, the longest piece is copied, undone and redone, but isn't saved" {
  tab = open_friends_hearts_at_20_cm()
  expect copied_design(tab) == Design { lines: Pattern.hearts.lines(), longest_piece_cm: 20 }
  choose(tab, "Undo")
  expect pieces(tab) == "5"
  choose(tab, "Redo")
  expect pieces(tab) == "10"
  tab.reload()
  expect counts(tab) == ["4", "24"] and longest_piece(tab) == "30"
  expect copied_design(tab) == design_of(:star)
}

test "any other change to a pie from a link saves it, along with its longest piece" {
  tab = open_friends_hearts_at_20_cm()
  for button in ["Pie", "Flip", css(".crossing:nth-child(3)")] { choose(tab, button) }
  tab.reload()
  tab.click("Flip")
  expect counts(tab) == ["5", "10"] and tab.texts(css(".flipped")) == ["3"]
  expect longest_piece(tab) == "20"
}

test "a link's longest piece writes nothing to storage, even if the link is then cut like the baker's" {
  tab = open_tab(link_for(Design { lines: Pattern.rosette.lines(), longest_piece_cm: 20 }))
  settle()
  for cm in [30, 25] { cut_at_most(tab, cm) }
  for button in ["Undo", "Redo"] { choose(tab, button) }
  expect longest_piece(tab) == "25" and tab.stored(:local, "design") is none
}

test "after a reload, a link can't be copied until the saved pie has been woven" {
  set_time_limit(2m)
  tab = open_saved(dense_design())
  expect counts(tab) == ["0", "0"] and tab.is_disabled("Copy link")
  settle()
  friend = open_tab(copy_a_link(tab), browser: "friend")
  settle()
  expect counts(friend) == ["12", "120"]
}

test "a link to the very pie that's showing changes nothing, so its longest piece is still saved" {
  own = open_page()
  choose(own, "Star")
  tab = open_tab(link_for(design_of(:star)))
  settle()
  expect tab.count(css(".toast")) == 0 and tab.is_disabled("Undo")
  cut_at_most(tab, 20)
  tab.reload()
  expect copied_design(tab) == Design { lines: Pattern.star.lines(), longest_piece_cm: 20 }
}

test "the first link that can be copied is to the pie that the baker is waiting for" {
  set_time_limit(2m)
  (tab, wanted) = start_weaving(Cause.all[each(0..Cause.all.size)])
  for _ in 0..100 {
    if tab.is_disabled("Copy link") { wait(1ms) }
  }

  tab.click("Copy link")
  settle()
  expect (tab.copied() else "").ends_with(link_for(wanted))
}

type Look = link | link_in_a_new_tab | undo | redo | reload

test "no way of looking at links changes what's saved" (looks: [Look; 4]) {
  set_time_limit(2m)
  own = json.encode(Design { lines: [across(0)] })
  var tab = open_saved_text(own)
  for i, look in looks {
    link = link_for(Design { lines: [down(100 * i)] })
    match look {
      :link => tab.visit(link)
      :link_in_a_new_tab => tab = open_tab(link)
      :undo => tab.press("ctrl+z")
      :redo => tab.press("ctrl+shift+z")
      :reload => tab.reload()
    }

    settle()
    expect tab.stored(:local, "design") == own
  }
}

fn slide_if_possible(tab: BrowserTab, slider: Str, to: Int) {
  if tab.is_enabled(slider) { tab.type(slider, "{to}") }
}

fn click_if_possible(tab: BrowserTab, button: Str) {
  if tab.is_enabled(button) { tab.click(button) }
}

fn says_a_link_is_opening(tab: BrowserTab) -> Bool {
  tab.texts(css("[role=status]")).any(text => text.starts_with("A link is opening"))
}

// The strips, the crossings, the dish size and the longest piece.
fn figures(tab: BrowserTab) -> List<Text> {
  tab.click("Pie")
  counts(tab) + [tab.value("Dish size"), longest_piece(tab)]
}

test "no change is taken while a link is opening, and both screens say that it is" {
  set_time_limit(2m)
  choose(open_page(), "Star")
  tab = open_tab(link_for(dense_design()))
  said_on_the_pie = says_a_link_is_opening(tab)
  drag_through(tab, [(-200, 600), (200, 600)])
  tab.pointer_up()
  click_if_possible(tab, "Hearts")
  slide_if_possible(tab, "Dish size", 25)
  expect counts(tab) == ["4", "24"]
  tab.click("Templates")
  slide_if_possible(tab, "Longest piece", 20)
  said_on_the_templates = says_a_link_is_opening(tab)

  settle()
  expect figures(tab) == ["12", "120", "23", "30"]
  expect said_on_the_pie and said_on_the_templates and not says_a_link_is_opening(tab)
  tab.reload()
  expect figures(tab) == ["4", "24", "23", "30"]
}

type Control = pen | flip | unflip_all | erase | pattern | width | dish | longest_piece

fn try_to_use(tab: BrowserTab, control: Control) {
  match control {
    :pen => {
      drag_through(tab, [(-200, 600), (200, 600)])
      tab.pointer_up()
    }
    :flip => {
      tab.click("Flip")
      tab.press_in(css(".crossing"), "enter")
    }
    :unflip_all => for button in ["Flip", "Unflip all"] { click_if_possible(tab, button) }
    :erase => {
      tab.click("Erase")
      tab.press_in("Erase A", "enter")
    }
    :pattern => click_if_possible(tab, "Bare pie")
    :width => slide_if_possible(tab, "Strip width", 7)
    :dish => slide_if_possible(tab, "Dish size", 25)
    :longest_piece => {
      tab.click("Templates")
      slide_if_possible(tab, "Longest piece", 20)
    }
  }
}

// It has a flip, so every control has something to change.
fn open_own_cross() -> BrowserTab {
  open_saved(Design { lines: [across(0), down(0)], flips: [(0, 0)] })
}

// Whatever works on the baker's cross would work on this too.
fn friends_ladder() -> Design {
  Design { lines: [across(0), down(0), down(500)], flips: [(0, 0)] }
}

fn expect_the_ladder_as_it_was_sent(tab: BrowserTab) {
  expect figures(tab) == ["3", "2", "23", "30"]
  for button in ["Pie", "Flip"] { tab.click(button) }
  expect tab.value("Strip width") == "10" and tab.texts(css(".flipped")) == ["1"]
}

test "whatever is tried while a link is opening, its pie comes as sent and nothing is saved" {
  set_time_limit(2m)
  tab = open_own_cross()
  own = tab.stored(:local, "design")
  tab.visit(link_for(friends_ladder()))
  try_to_use(tab, Control.all[each(0..Control.all.size)])
  settle()
  expect tab.stored(:local, "design") == own
  expect_the_ladder_as_it_was_sent(tab)
}

test "a press that began before a link's pie appeared doesn't change that pie when it's let go" {
  set_time_limit(2m)
  tab = open_own_cross()
  own = tab.stored(:local, "design")
  (tool, path) = each(
    ("Draw", [(-200, 600), (200, 600)]),
    ("Flip", [(0, 0), (0, 0)]),
    ("Erase", [(-500, 0), (-500, 0)]),
  )
  tab.visit(link_for(friends_ladder()))
  tab.click(tool)
  drag_through(tab, path[..1])
  settle()
  move_to(tab, path[1])
  tab.pointer_up()
  settle()
  expect tab.stored(:local, "design") == own
  expect_the_ladder_as_it_was_sent(tab)
}

test "what's tried while a link is on its way to being refused isn't taken, but later changes are" {
  tab = open_own_cross()
  tab.visit(link_for(thicket()))
  try_to_use(tab, :erase)
  settle()
  expect tab.is_visible("There's no room for that design.") and not says_a_link_is_opening(tab)
  expect counts(tab) == ["2", "1"]
  try_to_use(tab, :erase)
  settle()
  expect counts(tab) == ["1", "0"]
}

// A new control that changes the pie will be found here, unless it's built from controls.stet.
test "while a link is opening, only the controls that change nothing can be used" {
  tab = open_own_cross()
  tab.visit(link_for(friends_ladder()))
  (button, buttons, fields) = each(
    ("Draw", "Pie Templates Draw Flip Erase Bake the pie", 1),
    ("Flip", "Pie Templates Draw Flip Erase Bake the pie", 0),
    ("Erase", "Pie Templates Draw Flip Erase Bake the pie", 0),
    ("Templates", "Pie Templates", 1),
  )
  tab.click(button)
  usable = ":not(:disabled, [aria-disabled=true])"
  expect tab.texts(css(":is(button, [role=button]){usable}")).join(" ") == buttons

  // These are the copies of the next line, and the choice of the plan alone.
  expect tab.count(css(":is(input, select){usable}")) == fields and says_a_link_is_opening(tab)
}
