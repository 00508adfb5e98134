import test_tabs { BoundingBox, BrowserTab, css }
import ./baker { choose, cut_at_most, open_page, settle }

with test_tabs

const pixels_a_mm = 96.0 / 25.4

fn print_the_plan(tab: BrowserTab) {
  tab.click("Templates")
  tab.click("Plan alone, at true size")
  tab.set_printing(true)
}

fn on_page(page: Int, selector: Str) -> Text { css(".poster-page:nth-of-type({page}) {selector}") }

fn middle(box: BoundingBox) -> (F64, F64) { (box.x + box.width / 2.0, box.y + box.height / 2.0) }

// Which of the things that match are whole on a page, and not cut off by its edge.
fn whole_on(tab: BrowserTab, page: Int, selector: Str) -> List<Int> {
  paper = tab.bounding_box(on_page(page, "> svg"))
  var found = List<Int>()
  for i, box in tab.bounding_boxes(on_page(page, selector)) {
    if box.x < paper.x or box.x + box.width > paper.x + paper.width { continue }
    if box.y >= paper.y and box.y + box.height <= paper.y + paper.height { found.push(i) }
  }

  found
}

fn count_whole(tab: BrowserTab, selector: Str) -> Int {
  pages = List.filled_by(tab.count(css(".poster-page")), i => i + 1)
  Set.of(pages.flat_map(page => whole_on(tab, page, selector))).size
}

test "the rosette's plan prints alone on two pages, which between them have all of it" {
  tab = open_page()
  print_the_plan(tab)
  expect tab.texts(css(".title")) == ["Page 1 of 2: the left half", "Page 2 of 2: the right half"]
  expect tab.count(css(".template, .laying")) == 0 and not tab.is_visible(css(".print-bar"))
  expect count_whole(tab, ".crossing-number") == 24
    and whole_on(tab, 1, ".crossing-number").size < 24
  expect count_whole(tab, ".arrow") == 8 and count_whole(tab, ".hidden-join") == 8
  expect tab.count(css(".join-in-view")) == 0
}

test "each page is at true size, has the ruler, and has its crosses at the same places on the pie" {
  (dish_cm, pages) = each((19, 1), (23, 2), (30, 3))
  tab = open_page()
  tab.type("Dish size", "{dish_cm}")
  settle()
  print_the_plan(tab)
  expect tab.count(css(".poster-page")) == pages
  for page in 1..=pages {
    dish = tab.bounding_box(on_page(page, ".filling"))
    expect (dish.width / pixels_a_mm).is_near(F64(10 * dish_cm), 0.1)
    width = (tab.attribute(on_page(page, ".filling + .outline"), "stroke-width") else "").to_float()
    expect ((width else 0.0) * dish.width / 2000.0 / pixels_a_mm).is_near(10.0, 0.01)

    ruler = tab.bounding_box(on_page(page, ".ruler"))
    expect (max(ruler.width, ruler.height) / pixels_a_mm).is_near(50.0, 0.4)
    expect whole_on(tab, page, ".caption > *").size == 4
    if pages == 1 { continue }

    // The last cross is 4 mm inside the rim.
    expect whole_on(tab, page, ".cross").size == pages
    (x, y) = middle(tab.bounding_box(on_page(page, ".cross:nth-last-child(2)")))
    expect (x - middle(dish).0).hypot(y - middle(dish).1)
      .is_near(F64(5 * dish_cm - 4) * pixels_a_mm, 0.5)
  }
}

test "the numbers are at least 1.5 mm high, even on the narrowest strips in the largest dish" {
  tab = open_page()
  tab.type("Dish size", "30")
  tab.type("Strip width", "4")
  choose(tab, "Lattice")
  cut_at_most(tab, 10)
  print_the_plan(tab)
  expect count_whole(tab, ".crossing-number") == 60
  scale = tab.bounding_box(on_page(2, ".filling")).width / 2000.0 / pixels_a_mm
  for selector in [".crossing-number:last-child", ".arrow:last-of-type text"] {
    size = (tab.attribute(on_page(2, selector), "font-size") else "").to_float() else 0.0
    expect 0.65 * size * scale >= 1.5
  }
}

test "the plan's pages fit a phone" {
  tab = open_page()
  tab.resize(360, 740)
  tab.click("Templates")
  tab.click("Plan alone, at true size")
  expect tab.count(css(".poster-page")) == 2 and not tab.overflows_horizontally(css("html"))
}

test "the plan alone has every strip, and the one that was chosen is still chosen afterward" {
  tab = open_page()
  tab.click("Templates")
  tab.type("Strips to print", "Only strip C")
  tab.click("Plan alone, at true size")
  expect tab.is_disabled("Strips to print") and tab.count(css(".poster-page")) == 2
  for page in 1..=2 {
    expect tab.texts(on_page(page, ".arrow")) == ["A1", "A2", "B1", "B2", "C1", "C2", "D1", "D2"]
  }

  expect tab.count(css(".tint")) == 0
  tab.click("Plan alone, at true size")
  expect tab.texts(css("h3")) == ["Cut 2: C1, C2 26.2 cm"]
}
