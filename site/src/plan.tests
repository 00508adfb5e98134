import test_tabs { BrowserTab, css }
import ./baker { cut_at_most, draw, open_bare_pie, open_ladder, settle }

with test_tabs

// The middles of some things on the laying plan, in whole centimeters from the 20 cm dish's center.
fn centimeters(tab: BrowserTab, selector: Str) -> List<(Int, Int)> {
  dish = tab.bounding_box(css(".on-screen .filling"))
  tab.bounding_boxes(css(".on-screen {selector}")).map(box => {
    x = (box.x + box.width / 2.0 - dish.x) / dish.width * 20.0 - 10.0
    y = (box.y + box.height / 2.0 - dish.y) / dish.height * 20.0 - 10.0
    (x.round().to_int_clamped(), y.round().to_int_clamped())
  })
}

test "the laying plan has each number at its crossing, and each name on its piece" {
  tab = open_ladder(dish_cm: 20)
  tab.click("Templates")
  expect tab.texts(css(".on-screen .crossing-number")) == ["1", "2"]
  expect centimeters(tab, ".crossing-number") == [(-3, 0), (3, 0)]
  expect tab.texts(css(".on-screen .arrow")) == ["A1", "B1", "C1"]
  expect tab.count(css(".hidden-join, .join-in-view")) == 0
  places = centimeters(tab, ".arrow text")
  expect places.map(place => (place.0.abs(), place.1.abs())) == [(7, 0), (3, 5), (3, 5)]
  expect places[1].0 < 0 < places[2].0
}

test "the laying plan shows each piece's direction, and tells hidden joins from those in view" {
  tab = open_bare_pie()
  tab.type("Dish size", "20")
  settle()
  draw(tab, [(200, 0), (-200, 0)])
  draw(tab, [(200, -200), (200, 200)])
  cut_at_most(tab, 15)
  expect tab.texts(css(".on-screen .arrow")) == ["A1", "A2", "B1", "B2"]
  expect centimeters(tab, ".arrow text") == [(6, 0), (-5, 0), (2, -5), (2, 5)]
  expect centimeters(tab, ".hidden-join") == [(2, 0)]
  expect centimeters(tab, ".join-in-view") == [(0, 0)]

  // An arrow's point sticks out past its name. A runs to the left, and B runs down.
  arrows = tab.bounding_boxes(css(".on-screen .arrow path"))
  names = tab.bounding_boxes(css(".on-screen .arrow text"))
  for i, arrow in arrows {
    right = arrow.x + arrow.width / 2.0 - names[i].x - names[i].width / 2.0
    down = arrow.y + arrow.height / 2.0 - names[i].y - names[i].height / 2.0
    expect (if i < 2 { -right } else { down }) > 1.0
  }
}
