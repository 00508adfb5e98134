import ./design { largest_dish_cm, smallest_dish_cm }

// Whether a page has all that's within `margin` of a point, across and down.
fn holds(page: Page, point: Vector, margin: F64) -> Bool {
  F64(page.left) <= point.x - margin
    and point.x + margin <= F64(page.right)
    and F64(page.top) <= point.y - margin
    and point.y + margin <= F64(page.bottom)
}

fn page_count(dish_cm: DishCm) -> Int { Paging.of(dish_cm).pages.size }

test page_count {
  18 => 1
  19 => 1
  20 => 2
  23 => 2
  26 => 2
  27 => 3
  30 => 3
}

test "all of the dish is on a page, and any centimeter square of its filling is on one whole" {
  dish_cm = DishCm(each(smallest_dish_cm..=largest_dish_cm))
  pages = Paging.of(dish_cm).pages
  radius = 5 * dish_cm
  for degrees in 0..360 {
    for mm in 0..=radius {
      point = Vector.toward(F64(degrees).to_radians()) * F64(mm)
      expect pages.any(page => holds(page, point, if mm <= radius - 5 { 5.0 } else { 0.5 }))
    }
  }
}

test "every two pages overlap by a centimeter, and share two crosses that are well apart" {
  paging = Paging.of(DishCm(each(20..=largest_dish_cm)))
  for i, a in paging.pages {
    for b in paging.pages[..i] {
      expect min(a.right, b.right) - max(a.left, b.left) >= 10
      expect min(a.bottom, b.bottom) - max(a.top, b.top) >= 10
      shared = paging.crosses.filter(cross => holds(a, cross, 5.0) and holds(b, cross, 5.0))
      expect shared.size == 2 and shared[0].distance(shared[1]) > 90.0
    }
  }
}
