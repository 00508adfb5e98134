// Shares out the true-size plan among as few pages as will hold it. Lengths here are in millimeters
// from the pie's center, and y points down.
import ./design { DishCm }
import ./vector { Vector }

// This is what A4 and Letter both have between the margins that poster.css sets.
const page_width = 194
const page_height = 263

// Each page has a caption this deep, just outside the dish.
pub const caption_depth = 28

// A page runs on this far past a seam, so neighbors overlap by twice as much.
const overrun = 8

// A strip that meets the crust at a slant has a corner outside it.
const wanted_rim = 5

// Above this, the largest dish is narrow enough to go along a page that's turned sideways.
const top_seam = -90

// `facing` is the side that the caption is on, in degrees clockwise from the top.
pub table Part | label: Str        | facing: Int {
  whole        | "the whole pie"   | 0
  left         | "the left half"   | -90
  right        | "the right half"  | 90
  top          | "the top"         | 0
  lower_left   | "the lower left"  | -90
  lower_right  | "the lower right" | 90
}

pub data Page { part: Part, left: Int, top: Int, right: Int, bottom: Int }

pub fn Page.is_sideways(self) -> Bool { @right - @left > page_width }

// The width and the height that it takes up on upright paper.
pub fn Page.size(self) -> (Int, Int) {
  (across, down) = (@right - @left, @bottom - @top)
  if @is_sideways() { (down, across) } else { (across, down) }
}

// The pages are lined up by crosses on their seams. The captions begin `reach` from the center.
pub data Paging {
  pages: List<Page>,
  reach: Int,
  seams: List<(Vector, Vector)>,
  crosses: List<Vector>,
}

pub fn Paging.of(dish_cm: DishCm) -> Paging {
  claim every page in result.pages { page.size().0 <= page_width and page.size().1 <= page_height }

  radius = 5 * dish_cm
  if 2 * radius < page_width {
    on_one_page(min(radius + wanted_rim, page_width / 2))
  } else if 2 * radius < page_height {
    on_two_pages(radius, min(radius + wanted_rim, page_height / 2))
  } else {
    on_three_pages(radius, radius + wanted_rim)
  }
}

fn on_one_page(reach: Int) -> Paging {
  page = Page {
    part: :whole,
    left: -reach,
    top: -reach - caption_depth,
    right: reach,
    bottom: reach,
  }

  Paging { pages: [page], reach, seams: [], crosses: [] }
}

fn on_two_pages(radius: Int, reach: Int) -> Paging {
  (north, south) = (Vector { y: -on_the_crust(radius) }, Vector { y: on_the_crust(radius) })
  pages = side_by_side(:left, :right, -reach, reach)
  Paging { pages, reach, seams: [(north, south)], crosses: [north, south] }
}

fn on_three_pages(radius: Int, reach: Int) -> Paging {
  top = Page {
    part: :top,
    left: -page_height / 2,
    top: -reach - caption_depth,
    right: page_height / 2,
    bottom: top_seam + overrun,
  }

  (middle, south) = (Vector { y: F64(top_seam) }, Vector { y: on_the_crust(radius) })
  aside = Vector { x: (south.y * south.y - middle.y * middle.y).sqrt() }
  Paging {
    pages: [top] + side_by_side(:lower_left, :lower_right, top_seam - overrun, reach),
    reach,
    seams: [(middle - aside, middle + aside), (middle, south)],
    crosses: [middle - aside, middle, middle + aside, south],
  }
}

fn side_by_side(left: Part, right: Part, top: Int, reach: Int) -> List<Page> {
  [
    Page { part: left, left: -reach - caption_depth, top, right: overrun, bottom: reach },
    Page { part: right, left: -overrun, top, right: reach + caption_depth, bottom: reach },
  ]
}

// There are no crossings this far out, so a cross covers no number.
fn on_the_crust(radius: Int) -> F64 { F64(radius) - 4.0 }
