import math { tau }
import random
import ./curve { Curve }
import ./helpers { polygon, polyline }
import ./vector { Vector }

// Each strip's crossings, as "o" for over and "u" for under.
fn levels(weave: Weave) -> List<Text> {
  weave.tangle.routes.map(
    route => route.strands.map(strand => if weave.is_over(strand) { "o" } else { "u" }).join("")
  )
}

fn woven(strips: List<Curve>) -> Weave { Weave.settle(Tangle(strips)) else panic("no weave") }

// Two strips go across, in opposite directions, and three go down.
fn basket() -> Weave {
  across = [polyline([(0, 10), (40, 10)]), polyline([(40, 20), (0, 20)])]
  woven(across.list() + [10, 20, 30].map(x => polyline([(x, 0), (x, 30)])))
}

expect levels(basket()) == ["ouo", "uou", "uo", "ou", "uo"]

test "a five-pointed star alternates all the way round" {
  star = polygon([(0, -100), (59, 81), (-95, -31), (95, -31), (-59, 81)])
  expect levels(woven([star])) == ["ououououou"]
}

test "a flip changes one crossing on both of its strips, and a second flip undoes it" {
  var weave = basket()
  weave.flip(1)
  expect levels(weave) == ["ooo", "uou", "uo", "uu", "uo"]
  weave.flip(1)
  expect weave == basket()
}

test "inverting turns over one group, with its flips, and leaves the others" {
  aside = [polyline([(50, 10), (70, 10)]), polyline([(60, 0), (60, 20)])]
  var weave = woven(basket().tangle.strips + aside.list())
  weave.flip(1)
  weave.invert(4)
  expect levels(weave) == ["uuu", "ouo", "ou", "oo", "ou", "o", "u"]
}

// This is why loose ends are extended to the crust.
test "a strip that stops inside a loop can't alternate" {
  ring = polygon([(0, 0), (40, 0), (40, 40), (0, 40)])
  expect Weave.settle(Tangle([ring, polyline([(-10, 20), (20, 20)])])) is none
}

// This is the part that isn't proved. The strips aren't nudged, so they're more tangled than a
// pie's.
test "loops and strips from rim to rim can always alternate" (seed: u32) {
  var rng = random.new(seed), strips = List<Curve>()
  for _ in 0..rng.between(1, 8) {
    is_loop = rng.chance(0.5)
    count = rng.between(3, 6)
    var corners = List<Vector>()
    for i in 0..count {
      is_end = not is_loop and (i == 0 or i == count - 1)
      corners.push(
        Vector.toward(tau * rng.float()) * if is_end { 1000.0 } else { 990.0 * rng.float() }
      )
    }

    strips.push(Curve(corners, is_loop: is_loop))
  }

  expect Weave.settle(Tangle(strips)) is not none
}
