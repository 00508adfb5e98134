import ./helpers { polygon, polyline }

fn tangle_of(strips: [Curve]) -> Tangle { Tangle(strips.map(curve => curve.resampled(7.0))) }

fn across(y: Int) -> Curve { polyline([(-300, y), (300, y)]) }
fn down(x: Int) -> Curve { polyline([(x, -300), (x, 300)]) }

test "square crossings need a strip's width between them" {
  ladder = tangle_of([across(1), down(1), down(101)])
  expect gaps(ladder, 60.0).map(gap => gap.length.round()) == [40.0]
  expect is_roomy(ladder, 99.0) and not is_roomy(ladder, 101.0)
}

test "strips overlap for longer where they cross at a slant" {
  slanted = tangle_of([across(1), polyline([(-200, -200), (200, 200)])])
  expect overlap_reach(slanted.crossings[0], 100.0).round() == 121.0
}

test "three strips through nearly one point are crowded" {
  expect not is_roomy(tangle_of([across(1), down(1), polyline([(-200, -190), (200, 210)])]), 30.0)
}

test "strips that lie along each other are crowded, though they never cross" {
  expect is_roomy(tangle_of([across(0), across(50)]), 45.0)
  expect not is_roomy(tangle_of([across(0), across(50)]), 55.0)
}

test "a sharp corner, a tiny ring and a crossing under the crust have no room either" {
  expect not is_roomy(tangle_of([polygon([(0, 0), (400, 0), (0, 400)])]), 50.0)
  expect not is_roomy(tangle_of([polygon([(0, 0), (20, 0), (0, 20)])]), 50.0)
  expect not is_roomy(tangle_of([down(940), polyline([(0, 1), (1000, 1)])]), 50.0)
}

test "strips that meet exactly at one's corner aren't taken to be apart" {
  tangle = Tangle([across(0), down(3)].map(curve => curve.resampled(10.0)))
  expect tangle.crossings.is_empty() and not is_roomy(tangle, 50.0)
}

test "the search for close beads finds what trying every pair does" (
  first: [(i8, i8); 6],
  second: [(i8, i8); 6],
  distance: u8,
) {
  strips = [first, second].map(corners => polyline(corners.map(((x, y)) => (Int(x), Int(y)))))
  var found = List<(Int, Int)>(), wanted = List<(Int, Int)>()
  for_close_beads(strips, F64(distance), (a, b) => {
    if a.strip < b.strip { found.push((a.index, b.index)) }
    if a.strip > b.strip { found.push((b.index, a.index)) }
  })

  for i, a in strips[0].points {
    for j, b in strips[1].points {
      if a.distance(b) < F64(distance) { wanted.push((i, j)) }
    }
  }

  expect found.sorted() == wanted
}

test "a strip that doubles back along itself is crowded" {
  expect not has_graze([polyline([(0, 0), (300, 0)]).resampled(7.0)], 50.0)
  hairpin = polyline([(0, 0), (300, 0), (300, 40), (0, 40)]).resampled(7.0)
  expect has_graze([hairpin], 50.0) and not has_graze([hairpin], 30.0)
}
