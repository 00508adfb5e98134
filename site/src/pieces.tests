import ./design { Design, DishCm, PieceCm, WidthMm }
import ./helpers { Corner, across, arc, down, expect_sound_pieces, pie_of, scribble }
import ./patterns { Pattern }

// Each row's marks, with where each begins and ends to the nearest millimeter.
fn described(piece: Piece) -> List<Text> {
  piece.rows.map(
    row => row.marks
      .map(mark => {
        level = if mark.is_over { "over" } else { "under" }
        "{mark.number} {level} {mark.from_mm().to_fixed(0)}-{mark.to_mm().to_fixed(0)}"
      })
      .join(", ")
  )
}

fn pieces_of(pie: Pie) -> List<Piece> { cut_strips_of(pie).flat_map(cut_strip => cut_strip.pieces) }

test "a strip across a 20 cm dish is 22 cm with its spare, and is marked where the others cross" {
  // The others are 2 cm left of the center and 2 cm right of it.
  design = Design { lines: [across(0), down(-198), down(202)], dish_cm: 20 }
  piece = pieces_of(Pie.of(design) else panic("no room"))[0]
  expect in_mm(piece.length()).is_near(220.0, 0.1)
  expect described(piece) == ["1 over 85-95", "2 under 125-135"]
}

test "a flip swaps over and under on both templates" {
  var pie = pie_of([across(0), down(0)])
  expect pieces_of(pie).map(piece => piece.marks()[0].is_over) == [true, false]
  pie.flip(0)
  expect pieces_of(pie).map(piece => piece.marks()[0].is_over) == [false, true]
}

test "a loop is opened where it goes under, even if it was begun on a crossing" {
  // The ring is 10 cm across, so its two crossings are 157 mm apart.
  design = Design { lines: [arc(0, 0, 505, 360), down(0)], dish_cm: 20, longest_piece_cm: 60 }
  var pie = Pie.of(design) else panic("no room")
  if each(false, true) {
    for crossing in 0..2 { pie.flip(crossing) }
  }

  ring = cut_strips_of(pie)[0]
  marks = ring.pieces[0].marks()
  expect ring.is_loop and ring.pieces.size == 1 and marks.map(mark => mark.is_over) == [true, false]
  middles = marks.map(mark => mark.middle_mm())
  expect middles[0].is_near(162.0, 1.5) and middles[1].is_near(319.0, 1.5)
}

// The number of pieces, the number of joins in view, and the longest piece in millimeters.
fn cut_up(pattern: Pattern, cm: PieceCm) -> (Int, Int, Int) {
  var pie = pie_of(pattern.lines())
  pie.set_longest_piece(cm)
  expect_sound_pieces(pie)
  pieces = pieces_of(pie)
  longest = pieces.map(piece => piece.length()).max() else 0
  (pieces.size, pieces.count(piece => piece.end.meets == :in_view), (longest + 500) / 1000)
}

test cut_up {
  :rosette, 30 => (8, 0, 262)
  :rosette, 60 => (4, 0, 514)
  :rosette, 15 => (16, 0, 144)
  :hearts, 30  => (5, 0, 299)
  :hearts, 20  => (10, 0, 192)
  :hearts, 19  => (10, 5, 154)
  :hearts, 15  => (15, 5, 117)
  :lattice, 15 => (32, 0, 142)
}

test "a strip that fits is one piece, with a centimeter of spare at each end" {
  pie = pie_of(Pattern.lattice.lines())
  pieces = pieces_of(pie)
  expect pieces.size == 16
  for i, piece in pieces {
    length = pie.weave.tangle.strips[i].length() / pie.design.units_per_mm()
    expect in_mm(piece.length()).is_near(length + 20.0, 0.001) and piece.end.meets == :crust
  }
}

test "pieces make up their strips, and their rows fit the paper and hold their marks whole" (
  corners: [Corner; 5],
  width_mm: WidthMm,
  dish_cm: DishCm,
  longest_piece_cm: PieceCm,
  flips: List<u8>,
) {
  set_time_limit(120s)
  lines = [scribble(corners, 3) else return]
  var pie = Pie.of(Design { lines, width_mm, dish_cm, longest_piece_cm }) else panic("no room")
  for flip in flips {
    if flip < pie.crossings().size { pie.flip(flip) }
  }

  expect_sound_pieces(pie)
}
