// Shapes and measurements that several files' tests share.
import random { Rng }
import ./crowding
import ./curve { Curve }
import ./design { Copies, Design, Line, rim }
import ./flat { in_mm }
import ./patterns { Pattern }
import ./pie { Pie }
import ./rows { longest_row_mm }
import ./shaping
import ./tangle { Tangle }
import ./pieces { Piece, cut_strips_of }
import ./vector { Vector }

pub fn points(pairs: [(Int, Int)]) -> List<Vector> {
  pairs.map(((x, y)) => Vector { x: F64(x), y: F64(y) })
}

pub fn polyline(pairs: [(Int, Int)]) -> Curve { Curve(points(pairs)) }
pub fn polygon(pairs: [(Int, Int)]) -> Curve { Curve(points(pairs), is_loop: true) }

pub fn line(pairs: [(Int, Int)], copies: Copies = 1) -> Line {
  Line.traced(points(pairs), copies) else panic("the line is too short")
}

// Part of a circle, clockwise from its top.
pub fn arc(x: Int, y: Int, radius: Int, degrees: Int, copies: Copies = 1) -> Line {
  path = List.filled_by(61, i => {
    Vector { x: F64(x), y: F64(y) }
      + Vector.toward(F64(degrees * i).to_radians() / 60.0) * F64(radius)
  })

  Line.traced(path, copies) else panic("the arc is too short")
}

// A corner of a generated line, which may be anywhere on the board, even off the pie.
pub type Corner = (i8, i8)

pub fn scribble(corners: [Corner], copies: Copies) -> Line? {
  Line.traced(corners.map(((x, y)) => Vector { x: F64(x), y: F64(y) } * 9.0), copies)
}

// A line that ends at the start of one of its copies, so that they're joined into a knot.
pub fn random_knot(edit rng: Rng) -> Line {
  copies = Copies(rng.between(3, 7))
  start = Vector { y: -F64(rng.between(200, 850)) }
  var path: List<Vector> = [start]
  for _ in 0..rng.between(1, 2) {
    path.push(Vector { x: F64(rng.between(-600, 600)), y: F64(rng.between(-600, 600)) })
  }

  path.push(shaping.turned(start, rng.between(1, copies - 1), copies))
  Line.traced(path, copies) else panic("the line is too short")
}

// Whether each strip meets the same crossings in the same order, and from the same side. If so,
// they're the same crossings, wherever they've been nudged to.
pub fn are_knotted_alike(a: Pie, b: Pie) -> Bool {
  a.weave.tangle.routes == b.weave.tangle.routes and sides(a) == sides(b)
}

fn sides(pie: Pie) -> List<Bool> {
  pie.crossings().map(crossing => crossing.first.heading.cross(crossing.second.heading) > 0.0)
}

pub fn across(y: Int) -> Line { line([(-200, y), (200, y)]) }
pub fn down(x: Int) -> Line { line([(x, -200), (x, 200)]) }
pub fn pie_of(lines: List<Line>) -> Pie { Pie.of(Design { lines }) else panic("no room") }

// This has 12 strips and 120 crossings, and takes a search to find room for.
pub fn dense_design() -> Design {
  Design { lines: Pattern.swirl.lines() + [line([(-300, 0), (300, 0)], copies: 12)] }
}

// There's no room for this at any width.
pub fn thicket() -> Design {
  Design { lines: List.filled(60, line([(-900, 0), (900, 0)], copies: 12)) }
}

// These make no strips, but count toward the limit of 60 lines.
pub fn lines_off_the_pie(count: Size) -> List<Line> {
  List.filled(count, line([(1100, 900), (1100, 1100)]))
}

pub fn design_of(pattern: Pattern) -> Design { Design { lines: pattern.lines() } }

// The corners of an SVG path that's made of straight lines.
pub fn points_in(path: Str) -> List<Vector> {
  numbers = path
    .replace("M", " ")
    .replace("L", " ")
    .replace("Z", "")
    .words()
    .list()
    .map(word => word.to_float() else panic("not a number"))
  List.filled_by(numbers.size / 2, i => Vector { x: numbers[2 * i], y: numbers[2 * i + 1] })
}

// Measures the finished strips directly, without any of the code that nudges or checks them.
pub fn expect_sound_strips(tangle: Tangle, width: F64) {
  strips = tangle.strips
  for curve in strips {
    expect curve.points.all(point => point.length() < rim + 0.001)
    expect curve.is_loop or curve.at(0.0).length() > rim - 0.001
    expect curve.is_loop or curve.at(curve.length()).length() > rim - 0.001
  }

  for crossing in tangle.crossings {
    expect strips[crossing.second.strip].at(crossing.second.along).distance(crossing.at) < 0.1
    for strip, curve in strips {
      for i, point in curve.points {
        if point.distance(crossing.at) >= 0.75 * width { continue }
        expect [crossing.first, crossing.second].any(
          place => place.strip == strip and curve.between(place.along, curve.distances[i]) < width
        )
      }
    }
  }
}

// Where on the pie a place is that's `mm` from the tip of a piece.
pub fn place_on(pie: Pie, strip: Size, piece: Piece, mm: F64) -> Vector {
  pie.weave.tangle.strips[strip].at(pieces.along_strip(pie, strip, piece, mm))
}

// Measures the pieces against the pie itself.
pub fn expect_sound_pieces(pie: Pie) {
  for cut_strip in cut_strips_of(pie) {
    var total = 0.0
    for piece in cut_strip.pieces {
      expect piece.length() <= pie.design.longest_piece_cm * 10_000
      total += in_mm(piece.length() - piece.start.spare - piece.end.spare)
      expect_sound_rows(piece)
      expect_sound_end(pie, cut_strip.strip, piece)
      for mark in piece.marks() {
        if mark.to > piece.spare_from() { continue }
        middle = place_on(pie, cut_strip.strip, piece, mark.middle_mm())
        expect middle.distance(pie.crossings()[mark.number - 1].at) < 0.1
      }
    }

    length = pie.weave.tangle.strips[cut_strip.strip].length() / pie.design.units_per_mm()
    expect total.is_near(length, 0.001)
  }
}

fn expect_sound_end(pie: Pie, strip: Size, piece: Piece) {
  end = place_on(pie, strip, piece, in_mm(piece.spare_from()))
  expect piece.end.spare == if piece.end.meets == :crust { 10_000 } else { 500 * pie.width_mm }
  match piece.end.meets {
    :crust => expect end.length() > rim - 0.1
    :hidden => {
      last = piece.marks().last() else panic("nothing hides the join")
      expect not last.is_over and end.distance(pie.crossings()[last.number - 1].at) < 0.1
    }
    :in_view => for strand in pie.weave.tangle.routes[strip].strands {
      curve = pie.weave.tangle.strips[strip]
      along =
        pieces.along_strip(pie, strip, piece, in_mm(piece.spare_from())).floor_mod(curve.length())
      reach = crowding.overlap_reach(pie.crossings()[strand.crossing], pie.width)
      expect curve.between(along, pie.weave.tangle.place(strand).along) > reach - 0.01
    }
  }
}

// Rows fit the paper, add up to the piece, and hold their marks and its spare whole.
fn expect_sound_rows(piece: Piece) {
  var reached = 0.0
  for row in piece.rows {
    expect row.from_mm == reached and 0.0 < row.to_mm - row.from_mm <= longest_row_mm + 0.001
    for mark in row.marks {
      expect reached - 0.001 <= mark.from_mm() < mark.to_mm() <= row.to_mm + 0.001
      reached = mark.to_mm()
    }

    reached = row.to_mm
  }

  expect reached == in_mm(piece.length())
  expect piece.rows[0].to_mm > in_mm(piece.start.spare)
  expect piece.rows[piece.rows.size - 1].from_mm < reached - in_mm(piece.end.spare)
}
