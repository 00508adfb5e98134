import ./design { PieceCm }
import ./flat { End, in_mm }
import ./helpers { pie_of }
import ./marks { Mark }
import ./patterns { Pattern }
import ./pieces { Tip, cut_strips_of }
import ./rows { Row }

// A piece's measurements in micrometers. Each mark is whether it's over, and its two edges.
data Shape {
  start: End = :crust,
  end: End = :hidden,
  length: Int = 100_000,
  marks: List<(Bool, Int, Int)> = [(true, 31_502, 41_502), (false, 63_501, 73_501)],
}

fn Shape.piece(self) -> Piece {
  marks = @marks.map(((is_over, from, to)) => Mark { number: 1, is_over, from, to })
  Piece {
    start: Tip { at: 0, meets: @start, spare: 0 },
    end: Tip { at: @length, meets: @end, spare: 0 },
    clear_from: 0,
    rows: [Row { from_mm: 0.0, to_mm: in_mm(@length), marks }],
  }
}

fn listed(cut_strips: [CutStrip]) -> List<Text> {
  templates_of(cut_strips).map(template => template.names().join(" "))
}

// The shapes are the pieces of strip A.
fn gathered(shapes: [Shape]) -> List<Text> {
  listed([CutStrip { strip: 0, is_loop: false, skipped: 0, pieces: shapes.map(s => s.piece()) }])
}

fn shares(shape: Shape) -> Bool { gathered([Shape {}, shape]) == ["A1 A2"] }

test shares {
  Shape {}                                  => true
  Shape { length: 100_500 }                 => true
  Shape { length: 99_500 }                  => true
  Shape { length: 100_501 }                 => false
  Shape { length: 99_499 }                  => false
  Shape { start: :in_view }                 => false
  Shape { end: :in_view }                   => false
  Shape { marks: [(true, 32_002, 41_002), (false, 63_001, 74_001)] } => true
  Shape { marks: [(true, 32_003, 41_502), (false, 63_501, 73_501)] } => false
  Shape { marks: [(true, 31_502, 41_502), (false, 63_501, 73_000)] } => false
  Shape { marks: [(true, 31_502, 41_502), (true, 63_501, 73_501)] } => false
  Shape { marks: [(true, 31_502, 41_502)] } => false
}

test "a piece isn't turned end for end to make it match" {
  marks: List<(Bool, Int, Int)> = [(false, 26_499, 36_499), (true, 58_498, 68_498)]
  expect gathered([Shape { end: :crust }, Shape { end: :crust, marks }]) == ["A1", "A2"]
  expect gathered([Shape { marks: [] }, Shape { start: :hidden, end: :crust, marks: [] }])
    == ["A1", "A2"]
}

test "a piece is compared with each template's own piece, and takes the first that it matches" {
  // A3 matches A2 but not A1. A4 matches both templates, and is nearer to the second.
  shapes = [100_000, 100_400, 100_800, 100_500, 101_200].map(length => Shape { length })
  expect gathered(shapes) == ["A1 A2 A4", "A3 A5"]
}

fn gathered_in(pattern: Pattern, cm: PieceCm) -> Text {
  var pie = pie_of(pattern.lines())
  pie.set_longest_piece(cm)
  listed(cut_strips_of(pie)).join(", ")
}

test gathered_in {
  :rosette, 30 => "A1 A2 B1 B2 C1 C2 D1 D2"
  :rosette, 15 => "A1 A3 B1 B3 C1 C3 D1 D3, A2 A4 B2 B4 C2 C4 D2 D4"
  :lattice, 30 => "A1 B1 C1 D1, E1 F1 G1 H1, I1 J1 K1 L1, M1 N1 O1 P1"
}

// These are few and close together, so that generated pieces often match, or only just miss.
type Nudge = Int where 0 <= it <= 3
type Change = start(End) | end(End) | length(Nudge) | from(Nudge) | to(Nudge) | flip | unmark

fn changed(change: Change, take shape: Shape) -> Shape {
  steps = [0, 250, 500, 501]
  match change {
    :start(end) => shape.start = end
    :end(end) => shape.end = end
    :length(nudge) => shape.length += steps[nudge]
    :from(nudge) => for edit mark in shape.marks { mark.1 -= steps[nudge] }
    :to(nudge) => for edit mark in shape.marks { mark.2 += steps[nudge] }
    :flip => for edit mark in shape.marks { mark.0 = not mark.0 }
    :unmark => _ = shape.marks.pop()
  }

  shape
}

fn model_matches(a: Shape, b: Shape) -> Bool {
  if (a.start, a.end) != (b.start, b.end) { return false }
  if a.marks.map(mark => mark.0) != b.marks.map(mark => mark.0) { return false }
  ours = a.marks.flat_map(mark => [mark.1, mark.2]) + [a.length]
  theirs = b.marks.flat_map(mark => [mark.1, mark.2]) + [b.length]
  List.filled_by(ours.size, i => ours[i] - theirs[i]).all(gap => -500 <= gap <= 500)
}

// The first piece that's left takes all the rest that match it, until there are none.
fn model(shapes: [Shape]) -> List<Text> {
  var left = List.filled_by(shapes.size, i => i), lines = List<Text>()
  while not left.is_empty() {
    own = shapes[left[0]]
    lines.push(left.filter(i => model_matches(own, shapes[i])).map(i => "A{i + 1}").join(" "))
    left.retain(i => not model_matches(own, shapes[i]))
  }

  lines
}

test "pieces are gathered as a plain model gathers them" (steps: List<(u8, Change)>) {
  var shapes: List<Shape> = [Shape {}]
  for (source, change) in steps { shapes.push(changed(change, shapes[source % shapes.size])) }
  expect gathered(shapes) == model(shapes)
}
