// Cuts each strip into pieces, with a numbered mark at each of its crossings.
import ./cutting { Rival }
import ./flat { End, FlatStrip, Micrometers, Overlap, centimeter, in_mm }
import ./marks { Mark, marked }
import ./measuring { flattened, start_of }
import ./pie { Pie, strip_name }
import ./rows { Row, marks_in, rows_of }
import ./tangle { Route, Strand, visits }
import ./weave { Weave }

part proofs/pieces

// Where along its strip a piece begins or ends, and how much is added there.
pub data Tip { at: Micrometers, meets: End, spare: Micrometers }

// After a hidden join, a piece is still under that crossing as far as `clear_from` from its tip.
pub data Piece { start: Tip, end: Tip, clear_from: Micrometers, rows: List<Row> }

pub fn Piece.length(self) -> Micrometers { @start.spare + @end.at - @start.at + @end.spare }

pub fn Piece.marks(self) -> List<Mark> { @rows.flat_map(row => row.marks) }

// How far from the piece's tip the spare at its far end begins.
pub fn Piece.spare_from(self) -> Micrometers { @length() - @end.spare }

// One strip's pieces, before those that match are gathered to share a template. A loop's first
// piece begins where the loop is opened, which is past `skipped` of its crossings. They come at the
// end instead.
pub data CutStrip { strip: Size, is_loop: Bool, skipped: Size, pieces: List<Piece> }

// The piece before a loop's first is its last, and the one after its last is its first.
pub fn CutStrip.piece_name(self, piece: Int) -> Text {
  "{strip_name(@strip)}{piece.floor_mod(@pieces.size) + 1}"
}

pub spec fn marks_on(pieces: [Piece]) -> [Mark] { pieces.flat_map(piece => marks_in(piece.rows)) }

pub spec fn appearances(cut_strips: [CutStrip], number: Int, is_over: Bool) -> Int {
  cut_strips.sum(cut_strip => marked(marks_on(cut_strip.pieces), number, is_over))
}

// The marks are those of the strands, in the same order, and say what the weave says.
spec fn follows(marks: [Mark], strands: [Strand], weave: Weave) -> Bool {
  marks.size == strands.size and every i, strand in strands {
    strand.crossing < weave.first_on_top.size
      and marks[i].number == strand.crossing + 1
      and marks[i].is_over == weave.is_over(strand)
  }
}

spec fn follows_route(cut_strip: CutStrip, route: Route, weave: Weave) -> Bool {
  cut_strip.skipped <= route.strands.size
    and (route.is_loop or cut_strip.skipped == 0)
    and follows(
      marks_on(cut_strip.pieces),
      route.strands[cut_strip.skipped..] + route.strands[..cut_strip.skipped],
      weave,
    )
}

// Read along a strip's pieces, and on round a loop, "over" and "under" take turns, except
// between a flipped crossing and one that isn't.
spec fn alternates(marks: [Mark], is_loop: Bool, flipped: [Bool]) -> Bool {
  (every i in 1..marks.size { take_turns(marks[i - 1], marks[i], flipped) })
    and (if is_loop and marks.size > 0 { take_turns(marks[marks.size - 1], marks[0], flipped) })
}

spec fn take_turns(a: Mark, b: Mark, flipped: [Bool]) -> Bool {
  1 <= a.number <= flipped.size
    and 1 <= b.number <= flipped.size
    and (a.is_over != b.is_over) == (flipped[a.number - 1] == flipped[b.number - 1])
}

spec fn is_tip(tip: Tip, strip: FlatStrip, at: Int) -> Bool {
  tip.at == at
    and tip.spare == strip.spare_for(at)
    and (tip.meets == :crust) == strip.is_crust(at)
    and (tip.meets == :hidden) == strip.is_hidden(at)
}

spec fn is_cut_well(pieces: [Piece], strip: FlatStrip, limit: Int) -> Bool {
  make_up(pieces, strip)
    and (every piece in pieces {
      piece.start.spare + piece.end.at - piece.start.at + piece.end.spare <= limit
    })
    and (every piece in pieces {
      is_tip(piece.start, strip, piece.start.at)
        and is_tip(piece.end, strip, piece.end.at)
        and strip.can_end_at(piece.end.at)
    })
    and are_unbeaten(pieces, strip, limit)
}

// Less their spare, the pieces follow on from each other, and go along the whole strip once.
spec fn make_up(pieces: [Piece], strip: FlatStrip) -> Bool {
  pieces.size > 0
    and (strip.is_loop or pieces[0].start.at == 0)
    and pieces[pieces.size - 1].end.at == pieces[0].start.at + strip.length
    and (every piece in pieces { piece.start.at < piece.end.at })
    and (every i in 1..pieces.size { pieces[i].start.at == pieces[i - 1].end.at })
}

// No other way of cutting has fewer joins in view, or as few with fewer pieces.
spec fn are_unbeaten(pieces: [Piece], strip: FlatStrip, limit: Int) -> Bool {
  every rival: Rival {
    if strip.is_cut_by(rival.cuts, limit) {
      (pieces.count(piece => piece.end.meets == :in_view), pieces.size)
        <= (strip.joins_in_view(rival.cuts), rival.cuts.size - 1)
    }
  }
}

pub fn cut_strips_of(pie: Pie) -> List<CutStrip> {
  // Each crossing's number appears exactly twice, once as over and once as under.
  claim every number in 1..=pie.crossings().size {
    appearances(result, number, true) == 1 and appearances(result, number, false) == 1
  }

  claim result.size == pie.strip_count()
  claim every i, cut_strip in result {
    follows_route(cut_strip, pie.weave.tangle.routes[i], pie.weave)
  }

  claim every i, cut_strip in result {
    cut_strip.strip == i and cut_strip.is_loop == pie.weave.tangle.strips[i].is_loop
  }

  claim every cut_strip in result {
    alternates(marks_on(cut_strip.pieces), cut_strip.is_loop, pie.weave.flipped)
  }

  claim every i, cut_strip in result {
    is_cut_well(cut_strip.pieces, flattened(pie, i), pie.design.longest_piece_cm * centimeter)
  }

  cut_strips = List.filled_by(pie.strip_count(), strip => cut_strip_of(pie, strip))
  prove every number in 1..=pie.crossings().size {
    appearances(cut_strips, number, true) == 1 and appearances(cut_strips, number, false) == 1
  } by {
    top = pie.weave.top(number - 1)
    appears_once_a_visit(cut_strips, pie.weave.tangle.routes, pie.weave, top)
    appears_once_a_visit(cut_strips, pie.weave.tangle.routes, pie.weave, top.other())
  }

  cut_strips
}

fn cut_strip_of(pie: Pie, strip: Size) -> CutStrip {
  claim follows_route(result, pie.weave.tangle.routes[strip], pie.weave)
  claim result.strip == strip and result.is_loop == pie.weave.tangle.strips[strip].is_loop
  claim alternates(marks_on(result.pieces), result.is_loop, pie.weave.flipped)
  claim is_cut_well(result.pieces, flattened(pie, strip), pie.design.longest_piece_cm * centimeter)

  route = pie.weave.tangle.routes[strip]
  straight = flattened(pie, strip)
  limit = pie.design.longest_piece_cm * centimeter
  cuts = cutting.best_cuts(straight, limit)
  skipped = count_up_to(straight.overlaps, cuts[0])
  strands = route.strands[skipped..].list() + route.strands[..skipped].list()
  overlaps = straight.overlaps[skipped..].list()
    + straight.overlaps[..skipped].map(overlap => overlap.moved(straight.length))
  pieces = pieces_between(straight, cuts, strands, overlaps, pie.weave)
  proof best_cuts_make_good_pieces(straight, cuts, pieces, limit)
  proof alternates_from_anywhere(marks_on(pieces), strip, skipped, pie.weave)
  CutStrip { strip, is_loop: route.is_loop, skipped, pieces }
}

// The crossing that hides a join goes to the piece that ends there.
fn count_up_to(overlaps: [Overlap], cut: Int) -> Size {
  overlaps.find_where(overlap => overlap.middle > cut) else overlaps.size
}

fn pieces_between(
  strip: FlatStrip,
  cuts: [Int],
  strands: [Strand],
  overlaps: [Overlap],
  weave: Weave,
) -> List<Piece> {
  proved require cuts.size > 1 and strands.size == overlaps.size
  proved require every overlap in overlaps { overlap.middle <= cuts[cuts.size - 1] }
  claim follows(marks_on(result), strands, weave) and are_between(result, strip, cuts)

  var pieces = List<Piece>(), done = 0
  for i in 1..cuts.size {
    invariant 0 <= done <= strands.size and follows(marks_on(pieces), strands[..done], weave)
    invariant are_between(pieces, strip, cuts[..i]) and (i < cuts.size or done == strands.size)

    next = done + count_up_to(overlaps[done..], cuts[i])
    pieces.push(
      piece_of(strip, cuts[i - 1], cuts[i], strands[done..next], overlaps[done..next], weave)
    )
    done = next
  }

  pieces
}

fn tip_at(strip: FlatStrip, at: Int) -> Tip {
  Tip { at, meets: strip.end_at(at), spare: strip.spare_at(at) }
}

fn piece_of(
  strip: FlatStrip,
  from: Int,
  to: Int,
  strands: [Strand],
  overlaps: [Overlap],
  weave: Weave,
) -> Piece {
  claim follows(marks_in(result.rows), strands, weave)
  claim is_tip(result.start, strip, from) and is_tip(result.end, strip, to)

  (start, end) = (tip_at(strip, from), tip_at(strip, to))
  (left, right) = (start.at - start.spare, end.at + end.spare)
  marks = List.filled_by(strands.size, i => Mark {
    number: strands[i].crossing + 1,
    is_over: weave.is_over(strands[i]),
    from: overlaps[i].from - left,
    to: min(overlaps[i].to, right) - left,
  })

  clear_from = strip.clear_around(from).1 - left
  Piece { start, end, clear_from, rows: rows_of(marks, in_mm(right - left)) }
}

// How far along its strip a place is that's `mm` from the tip of a piece, in the pie's units.
pub fn along_strip(pie: Pie, strip: Size, piece: Piece, mm: F64) -> F64 {
  start_of(pie, strip)
    + (in_mm(piece.start.at - piece.start.spare) + mm) * pie.design.units_per_mm()
}
