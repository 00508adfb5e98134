// Gathers the pieces that match, so that one paper template serves for all of them.
import ./flat { millimeter }
import ./templates { Piece, Template, appearances, marked, marks_in, marks_on }

part proofs/batches

const tolerance = millimeter / 2

// `before` and `after` name the pieces that it's joined to, at those of its ends that are joins.
pub data NamedPiece { name: Text, before: Text, after: Text, piece: Piece }

// The pieces that are cut from one template, which is drawn from `own`.
pub data Batch { own: NamedPiece, others: List<NamedPiece> }

pub fn Batch.count(self) -> Int { 1 + @others.size }

pub fn Batch.names(self) -> List<Text> { [@own.name] + @others.map(other => other.name) }

spec fn members(batch: Batch) -> [NamedPiece] { [batch.own] + batch.others }

spec fn pieces_in(batches: [Batch]) -> [NamedPiece] { batches.flat_map(batch => members(batch)) }

// A piece's numbers are on the outline if it's the template's own, and otherwise listed below it.
spec fn times_printed(batches: [Batch], number: Int, is_over: Bool) -> Int {
  pieces_in(batches).sum(named => marked(marks_in(named.piece.rows), number, is_over))
}

spec fn are_alike(a: Piece, b: Piece) -> Bool {
  a.start.meets == b.start.meets
    and a.end.meets == b.end.meets
    and -500 <= a.length() - b.length() <= 500
    and marks_in(a.rows).size == marks_in(b.rows).size
    and every i, mark in marks_in(a.rows) {
      mark.is_over == marks_in(b.rows)[i].is_over
        and micrometers_apart(mark.from, marks_in(b.rows)[i].from) <= 500.0
        and micrometers_apart(mark.to, marks_in(b.rows)[i].to) <= 500.0
    }
}

spec fn micrometers_apart(a: F64, b: F64) -> F64 { ((a - b).abs() * 1000.0).round() }

pub fn batches_of(strips: [Template]) -> List<Batch> {
  // Every piece is cut from exactly one template.
  claim is_permutation(pieces_in(result), named_pieces(strips))
  claim result.sum(batch => batch.count()) == strips.flat_map(strip => strip.pieces).size

  // It matches that template's own piece, and no earlier template's.
  claim every batch in result {
    every other in batch.others { are_alike(batch.own.piece, other.piece) }
  }

  claim every i, batch in result {
    every earlier in result[..i] {
      every named in members(batch) { not are_alike(earlier.own.piece, named.piece) }
    }
  }

  // Sharing neither loses a crossing's number nor repeats one.
  claim every number: Int, is_over: Bool {
    times_printed(result, number, is_over) == appearances(strips, number, is_over)
  }

  pieces = named_pieces(strips)
  var batches = List<Batch>()
  for done, named in pieces {
    invariant is_permutation(pieces_in(batches), pieces[..done])

    spec before = batches
    if batches.find_where(batch => matches(batch.own.piece, named.piece)) is some(i) {
      batches[i].others.push(named)
      proof gains_one_piece(before, batches, i, named)
    } else {
      batches.push(Batch { own: named, others: [] })
    }
  }

  proof counts_add_up(batches)
  prove every number: Int, is_over: Bool {
    times_printed(batches, number, is_over) == appearances(strips, number, is_over)
  } by {
    keeps_its_marks(batches, pieces, strips, number, is_over)
  }

  batches
}

fn named_pieces(strips: [Template]) -> List<NamedPiece> {
  claim identical(result.map(named => named.piece), strips.flat_map(strip => strip.pieces))

  strips.flat_map(strip => List.filled_by(strip.pieces.size, i => NamedPiece {
    name: strip.piece_name(i),
    before: strip.piece_name(i - 1),
    after: strip.piece_name(i + 1),
    piece: strip.pieces[i],
  }))
}

fn matches(a: Piece, b: Piece) -> Bool {
  claim result == are_alike(a, b)

  if a.start.meets != b.start.meets or a.end.meets != b.end.meets { return false }
  if (a.length() - b.length()).abs() > tolerance { return false }

  (ours, theirs) = (a.marks(), b.marks())
  if ours.size != theirs.size { return false }
  for i, mark in ours {
    if mark.is_over != theirs[i].is_over { return false }
    if not are_near(mark.from, theirs[i].from) or not are_near(mark.to, theirs[i].to) {
      return false
    }
  }

  true
}

// Marks are measured to the micrometer but kept in millimeters, so a difference is rounded back.
fn are_near(a: F64, b: F64) -> Bool { ((a - b).abs() * F64(millimeter)).round() <= F64(tolerance) }
