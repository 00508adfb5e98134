// Gathers the pieces that match, so that one paper template serves for all of them.
import ./flat { millimeter }
import ./templates { Mark, Piece, Template }

const tolerance = millimeter / 2

// `before` and `after` name the pieces that it's joined to, at those of its ends that are joins.
pub data NamedPiece { name: Text, before: Text, after: Text, piece: Piece }

// The pieces that are cut from one template, which is drawn from `own`.
pub data Batch { own: NamedPiece, others: List<NamedPiece> }

pub fn Batch.count(self) -> Int { 1 + @others.size }

pub fn Batch.names(self) -> List<Text> { [@own.name] + @others.map(other => other.name) }

pub fn batches_of(strips: [Template]) -> List<Batch> {
  var batches = List<Batch>()
  for named in named_pieces(strips) {
    if batches.find_where(batch => matches(batch.own.piece, named.piece)) is some(i) {
      batches[i].others.push(named)
    } else {
      batches.push(Batch { own: named, others: [] })
    }
  }

  batches
}

fn named_pieces(strips: [Template]) -> List<NamedPiece> {
  strips.flat_map(strip => List.filled_by(strip.pieces.size, i => NamedPiece {
    name: strip.piece_name(i),
    before: strip.piece_name(i - 1),
    after: strip.piece_name(i + 1),
    piece: strip.pieces[i],
  }))
}

fn matches(a: Piece, b: Piece) -> Bool {
  if a.start.meets != b.start.meets or a.end.meets != b.end.meets { return false }
  if (a.length() - b.length()).abs() > tolerance { return false }

  (ours, theirs) = (a.marks(), b.marks())
  if ours.size != theirs.size { return false }
  for i, mark in ours {
    if mark.is_over != theirs[i].is_over { return false }
    if not are_near(mark.from, theirs[i].from) or not are_near(mark.to, theirs[i].to) {
      return false
    }
  }

  true
}

// Marks are measured to the micrometer but kept in millimeters, so a difference is rounded back.
fn are_near(a: F64, b: F64) -> Bool { ((a - b).abs() * F64(millimeter)).round() <= F64(tolerance) }
