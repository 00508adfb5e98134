// Gathers the pieces that match, so that one paper template serves for all of them.
import ./flat { Micrometers, millimeter }
import ./marks { marked }
import ./pieces { CutStrip, Piece, appearances, marks_on }
import ./rows { marks_in }

part proofs/templates

const tolerance = millimeter / 2

// `before` and `after` name the pieces that it's joined to, at those of its ends that are joins.
pub data NamedPiece { name: Text, before: Text, after: Text, piece: Piece }

// The pieces that are cut from one template, which is drawn from `own`.
pub data Template { own: NamedPiece, others: List<NamedPiece> }

pub fn Template.count(self) -> Int { 1 + @others.size }

pub fn Template.names(self) -> List<Text> { [@own.name] + @others.map(other => other.name) }

spec fn members(template: Template) -> [NamedPiece] { [template.own] + template.others }

spec fn pieces_in(templates: [Template]) -> [NamedPiece] {
  templates.flat_map(template => members(template))
}

// A piece's numbers are on the outline if it's the template's own, and otherwise listed below it.
spec fn times_printed(templates: [Template], number: Int, is_over: Bool) -> Int {
  pieces_in(templates).sum(named => marked(marks_in(named.piece.rows), number, is_over))
}

spec fn are_alike(a: Piece, b: Piece) -> Bool {
  a.start.meets == b.start.meets
    and a.end.meets == b.end.meets
    and -500 <= a.length() - b.length() <= 500
    and marks_in(a.rows).size == marks_in(b.rows).size
    and every i, mark in marks_in(a.rows) {
      mark.is_over == marks_in(b.rows)[i].is_over
        and -500 <= mark.from - marks_in(b.rows)[i].from <= 500
        and -500 <= mark.to - marks_in(b.rows)[i].to <= 500
    }
}

pub fn templates_of(cut_strips: [CutStrip]) -> List<Template> {
  // Every piece is cut from exactly one template.
  claim is_permutation(pieces_in(result), named_pieces(cut_strips))
  claim result.sum(template => template.count())
    == cut_strips.flat_map(cut_strip => cut_strip.pieces).size

  // It matches that template's own piece, and no earlier template's.
  claim every template in result {
    every other in template.others { are_alike(template.own.piece, other.piece) }
  }

  claim every i, template in result {
    every earlier in result[..i] {
      every named in members(template) { not are_alike(earlier.own.piece, named.piece) }
    }
  }

  // Sharing neither loses a crossing's number nor repeats one.
  claim every number: Int, is_over: Bool {
    times_printed(result, number, is_over) == appearances(cut_strips, number, is_over)
  }

  pieces = named_pieces(cut_strips)
  var templates = List<Template>()
  for done, named in pieces {
    invariant is_permutation(pieces_in(templates), pieces[..done])

    spec before = templates
    if templates.find_where(template => matches(template.own.piece, named.piece)) is some(i) {
      templates[i].others.push(named)
      proof gains_one_piece(before, templates, i, named)
    } else {
      templates.push(Template { own: named, others: [] })
    }
  }

  proof counts_add_up(templates)
  prove every number: Int, is_over: Bool {
    times_printed(templates, number, is_over) == appearances(cut_strips, number, is_over)
  } by {
    keeps_its_marks(templates, pieces, cut_strips, number, is_over)
  }

  templates
}

fn named_pieces(cut_strips: [CutStrip]) -> List<NamedPiece> {
  claim identical(
    result.map(named => named.piece),
    cut_strips.flat_map(cut_strip => cut_strip.pieces),
  )

  cut_strips.flat_map(cut_strip => List.filled_by(cut_strip.pieces.size, i => NamedPiece {
    name: cut_strip.piece_name(i),
    before: cut_strip.piece_name(i - 1),
    after: cut_strip.piece_name(i + 1),
    piece: cut_strip.pieces[i],
  }))
}

fn matches(a: Piece, b: Piece) -> Bool {
  claim result == are_alike(a, b)

  if a.start.meets != b.start.meets or a.end.meets != b.end.meets { return false }
  if not are_near(a.length(), b.length()) { return false }

  (ours, theirs) = (a.marks(), b.marks())
  if ours.size != theirs.size { return false }
  for i, mark in ours {
    if mark.is_over != theirs[i].is_over { return false }
    if not are_near(mark.from, theirs[i].from) or not are_near(mark.to, theirs[i].to) {
      return false
    }
  }

  true
}

fn are_near(a: Micrometers, b: Micrometers) -> Bool { (a - b).abs() <= tolerance }
