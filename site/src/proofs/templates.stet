// Shows that gathering pieces onto templates keeps each of them, and its marks.
part of templates

proof fn gains_one_piece(before: [Template], after: [Template], i: Size, named: NamedPiece) {
  require i < before.size and after.size == before.size
  require identical(after[..i], before[..i]), identical(after[i + 1..], before[i + 1..])
  require identical(members(after[i]), members(before[i]) + [named])
  claim is_permutation(pieces_in(after), pieces_in(before) + [named])

  // The templates on each side of this one are the same in both.
  splits_at(before, i)
  splits_at(after, i)
}

proof fn splits_at(templates: [Template], i: Size) {
  require i < templates.size
  claim identical(
    pieces_in(templates),
    pieces_in(templates[..i]) + members(templates[i]) + pieces_in(templates[i + 1..]),
  )
}

proof fn counts_add_up(templates: [Template]) {
  claim templates.sum(template => template.count()) == pieces_in(templates).size
}

proof fn keeps_its_marks(
  templates: [Template],
  pieces: [NamedPiece],
  cut_strips: [CutStrip],
  number: Int,
  is_over: Bool,
) {
  require is_permutation(pieces_in(templates), pieces)
  require identical(
    pieces.map(named => named.piece),
    cut_strips.flat_map(cut_strip => cut_strip.pieces),
  )
  claim times_printed(templates, number, is_over) == appearances(cut_strips, number, is_over)

  counts_by_piece(pieces, number, is_over)
  counts_by_strip(cut_strips, number, is_over)
}

proof fn counts_by_piece(pieces: [NamedPiece], number: Int, is_over: Bool) {
  claim pieces.sum(named => marked(marks_in(named.piece.rows), number, is_over))
    == marked(marks_on(pieces.map(named => named.piece)), number, is_over)
}

proof fn counts_by_strip(cut_strips: [CutStrip], number: Int, is_over: Bool) {
  claim appearances(cut_strips, number, is_over)
    == marked(marks_on(cut_strips.flat_map(cut_strip => cut_strip.pieces)), number, is_over)
}
