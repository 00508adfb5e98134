// Shows that gathering pieces into batches keeps each of them, and its marks.
part of batches

proof fn gains_one_piece(before: [Batch], after: [Batch], i: Size, named: NamedPiece) {
  require i < before.size and after.size == before.size
  require identical(after[..i], before[..i]), identical(after[i + 1..], before[i + 1..])
  require identical(members(after[i]), members(before[i]) + [named])
  claim is_permutation(pieces_in(after), pieces_in(before) + [named])

  // The batches on each side of this one are the same in both.
  splits_at(before, i)
  splits_at(after, i)
}

proof fn splits_at(batches: [Batch], i: Size) {
  require i < batches.size
  claim identical(
    pieces_in(batches),
    pieces_in(batches[..i]) + members(batches[i]) + pieces_in(batches[i + 1..]),
  )
}

proof fn counts_add_up(batches: [Batch]) {
  claim batches.sum(batch => batch.count()) == pieces_in(batches).size
}

proof fn keeps_its_marks(
  batches: [Batch],
  pieces: [NamedPiece],
  strips: [Template],
  number: Int,
  is_over: Bool,
) {
  require is_permutation(pieces_in(batches), pieces)
  require identical(pieces.map(named => named.piece), strips.flat_map(strip => strip.pieces))
  claim times_printed(batches, number, is_over) == appearances(strips, number, is_over)

  counts_by_piece(pieces, number, is_over)
  counts_by_strip(strips, number, is_over)
}

proof fn counts_by_piece(pieces: [NamedPiece], number: Int, is_over: Bool) {
  claim pieces.sum(named => marked(marks_in(named.piece.rows), number, is_over))
    == marked(marks_on(pieces.map(named => named.piece)), number, is_over)
}

proof fn counts_by_strip(strips: [Template], number: Int, is_over: Bool) {
  claim appearances(strips, number, is_over)
    == marked(marks_on(strips.flat_map(strip => strip.pieces)), number, is_over)
}
