// Shows that cutting a strip into pieces, from wherever a loop is opened, keeps its marks.
part of pieces

spec fn are_between(pieces: [Piece], strip: FlatStrip, cuts: [Int]) -> Bool {
  pieces.size == cuts.size - 1 and every i, piece in pieces {
    is_tip(piece.start, strip, cuts[i]) and is_tip(piece.end, strip, cuts[i + 1])
  }
}

proof fn best_cuts_make_good_pieces(strip: FlatStrip, cuts: [Int], pieces: [Piece], limit: Int) {
  require strip.is_cut_by(cuts, limit), cutting.are_best(strip, cuts, limit)
  require are_between(pieces, strip, cuts)
  claim is_cut_well(pieces, strip, limit)

  prove pieces.map(piece => piece.end.at) == cuts[1..]
  prove pieces.count(piece => piece.end.meets == :in_view) == strip.joins_in_view(cuts)
}

proof fn alternates_from_anywhere(marks: [Mark], strip: Size, skipped: Size, weave: Weave) {
  require strip < weave.tangle.routes.size

  spec route = weave.tangle.routes[strip]

  require skipped <= route.strands.size, route.is_loop or skipped == 0
  require follows(marks, route.strands[skipped..] + route.strands[..skipped], weave)

  claim alternates(marks, route.is_loop, weave.flipped)
}

proof fn appears_once_a_visit(
  cut_strips: [CutStrip],
  routes: [Route],
  weave: Weave,
  strand: Strand,
) {
  require strand.crossing < weave.first_on_top.size and cut_strips.size == routes.size
  require every i, cut_strip in cut_strips { follows_route(cut_strip, routes[i], weave) }

  claim appearances(cut_strips, strand.crossing + 1, weave.is_over(strand))
    == visits(routes, strand)

  if cut_strips.size > 0 {
    appears_once_a_visit(cut_strips[1..], routes[1..], weave, strand)
    appears_as_visited(cut_strips[0], routes[0], weave, strand)
  }
}

proof fn appears_as_visited(cut_strip: CutStrip, route: Route, weave: Weave, strand: Strand) {
  require strand.crossing < weave.first_on_top.size and follows_route(cut_strip, route, weave)
  claim marked(marks_on(cut_strip.pieces), strand.crossing + 1, weave.is_over(strand))
    == route.strands.count(other => other == strand)

  (before, after) = (route.strands[..cut_strip.skipped], route.strands[cut_strip.skipped..])
  marks_count_as_strands(marks_on(cut_strip.pieces), after + before, weave, strand)
}

proof fn marks_count_as_strands(marks: [Mark], strands: [Strand], weave: Weave, strand: Strand) {
  require strand.crossing < weave.first_on_top.size and follows(marks, strands, weave)
  claim marked(marks, strand.crossing + 1, weave.is_over(strand))
    == strands.count(other => other == strand)
}
