// Shows that cutting a strip into pieces, from wherever a loop is opened, keeps its marks.
part of templates

spec fn are_between(pieces: [Piece], strip: FlatStrip, cuts: [Int]) -> Bool {
  pieces.size == cuts.size - 1 and every i, piece in pieces {
    is_tip(piece.start, strip, cuts[i]) and is_tip(piece.end, strip, cuts[i + 1])
  }
}

proof fn best_cuts_make_good_pieces(strip: FlatStrip, cuts: [Int], pieces: [Piece], limit: Int) {
  require strip.is_cut_by(cuts, limit), cutting.are_best(strip, cuts, limit)
  require are_between(pieces, strip, cuts)
  claim is_cut_well(pieces, strip, limit)

  prove pieces.map(piece => piece.end.at) == cuts[1..]
  prove pieces.count(piece => piece.end.meets == :in_view) == strip.joins_in_view(cuts)
}

proof fn alternates_from_anywhere(marks: [Mark], strip: Size, skipped: Size, weave: Weave) {
  require strip < weave.tangle.routes.size

  spec route = weave.tangle.routes[strip]

  require skipped <= route.strands.size, route.is_loop or skipped == 0
  require follows(marks, route.strands[skipped..] + route.strands[..skipped], weave)

  claim alternates(marks, route.is_loop, weave.flipped)
}

proof fn appears_once_a_visit(
  templates: [Template],
  routes: [Route],
  weave: Weave,
  strand: Strand,
) {
  require strand.crossing < weave.first_on_top.size and templates.size == routes.size
  require every i, template in templates { follows_route(template, routes[i], weave) }

  claim appearances(templates, strand.crossing + 1, weave.is_over(strand)) == visits(routes, strand)

  if templates.size > 0 {
    appears_once_a_visit(templates[1..], routes[1..], weave, strand)
    appears_as_visited(templates[0], routes[0], weave, strand)
  }
}

proof fn appears_as_visited(template: Template, route: Route, weave: Weave, strand: Strand) {
  require strand.crossing < weave.first_on_top.size and follows_route(template, route, weave)
  claim marked(marks_on(template.pieces), strand.crossing + 1, weave.is_over(strand))
    == route.strands.count(other => other == strand)

  (before, after) = (route.strands[..template.skipped], route.strands[template.skipped..])
  marks_count_as_strands(marks_on(template.pieces), after + before, weave, strand)
}

proof fn marks_count_as_strands(marks: [Mark], strands: [Strand], weave: Weave, strand: Strand) {
  require strand.crossing < weave.first_on_top.size and follows(marks, strands, weave)
  claim marked(marks, strand.crossing + 1, weave.is_over(strand))
    == strands.count(other => other == strand)
}
