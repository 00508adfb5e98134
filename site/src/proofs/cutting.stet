// Shows that no way of cutting a strip is cheaper than the one that the search finds.
part of cutting

spec fn fits(strip: FlatStrip, from: Int, to: Int, limit: Int) -> Bool {
  to - from + strip.spare_for(from) + strip.spare_for(to) <= limit
}

spec fn one_more(cost: Cost, ends_in_view: Bool) -> Cost {
  (cost.0 + (if ends_in_view { 1 } else { 0 }), cost.1 + 1)
}

// Each stop is one piece on from an earlier one, and costs that much more.
spec fn are_linked(strip: FlatStrip, stops: [Stop], limit: Int) -> Bool {
  stops.size > 0 and stops[0].cost == (0, 0) and every i in 1..stops.size {
    stops[i].previous < i
      and strip.is_piece(stops[stops[i].previous].at, stops[i].at, limit)
      and stops[i].cost == one_more(stops[stops[i].previous].cost, strip.shows(stops[i].at))
  }
}

spec fn are_in_order(stops: [Stop]) -> Bool {
  every later in 0..stops.size {
    every earlier in 0..later {
      stops[earlier].at < stops[later].at and stops[earlier].cost <= stops[later].cost
    }
  }
}

spec fn reaches(stops: [Stop], at: Int, cost: Cost) -> Bool {
  any stop in stops { stop.at >= at and stop.cost <= cost }
}

// Wherever one more piece of this kind could end, some stop gets as far for no more.
spec fn is_tried(strip: FlatStrip, stops: [Stop], from: Stop, in_view: Bool, limit: Int) -> Bool {
  every at: Int {
    if at < stops[0].at + strip.length
        and strip.is_piece(from.at, at, limit)
        and strip.shows(at) == in_view {
      reaches(stops, at, one_more(from.cost, in_view))
    }
  }
}

// The first `count` stops have been tried, and trying the rest would cost as much as the last stop.
spec fn are_tried(strip: FlatStrip, stops: [Stop], count: Int, in_view: Bool, limit: Int) -> Bool {
  every i, stop in stops {
    if i < count {
      is_tried(strip, stops, stop, in_view, limit)
    } else {
      stops[stops.size - 1].cost <= one_more(stop.cost, in_view)
    }
  }
}

spec fn is_finished(
  strip: FlatStrip,
  stops: [Stop],
  hidden: Int,
  in_view: Int,
  limit: Int,
) -> Bool {
  stops.size > 0
    and strip.can_open_at(stops[0].at)
    and are_in_order(stops)
    and stops[stops.size - 1].at < stops[0].at + strip.length <= Int.max_value()
    and are_tried(strip, stops, hidden, false, limit)
    and are_tried(strip, stops, in_view, true, limit)
    and stops[0].cost == (0, 0)
}

proof fn nothing_is_cheaper(
  strip: FlatStrip,
  stops: [Stop],
  hidden: Int,
  in_view: Int,
  limit: Int,
) {
  require is_finished(strip, stops, hidden, in_view, limit)

  spec end = stops[0].at + strip.length
  spec last = stops[stops.size - 1]

  require every stop in stops[..stops.size - 1] { not fits(strip, stop.at, end, limit) }
  require fits(strip, last.at, end, limit) or (hidden == stops.size and in_view == stops.size)

  claim every rival: Rival {
    if strip.is_cut_by(rival.cuts, limit) and rival.cuts[0] == stops[0].at {
      fits(strip, last.at, end, limit)
        and one_more(last.cost, strip.shows(end)) <= cost_of(strip, rival.cuts)
    }
  } by {
    keeps_up(strip, stops, hidden, in_view, rival.cuts[..rival.cuts.size - 1], limit)
  }
}

// However far a rival's first pieces get, the search gets as far for no more, unless it ended
// first.
proof fn keeps_up(
  strip: FlatStrip,
  stops: [Stop],
  hidden: Int,
  in_view: Int,
  cuts: [Int],
  limit: Int,
) {
  require is_finished(strip, stops, hidden, in_view, limit)
  require cuts.size > 0, cuts[0] == stops[0].at, strip.are_pieces(cuts, limit)
  require cuts[cuts.size - 1] < stops[0].at + strip.length
  claim cuts[cuts.size - 1] >= cuts[0]
  claim reaches(stops, cuts[cuts.size - 1], cost_of(strip, cuts))
    or (min(hidden, in_view) < stops.size and stops[stops.size - 1].cost <= cost_of(strip, cuts))

  if cuts.size > 1 {
    before = cuts[..cuts.size - 1]
    keeps_up(strip, stops, hidden, in_view, before, limit)

    // A stop that's further along than the rival's last piece began can reach where that ends.
    (from, to) = (cuts[cuts.size - 2], cuts[cuts.size - 1])
    prove every stop in stops {
      if from <= stop.at < to { strip.is_piece(stop.at, to, limit) }
    }
  }
}

spec fn has_every_opening(strip: FlatStrip, starts: [Int]) -> Bool {
  starts.has(0)
    and if strip.is_loop {
      every overlap in strip.overlaps {
        (if overlap.is_under { starts.has(overlap.middle) })
          and (if overlap.to < strip.length { starts.has(overlap.to) })
      }
    }
}

// A rival that has no join at an opening is slid back until it has.
proof fn one_opening_will_do(strip: FlatStrip, starts: [Int], cost: Cost, cuts: [Int], limit: Int) {
  require has_every_opening(strip, starts), strip.is_cut_by(cuts, limit)
  require every start in starts { is_unbeaten_from(strip, start, cost, limit) }
  claim cost <= cost_of(strip, cuts)
  decreases cuts[0]

  if any cut in cuts { starts.has(strip.in_first_lap(cut)) } {
    prove every i, cut in cuts {
      if starts.has(strip.in_first_lap(cut)) { cost <= cost_of(strip, cuts) }
    } by {
      any_join_can_be_first(strip, starts, cost, cuts, if strip.is_loop { i } else { 0 }, limit)
    }
  } else {
    slid = cuts.map(cut => cut - 1)
    can_slide(strip, starts, cuts, limit)
    one_opening_will_do(strip, starts, cost, slid, limit)
  }
}

proof fn can_slide(strip: FlatStrip, starts: [Int], cuts: [Int], limit: Int) {
  require has_every_opening(strip, starts), strip.is_cut_by(cuts, limit)
  require every cut in cuts { not starts.has(strip.in_first_lap(cut)) }

  spec slid = cuts.map(cut => cut - 1)
  claim strip.is_cut_by(slid, limit) and cost_of(strip, slid) <= cost_of(strip, cuts)

  cuts_ascend(strip, cuts, limit)
  prove every cut in cuts { strip.shows(cut) and strip.is_clear(cut - 1) }
}

proof fn cuts_ascend(strip: FlatStrip, cuts: [Int], limit: Int) {
  require strip.are_pieces(cuts, limit)
  claim every later in 0..cuts.size {
    every earlier in 0..later { cuts[earlier] < cuts[later] }
  }
}

// Opening a loop at its next join makes the same pieces.
proof fn any_join_can_be_first(
  strip: FlatStrip,
  starts: [Int],
  cost: Cost,
  cuts: [Int],
  i: Int,
  limit: Int,
) {
  require strip.is_cut_by(cuts, limit), 0 <= i < cuts.size, starts.has(strip.in_first_lap(cuts[i]))
  require every start in starts { is_unbeaten_from(strip, start, cost, limit) }
  require strip.is_loop or i == 0
  claim cost <= cost_of(strip, cuts)
  decreases i

  if i > 0 {
    can_turn(strip, cuts, limit)
    any_join_can_be_first(strip, starts, cost, turned(strip, cuts), i - 1, limit)
  }
}

spec fn turned(strip: FlatStrip, cuts: [Int]) -> [Int] {
  if cuts[1] < strip.length {
    cuts[1..] + [cuts[1] + strip.length]
  } else {
    cuts[1..].map(cut => cut - strip.length) + [cuts[1]]
  }
}

proof fn can_turn(strip: FlatStrip, cuts: [Int], limit: Int) {
  require strip.is_loop, strip.is_cut_by(cuts, limit)
  claim strip.is_cut_by(turned(strip, cuts), limit)
  claim cost_of(strip, turned(strip, cuts)) == cost_of(strip, cuts)

  cuts_ascend(strip, cuts, limit)
  rest = cuts[2..]
  prove cuts[1..] == [cuts[1]] + rest
  if cuts[1] < strip.length {
    prove turned(strip, cuts)[1..] == rest + [cuts[1] + strip.length]
    prove strip.shows(cuts[1] + strip.length) == strip.shows(cuts[1])
  } else {
    prove turned(strip, cuts)[1..] == rest.map(cut => cut - strip.length) + [cuts[1]]
    prove every cut in rest { strip.shows(cut - strip.length) == strip.shows(cut) }
  }
}
