// Chooses where to cut a strip into pieces.
import ./flat { FlatStrip }

part proofs/cutting

// The number of joins in view, and then the number of pieces. Less is better.
type Cost = (Int, Int)

data Choice { cuts: List<Int>, cost: Cost }

// Any list of cuts at all, for a claim to compare with.
pub spec data Rival { cuts: [Int] }

spec fn cost_of(strip: FlatStrip, cuts: [Int]) -> Cost {
  (strip.joins_in_view(cuts), cuts.size - 1)
}

spec fn is_sound(strip: FlatStrip, choice: Choice, limit: Int) -> Bool {
  strip.is_cut_by(choice.cuts, limit) and choice.cost == cost_of(strip, choice.cuts)
}

// No other way of cutting has fewer joins in view, or as few with fewer pieces.
pub spec fn are_best(strip: FlatStrip, cuts: [Int], limit: Int) -> Bool {
  every rival: Rival {
    if strip.is_cut_by(rival.cuts, limit) { cost_of(strip, cuts) <= cost_of(strip, rival.cuts) }
  }
}

// Gives the cuts with the fewest joins in view, then the fewest pieces, and then the shortest
// longest piece.
pub fn best_cuts(strip: FlatStrip, limit: Int) -> List<Int> {
  claim strip.is_cut_by(result, limit) and are_best(strip, result, limit)

  starts = openings(strip)

  // The longest mark is five widths long, which with its spare is less than the least limit.
  var best = cheapest_of(strip, starts, limit) else panic("every mark fits on a piece")
  spec cost = best.cost
  prove every rival: Rival {
    if strip.is_cut_by(rival.cuts, limit) { cost <= cost_of(strip, rival.cuts) }
  } by {
    one_opening_will_do(strip, starts, cost, rival.cuts, limit)
  }

  for start in starts { best = shortened(strip, best, start, limit) }

  evened_out(strip, best.cuts, limit)
}

spec fn is_unbeaten_from(strip: FlatStrip, start: Int, cost: Cost?, limit: Int) -> Bool {
  every rival: Rival {
    if strip.is_cut_by(rival.cuts, limit) and rival.cuts[0] == start {
      cost is some(own) and own <= cost_of(strip, rival.cuts)
    }
  }
}

fn cheapest_of(strip: FlatStrip, starts: [Int], limit: Int) -> Choice? {
  proved require every start in starts { strip.can_open_at(start) }
  claim if result is some(choice) { is_sound(strip, choice, limit) }
  claim every start in starts { is_unbeaten_from(strip, start, result?.cost, limit) }

  var cheapest: Choice? = none
  for i, start in starts {
    invariant every tried in starts[..i] { is_unbeaten_from(strip, tried, cheapest?.cost, limit) }

    found = cheapest_from(strip, start, limit) else continue
    if cheapest is some(so_far) and so_far.cost <= found.cost { continue }
    cheapest = found
  }

  cheapest
}

// Any way of cutting a loop can be slid back round it until one of its joins is at one of these.
fn openings(strip: FlatStrip) -> List<Int> {
  claim every start in result { strip.can_open_at(start) }
  claim has_every_opening(strip, result)

  if not strip.is_loop { return [0] }

  hidden = strip.overlaps.filter(overlap => overlap.is_under).map(overlap => overlap.middle)
  hidden + [0] + strip.overlaps.map(overlap => overlap.to).filter(to => to < strip.length)
}

// A place that some pieces can reach, at some cost. The last of them begins at an earlier stop.
data Stop { at: Int, cost: Cost, previous: Size }

// A cut that's further along for no more cost is never worse. So this takes the possible pieces in
// order of cost, makes each as long as it can be, and keeps those that get further than any before.
// Each stop is tried once with a hidden join next, and once with a join in view.
fn cheapest_from(strip: FlatStrip, start: Int, limit: Int) -> Choice? {
  proved require strip.can_open_at(start)
  claim if result is some(choice) { is_sound(strip, choice, limit) }
  claim is_unbeaten_from(strip, start, result?.cost, limit)

  end = start + strip.length
  var stops: List<Stop> = [Stop { at: start, cost: (0, 0), previous: 0 }]
  var tried_hidden = 0, tried_in_view = 0
  while strip.piece_length(stops[stops.size - 1].at, end) > limit {
    invariant 0 <= tried_in_view <= tried_hidden <= stops.size
    invariant are_in_order(stops) and stops[stops.size - 1].at < end
    invariant are_tried(strip, stops, tried_hidden, false, limit)
    invariant are_tried(strip, stops, tried_in_view, true, limit)

    if tried_in_view == stops.size {
      proof nothing_is_cheaper(strip, stops, tried_hidden, tried_in_view, limit)
      return none
    }

    is_hidden = tried_hidden < stops.size
      and plus(stops[tried_hidden].cost, false) <= plus(stops[tried_in_view].cost, true)
    previous = if is_hidden { tried_hidden } else { tried_in_view }
    if is_hidden { tried_hidden += 1 } else { tried_in_view += 1 }

    from = stops[previous].at
    reach = min(from + limit - strip.spare_at(from) - strip.join_spare, end - 1)
    at = if is_hidden {
      strip.last_hidden(reach) else continue
    } else {
      strip.clear_around(reach).0
    }

    if at > stops[stops.size - 1].at {
      stops.push(Stop { at, cost: plus(stops[previous].cost, not is_hidden), previous })
    }
  }

  proof nothing_is_cheaper(strip, stops, tried_hidden, tried_in_view, limit)
  cost = plus(stops[stops.size - 1].cost, strip.end_at(end) == :in_view)
  Choice { cuts: cuts_to(strip, stops, stops.size - 1, limit) + [end], cost }
}

// The cost with one more piece.
fn plus(cost: Cost, ends_in_view: Bool) -> Cost {
  (cost.0 + (if ends_in_view { 1 } else { 0 }), cost.1 + 1)
}

fn cuts_to(strip: FlatStrip, stops: [Stop], last: Size, limit: Int) -> List<Int> {
  proved require are_linked(strip, stops, limit) and last < stops.size
  claim result.size > 0 and result[0] == stops[0].at and result[result.size - 1] == stops[last].at
  claim strip.are_pieces(result, limit) and cost_of(strip, result) == stops[last].cost

  var cuts = if last == 0 {
    List<Int>()
  } else {
    cuts_to(strip, stops, stops[last].previous, limit)
  }

  cuts.push(stops[last].at)
  cuts
}

fn longest_piece(strip: FlatStrip, cuts: [Int]) -> Int {
  lengths = List.filled_by(cuts.size - 1, i => strip.piece_length(cuts[i], cuts[i + 1]))
  lengths.max() else panic("a strip has a piece")
}

// Finds by halving how short the longest piece can be at the same cost, with the strip opened at
// `start`. Few openings do any better than `best`, so that's tried first.
fn shortened(strip: FlatStrip, take best: Choice, start: Int, limit: Int) -> Choice {
  proved require strip.can_open_at(start) and is_sound(strip, best, limit)
  claim is_sound(strip, result, limit) and result.cost == (old best).cost

  var too_short = 0, enough = longest_piece(strip, best.cuts)
  var trial = enough - 1
  while trial > too_short {
    invariant trial <= limit and enough <= limit and too_short <= limit

    if cheapest_from(strip, start, trial) is some(found) and found.cost == best.cost {
      (best, enough) = (found, trial)
    } else {
      too_short = trial
    }

    trial = (too_short + enough) / 2
  }

  best
}

// Taking the longest piece each time can leave a sliver at the end. So each join in view is moved
// back toward the middle of its two pieces.
fn evened_out(strip: FlatStrip, take cuts: List<Int>, limit: Int) -> List<Int> {
  proved require strip.is_cut_by(cuts, limit)
  claim strip.is_cut_by(result, limit) and cost_of(strip, result) == cost_of(strip, old cuts)

  for i in reverse 1..cuts.size - 1 {
    invariant strip.is_cut_by(cuts, limit) and cost_of(strip, cuts) == cost_of(strip, old cuts)

    if strip.end_at(cuts[i]) != :in_view { continue }
    excess = strip.piece_length(cuts[i - 1], cuts[i]) - strip.piece_length(cuts[i], cuts[i + 1])
    middle = cuts[i] - excess / 2
    if cuts[i - 1] < middle < cuts[i] { cuts[i] = strip.clear_around(middle).1 }
  }

  cuts
}
