// Chooses where to cut a strip into pieces.
import ./flat { FlatStrip }

// The number of joins in view, and then the number of pieces. Less is better.
type Cost = (Int, Int)

data Choice { cuts: List<Int>, cost: Cost }

// Gives the cuts with the fewest joins in view, then the fewest pieces, and then the shortest
// longest piece.
pub fn best_cuts(strip: FlatStrip, limit: Int) -> List<Int> {
  claim strip.is_cut_by(result, limit)

  starts = openings(strip)
  var cheapest: Choice? = none
  for start in starts {
    found = cheapest_from(strip, start, limit) else continue
    if cheapest is some(so_far) and so_far.cost <= found.cost { continue }
    cheapest = found
  }

  // The longest mark is five widths long, which with its spare is less than the least limit.
  var best = cheapest else panic("every mark fits on a piece")
  for start in starts { best = shortened(strip, best, start) }

  evened_out(strip, best.cuts)
}

// Any way of cutting a loop can be slid back round it until one of its joins is at one of these.
fn openings(strip: FlatStrip) -> List<Int> {
  if not strip.is_loop { return [0] }

  hidden = strip.overlaps.filter(overlap => overlap.is_under).map(overlap => overlap.middle)
  hidden + [0] + strip.overlaps.map(overlap => overlap.to).filter(to => to < strip.length)
}

// A place that some pieces can reach, at some cost. The last of them begins at an earlier stop.
data Stop { at: Int, cost: Cost, previous: Size }

// A cut that's further along for no more cost is never worse. So this takes the possible pieces in
// order of cost, makes each as long as it can be, and keeps those that get further than any before.
// Each stop is tried once with a hidden join next, and once with a join in view.
fn cheapest_from(strip: FlatStrip, start: Int, limit: Int) -> Choice? {
  end = start + strip.length
  var stops: List<Stop> = [Stop { at: start, cost: (0, 0), previous: 0 }]
  var tried_hidden = 0, tried_in_view = 0
  while strip.piece_length(stops[stops.size - 1].at, end) > limit {
    if tried_in_view == stops.size { return none }
    is_hidden = tried_hidden < stops.size
      and plus(stops[tried_hidden].cost, false) <= plus(stops[tried_in_view].cost, true)
    previous = if is_hidden { tried_hidden } else { tried_in_view }
    if is_hidden { tried_hidden += 1 } else { tried_in_view += 1 }

    from = stops[previous].at
    reach = min(from + limit - strip.spare_at(from) - strip.join_spare, end - 1)
    at = if is_hidden {
      strip.last_hidden(reach) else continue
    } else {
      strip.clear_around(reach).0
    }

    if at > stops[stops.size - 1].at {
      stops.push(Stop { at, cost: plus(stops[previous].cost, not is_hidden), previous })
    }
  }

  cost = plus(stops[stops.size - 1].cost, strip.end_at(end) == :in_view)
  Choice { cuts: cuts_to(stops, stops.size - 1) + [end], cost }
}

// The cost with one more piece.
fn plus(cost: Cost, ends_in_view: Bool) -> Cost {
  (cost.0 + (if ends_in_view { 1 } else { 0 }), cost.1 + 1)
}

fn cuts_to(stops: [Stop], last: Size) -> List<Int> {
  var cuts = if last == 0 { List<Int>() } else { cuts_to(stops, stops[last].previous) }
  cuts.push(stops[last].at)
  cuts
}

fn longest_piece(strip: FlatStrip, cuts: [Int]) -> Int {
  var longest = 0
  for i in 1..cuts.size {
    longest = max(longest, strip.piece_length(cuts[i - 1], cuts[i]))
  }

  longest
}

// Finds by halving how short the longest piece can be at the same cost, with the strip opened at
// `start`. Few openings do any better than `best`, so that's tried first.
fn shortened(strip: FlatStrip, take best: Choice, start: Int) -> Choice {
  var too_short = 0, longest = longest_piece(strip, best.cuts)
  var limit = longest - 1
  while limit > too_short {
    if cheapest_from(strip, start, limit) is some(found) and found.cost == best.cost {
      longest = longest_piece(strip, found.cuts)
      best = found
    } else {
      too_short = limit
    }

    limit = (too_short + longest) / 2
  }

  best
}

// Taking the longest piece each time can leave a sliver at the end. So each join in view is moved
// back toward the middle of its two pieces.
fn evened_out(strip: FlatStrip, take cuts: List<Int>) -> List<Int> {
  for i in reverse 1..cuts.size - 1 {
    if strip.end_at(cuts[i]) != :in_view { continue }
    excess = strip.piece_length(cuts[i - 1], cuts[i]) - strip.piece_length(cuts[i], cuts[i + 1])
    if excess > 0 { cuts[i] = strip.clear_around(cuts[i] - excess / 2).1 }
  }

  cuts
}
