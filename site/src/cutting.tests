import random { Rng }
import ./flat { Overlap, crust_spare, millimeter }

// A strip 10 mm wide, with a square crossing at each of the given millimeters.
fn strip_of(length: Int, is_loop: Bool, under: [Int] = [], over: [Int] = []) -> FlatStrip {
  overlaps = (under.list() + over.list()).sorted().map(mm => Overlap {
    from: (mm - 5) * millimeter,
    middle: mm * millimeter,
    to: (mm + 5) * millimeter,
    is_under: under.has(mm),
  })

  FlatStrip { length: length * millimeter, is_loop, join_spare: 5 * millimeter, overlaps }
}

fn cuts_in_mm(strip: FlatStrip, limit: Int) -> List<Int> {
  best_cuts(strip, limit * millimeter).map(cut => cut / millimeter)
}

test "a piece can be just as long as the limit, spare included" {
  expect cuts_in_mm(strip_of(230, false), 250) == [0, 230]
  expect cuts_in_mm(strip_of(230, false), 249) == [0, 115, 230]
}

test "a loop has a join even if it's short, and hides it if it can" {
  expect cuts_in_mm(strip_of(80, true), 300) == [0, 80]
  expect cuts_in_mm(strip_of(80, true, under: [60], over: [20]), 300) == [60, 140]
}

test "three pieces with hidden joins are better than two with a join in view" {
  expect cuts_in_mm(strip_of(300, false, under: [100, 200], over: [150]), 180) == [0, 100, 200, 300]
}

test "a join in view may be at the edge of a mark, but not inside it" {
  expect cuts_in_mm(strip_of(230, false, over: [116]), 150) == [0, 111, 230]
}

test "a join in view is placed so that a hidden one isn't needed" {
  expect cuts_in_mm(strip_of(260, false, under: [30]), 150) == [0, 130, 260]
}

test "a loop is opened in view if hiding a join would only add a piece" {
  expect cuts_in_mm(strip_of(200, true, under: [50], over: [150]), 110) == [0, 100, 200]
}

test "a join in view doesn't leave a sliver" {
  expect cuts_in_mm(strip_of(400, false, under: [195]), 210) == [0, 195, 300, 400]
}

test "the longest mark of the widest strip fits on the shortest piece, even next to the crust" {
  overlaps = List.filled_by(3, i => Overlap {
    from: 80_000 * i,
    middle: 80_000 * i + 40_000,
    to: 80_000 * (i + 1),
    is_under: false,
  })

  strip = FlatStrip { length: 240_000, is_loop: each(false, true), join_spare: 8000, overlaps }
  expect cuts_in_mm(strip, 100) == [0, 80, 160, 240]
}

test "a loop that's longer and busier than any dish holds is cut at every fifth place that hides" {
  under = List.filled_by(1000, i => 20 * i + 5)
  strip = strip_of(20_000, true, under: under, over: under.map(mm => mm + 10))
  expect cuts_in_mm(strip, 115) == List.filled_by(201, i => 100 * i + 5)
}

// The model tries every way of cutting at whole steps, and the strips that it's given are made of
// those. It shares no code with the search.
const step = 2 * millimeter

fn random_strip(edit rng: Rng) -> FlatStrip {
  (length, under_share, widest_gap) = (rng.between(4, 60), rng.float(), rng.between(0, 20))
  var overlaps = List<Overlap>(), from = rng.between(0, widest_gap)
  loop {
    reach = rng.between(1, 4)
    if from + 2 * reach > length { break }
    overlaps.push(Overlap {
      from: from * step,
      middle: (from + reach) * step,
      to: (from + 2 * reach) * step,
      is_under: rng.chance(under_share),
    })

    from += 2 * reach + rng.between(0, widest_gap)
  }

  join_spare = rng.between(1, 4) * step
  FlatStrip { length: length * step, is_loop: rng.chance(0.6), join_spare, overlaps }
}

// The joins in view, the pieces, and the length of the longest.
type Score = (Int, Int, Int)

// The score with one more piece, or none if that isn't allowed.
fn with_piece(strip: FlatStrip, score: Score, from: Int, to: Int, limit: Int) -> Score? {
  at = to % strip.length
  is_crust = not strip.is_loop and at == 0
  is_hidden = strip.overlaps.any(overlap => overlap.is_under and overlap.middle == at)
  if not is_hidden and strip.overlaps.any(overlap => overlap.from < at < overlap.to) { return none }

  length = to
    - from
    + (if not strip.is_loop and from == 0 { crust_spare } else { strip.join_spare })
    + (if is_crust { crust_spare } else { strip.join_spare })
  if to <= from or length > limit { return none }
  (score.0 + (if is_crust or is_hidden { 0 } else { 1 }), score.1 + 1, max(score.2, length))
}

fn model_score(strip: FlatStrip, limit: Int) -> Score? {
  steps = strip.length / step
  var scores = List<Score>()
  for start in 0..(if strip.is_loop { steps } else { 1 }) {
    var best_to: List<Score?> = [(0, 0, 0)]
    for to in 1..=steps {
      options = List
        .filled_by(to, from => from)
        .filter_map(
          from => with_piece(
            strip,
            try best_to[from],
            (start + from) * step,
            (start + to) * step,
            limit,
          )
        )
      best_to.push(options.min())
    }

    if best_to[steps] is some(score) { scores.push(score) }
  }

  scores.min()
}

test "no way of cutting is better than the one that's chosen" (seed: u32) {
  set_time_limit(2m)
  var rng = random.new(seed)
  for _ in 0..10 {
    strip = random_strip(edit rng)
    spare = if strip.is_loop { strip.join_spare } else { crust_spare }
    limit = rng.between(8, 30) * step + 2 * spare
    cuts = best_cuts(strip, limit)
    expect cuts[cuts.size - 1] == cuts[0] + strip.length and (strip.is_loop or cuts[0] == 0)
    var score: Score = (0, 0, 0)
    for i in 1..cuts.size {
      score = with_piece(strip, score, cuts[i - 1], cuts[i], limit) else panic("not a piece")
    }

    // The search isn't held to whole steps, so it may do better by less than one.
    wanted = model_score(strip, limit) else panic("no way to cut")
    expect (score.0, score.1) == (wanted.0, wanted.1) and wanted.2 - step < score.2 <= wanted.2
  }
}
