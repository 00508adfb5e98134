// Takes pies of several lines through histories of changes and flips, as a baker would.
import json
import random { Rng }
import ./design { Copies, largest_dish_cm, most_copies, narrowest_mm, smallest_dish_cm, widest_mm }
import ./disturbance { Disturbance }
import ./helpers { across, arc, expect_sound_pieces, expect_sound_strips, line, pie_of }
import ./layout { Layout }
import ./matching
import ./shaping
import ./tangle { Crossing }

// Generated numbers lean toward zero, so a seed is used to spread lines over the whole pie.
fn random_line(edit rng: Rng, most: Copies = most_copies) -> Line {
  copies = Copies(rng.between(1, most))
  (x, y) = (rng.between(-700, 700), rng.between(-700, 700))
  if rng.chance(0.3) { return arc(x, y, rng.between(80, 400), 360, copies: copies) }

  var corners: List<(Int, Int)> = [(x, y), (x + rng.between(150, 400), y + rng.between(-400, 400))]
  for _ in 0..rng.below(3) {
    corners.push((rng.between(-1000, 1000), rng.between(-1000, 1000)))
  }

  line(corners, copies: copies)
}

fn random_change(edit rng: Rng, lines: [Line], most: Copies = most_copies) -> Change {
  match if lines.size < 2 { 0 } else { rng.below(5) } {
    0 | 1 => :add(random_line(edit rng, most: most))
    2 => :erase(lines[rng.below(lines.size)])
    3 => :set_width(WidthMm(rng.between(narrowest_mm, widest_mm)))
    else => :set_dish(DishCm(rng.between(smallest_dish_cm, largest_dish_cm)))
  }
}

// What each strip of `before` is numbered in `after`, or none if it has been erased. Strips are in
// the order of their lines, so only an erasure renumbers them.
fn renumbering(before: Pie, change: Change) -> List<Int?> {
  erased = if change is :erase(drawn) { before.design.lines.find_last(drawn) } else { none }
  var numbers = List<Int?>(), next = 0
  for source in before.strip_lines {
    numbers.push(if source == erased { none } else { next })
    if source != erased { next += 1 }
  }

  numbers
}

fn expect_flips_carried(before: Pie, change: Change, after: Pie) {
  numbers = renumbering(before, change)
  pairs_before: List<(Int?, Int?)> = before.crossings()
    .map(crossing => (numbers[crossing.first.strip], numbers[crossing.second.strip]))
  pairs_after: List<(Int?, Int?)> = after.crossings()
    .map(crossing => (some(Int(crossing.first.strip)), some(Int(crossing.second.strip))))
  for j, pair in pairs_after {
    var flips_before = 0
    for i, other in pairs_before {
      if other != pair { continue }
      if before.weave.flipped[i] { flips_before += 1 }

      // There's no doubt which crossing is which if it has hardly moved, or has no rival.
      moved = before.crossings()[i].at.distance(after.crossings()[j].at)
      is_only = pairs_before.count(p => p == pair) == 1 and pairs_after.count(p => p == pair) == 1
      if moved < 0.001 or (is_only and moved < 100.0) {
        expect after.weave.flipped[j] == before.weave.flipped[i]
      }
    }

    if after.weave.flipped[j] { expect flips_before > 0 }
  }
}

// Where two strips cross, the top one is known by its number. Where a strip crosses itself, it's
// known by which side the bottom strand comes from.
fn expect_disturbance_told(before: Pie, change: Change, after: Pie) {
  told = Disturbance.of(before, change, after)
  numbers = renumbering(before, change)
  var turned_over = List<Size>()
  for i, crossing in before.crossings() {
    if not before.weave.flipped[i] { continue }
    j = matching.counterpart(before.landmarks(), i, after.landmarks()) else continue
    is_kept = if crossing.first.strip == crossing.second.strip {
      is_right_handed(before, i) == is_right_handed(after, j)
    } else {
      numbers[top_strip(before, i)] == Int(top_strip(after, j))
    }

    if not is_kept { turned_over.push(j) }
  }

  expect told == Disturbance { dropped: before.flip_count() - after.flip_count(), turned_over }
}

fn is_right_handed(pie: Pie, crossing: Size) -> Bool {
  top = pie.weave.top(crossing)
  pie.weave.tangle.place(top).heading.cross(pie.weave.tangle.place(top.other()).heading) > 0.0
}

fn expect_sound(pie: Pie) {
  expect_sound_strips(pie.weave.tangle, pie.width)
  expect_sound_pieces(pie)
  expect pie.width_mm <= pie.design.width_mm
  expect (pie.width * F64(pie.design.dish_cm) / 200.0).is_near(F64(pie.width_mm), 0.000001)

  // Nudging neither loses a strip nor opens a loop.
  for i, drawn in pie.design.lines {
    expect pie.strips_of_line(i).map(strip => pie.weave.tangle.strips[strip].is_loop)
      == shaping.shapes_of(drawn).map(shape => shape.curve.is_loop)
  }

  // A click on any crossing flips that one.
  for i in 0..pie.crossings().size {
    expect matching.counterpart(pie.landmarks(), i, pie.landmarks()) == i
  }
}

fn reloaded(pie: Pie) -> Pie? { Pie.of(try json.try_decode<Design>(json.encode(pie.design))) }

fn expect_sound_history(seed: Int, steps: Int) {
  var rng = random.new(seed), pie = Pie.bare()
  for _ in 0..steps {
    change = random_change(edit rng, pie.design.lines)
    after = pie_after(pie, change) else {
      expect_too_crowded(pie.design, change)
      continue
    }

    expect_sound(after)
    expect_flips_carried(pie, change, after)
    expect_disturbance_told(pie, change, after)
    pie = after
    for crossing in 0..pie.crossings().size {
      if rng.chance(0.3) { pie.flip(crossing) }
    }
  }

  expect reloaded(pie) == pie
}

// A change is refused only for want of room, and never because its strips can't alternate.
fn expect_too_crowded(before: Design, change: Change) {
  var asked = copy before
  match change {
    :add(drawn) => asked.lines.push(drawn)
    :erase(drawn) => asked.lines.retain(other => other != drawn)
    :set_width(mm) => asked.width_mm = mm
    :set_dish(cm) => asked.dish_cm = cm
    :start_from(_) | :open(_) => panic("a history doesn't start again")
  }

  expect Layout.fit(asked) is none
  strips = asked.lines.flat_map(drawn => shaping.shapes_of(drawn)).map(shape => shape.curve)
  expect tangle.Tangle(strips).crossings.size > 100
}

test "a pie stays sound and keeps its flips through any history, and a reload" (seed: u32) {
  set_time_limit(5m)
  expect_sound_history(seed, 6)
}

fn top_strip(pie: Pie, crossing: Size) -> Size {
  pie.weave.tangle.place(pie.weave.top(crossing)).strip
}

test "the strip that the baker put on top stays there through any changes, and a reload" (
  seed: u32,
) {
  set_time_limit(2m)
  var rng = random.new(seed)
  var pie = pie_of(List.filled_by(2, _ => random_line(edit rng, most: 3)))
  pie.flip(pie.crossings().find_where(it => it.first.strip != it.second.strip) else return)
  for _ in 0..3 {
    change = random_change(edit rng, pie.design.lines, most: 3)
    after = pie_after(pie, change) else panic("no room")
    (from, to) =
      (pie.weave.flipped.find(true) else return, after.weave.flipped.find(true) else return)
    expect renumbering(pie, change)[top_strip(pie, from)] == Int(top_strip(after, to))
    pie = after
  }

  expect reloaded(pie) == pie
}

fn changed(pie: Pie, change: Change) -> Pie {
  after = pie_after(pie, change) else panic("no room")
  expect_sound(after)
  expect_flips_carried(pie, change, after)
  after
}

test "three lines of twelve copies keep every flip through changes of size, and a reload" {
  set_time_limit(2m)
  rings = arc(0, -330, 110, 360, copies: 12)
  var pie = pie_of([line([(-200, 700), (200, 700)], copies: 12), rings])
  for crossing in 0..pie.crossings().size by 5 { pie.flip(crossing) }
  flips = pie.flip_count()
  petals = arc(0, -560, 150, 360, copies: 12)
  for change in [Change.add(petals), :set_dish(30), :set_width(4), :erase(petals)] {
    pie = changed(pie, change)
    expect pie.flip_count() == flips and reloaded(pie) == pie
  }
}

test "a pie can have sixty lines, and no more" {
  set_time_limit(2m)
  rings = List.filled_by(most_lines, i => arc(160 * (i % 8) - 560, 160 * (i / 8) - 560, 50, 360))
  nearly = Pie.of(Design { lines: rings[1..].list(), width_mm: 4 }) else panic("no room")
  full = changed(nearly, :add(rings[0]))
  expect full.strip_count() == 60 and pie_after(full, :add(across(800))) is none
}
