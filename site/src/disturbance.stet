// What a change has done to the baker's flips, and how to tell them.
import ./changes { Change }
import ./matching { counterpart }
import ./pie { Pie }

pub data Disturbance {
  dropped: Int = 0,
  // The flipped crossings of the new pie that now have their other strand on top.
  turned_over: List<Size> = [],
}

pub fn Disturbance.of(before: Pie, change: Change, after: Pie) -> Disturbance {
  // Unless the baker has asked for another pie, there's a notice just when a flip isn't as it was.
  claim result.is_empty()
    == (change is :start_from(_) | :open(_) or keeps_every_flip(before, after))

  if change is :start_from(_) | :open(_) { Disturbance {} } else { between(before, after) }
}

spec fn keeps_every_flip(before: Pie, after: Pie) -> Bool {
  every i, was_flipped in before.weave.flipped {
    if was_flipped {
      counterpart(before.landmarks(), i, after.landmarks()) is some(j)
        and after.has_same_top(j, before, i)
    }
  }
}

spec fn is_dropped(before: Pie, i: Size, after: Pie) -> Bool {
  before.weave.flipped[i] and counterpart(before.landmarks(), i, after.landmarks()) is none
}

spec fn is_turned_over(before: Pie, i: Size, after: Pie, j: Size) -> Bool {
  before.weave.flipped[i]
    and counterpart(before.landmarks(), i, after.landmarks()) == j
    and not after.has_same_top(j, before, i)
}

fn between(before: Pie, after: Pie) -> Disturbance {
  claim result.dropped
    == range_list(0, before.weave.flipped.size).count(i => is_dropped(before, i, after))
  claim every j: Size {
    result.turned_over.has(j)
      == any i in 0..before.weave.flipped.size { is_turned_over(before, i, after, j) }
  }

  claim result.is_empty() == keeps_every_flip(before, after)

  var dropped = 0, turned_over = List<Size>()
  for i, was_flipped in before.weave.flipped {
    if not was_flipped { continue }
    match counterpart(before.landmarks(), i, after.landmarks()) {
      none => dropped += 1
      some(found) => if not after.has_same_top(found, before, i) { turned_over.push(found) }
    }
  }

  Disturbance { dropped, turned_over }
}

pub fn Disturbance.is_empty(self) -> Bool { @dropped == 0 and @turned_over.is_empty() }

pub fn Disturbance.notice(self) -> Text {
  require not @is_empty()

  var parts = List<Text>()
  for (count, fate) in [(@dropped, "dropped"), (Int(@turned_over.size), "turned over")] {
    if count > 0 {
      parts.push("{count.with_noun("flip was", "flips were")} {fate}")
    }
  }

  them = if @dropped + @turned_over.size == 1 { "it" } else { "them" }
  "{parts.join(", and ")}. Undo brings {them} back."
}
