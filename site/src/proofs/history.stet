// The proof that Undo takes back one change. Its two functions call a History as the kitchen does.
part of history

// One Undo brings back just what was there before a change, and Redo what the change left. If it
// made no step, then Undo and Redo are afterward as if it had never been asked for.
pub proof fn undo_takes_back_one_change(earlier: History, before: Version, after: Version?) {
  claim identical(change_and_undo(earlier, before, after).1, before)
  claim identical(redone(change_and_undo(earlier, before, after)), after else before)
  claim if after is none {
    identical(change_and_undo(earlier, before, after).0.steps, earlier.steps)
  }
}

fn change_and_undo(earlier: History, before: Version, after: Version?) -> (History, Version) {
  var history = earlier, current = before
  _ = history.change(edit current, after)
  _ = history.undo(edit current)
  (history, current)
}

fn redone(state: (History, Version)) -> Version {
  var history = state.0, current = state.1
  _ = history.redo(edit current)
  current
}
