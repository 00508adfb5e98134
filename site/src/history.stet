// What Undo and Redo go through. Until the weaving is over, the baker can't tell which changes will
// come to nothing, so those take a press as well.
import extra/undo
import ./version { Version }

part proofs/history

const most_steps = 100

pub type History {
  steps: undo.History<Version> = undo.History<Version>.new(max_steps: most_steps),
  // For each change since the page was last idle, whether it made a step.
  done: List<Bool> = [],
  undone: List<Bool> = [],
}
  claim @steps.max_steps == most_steps

pub fn History.new() -> History { History {} }

pub fn History.can_undo(self) -> Bool { @steps.can_undo() }
pub fn History.can_redo(self) -> Bool { @steps.can_redo() }

// The change counts as having come to nothing, unless `record` follows.
pub fn History.begin_change(edit self) {
  @done.push(false)
  @undone.clear()
}

pub fn History.record(edit self, take before: Version) {
  @steps.record(before)
  _ = @done.pop()
  @done.push(true)
}

pub fn History.forget_empty_changes(edit self) {
  @done.clear()
  @undone.clear()
}

// Returns whether `current` was changed.
pub fn History.undo(edit self, edit current: Version) -> Bool {
  is_step = @done.pop() else true
  if is_step and not @steps.undo(edit current) { return false }
  @undone.push(is_step)
  is_step
}

// Returns whether `current` was changed.
pub fn History.redo(edit self, edit current: Version) -> Bool {
  is_step = @undone.pop() else true
  if is_step and not @steps.redo(edit current) { return false }
  @done.push(is_step)
  is_step
}
