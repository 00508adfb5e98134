// What Undo and Redo go through. Until the weaving is over, the baker can't tell which changes will
// come to nothing, so those take a press as well.
import extra/undo
import ./trail { Trail }
import ./version { Version }

part proofs/history

const most_steps = 100

type Outcome = step | nothing

pub type History {
  steps: undo.History<Version> = undo.History<Version>.new(max_steps: most_steps),
  recent: Trail<Outcome> = Trail(),
}
  claim @steps.max_steps == most_steps

pub fn History.new() -> History { History {} }

pub fn History.can_undo(self) -> Bool { @steps.can_undo() }
pub fn History.can_redo(self) -> Bool { @steps.can_redo() }

// `next` is none if the change came to nothing. This, `undo` and `redo` each return whether they
// changed `current`.
pub fn History.change(edit self, edit current: Version, take next: Version?) -> Bool {
  @recent.add(if next is none { :nothing } else { :step })
  @steps.record(replace(edit current, take next else return false))
  true
}

pub fn History.undo(edit self, edit current: Version) -> Bool {
  is_step = @recent.next_to_undo() != Outcome.nothing
  if is_step and not @steps.undo(edit current) { return false }
  @recent.undo()
  is_step
}

pub fn History.redo(edit self, edit current: Version) -> Bool {
  is_step = @recent.next_to_redo() != Outcome.nothing
  if is_step and not @steps.redo(edit current) { return false }
  @recent.redo()
  is_step
}

// From now on, the changes that came to nothing take no press. The steps are all kept.
pub fn History.forget_empty_changes(edit self) { @recent = Trail() }
