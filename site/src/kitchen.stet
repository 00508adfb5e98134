// The pie that's being worked on, and its history.
import worker
import extra/undo
import widgets/toasts
import ./changes { Change }
import ./design { Design }
import ./patterns { Pattern }
import ./pie { Pie }

pub var pie = Frozen.of(Pie.of(Design { lines: Pattern.rosette.lines() }) else Pie.bare())
var history = undo.History<Frozen<Pie>>.new(max_steps: 100)

pub live can_undo = @history.can_undo()
pub live can_redo = @history.can_redo()
pub live is_weaving = perform.running

pub type Job = change(Change) | undo | redo

// A dense design takes a moment to weave, so jobs wait their turn, and each sees the pie that the
// one before it left.
pub action perform(job: Job) {
  queue if running

  match job {
    :change(change) => await make(change)
    :undo => @history.undo(edit @pie)
    :redo => @history.redo(edit @pie)
  }
}

pub fn change(change: Change) { perform(:change(change)) }

fn make(change: Change) {
  before: Pie = @pie
  woven = await worker.run(() => changes.pie_after(before, change))
  after = (woven else changes.pie_after(before, change)) else {
    toasts.show(change.refusal(), kind: :warning)
    return
  }

  if after.design == before.design { return }
  @history.record(@pie)
  @pie = Frozen.of(after)
}
