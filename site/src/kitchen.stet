// The pie that's being worked on, and its history.
import worker
import extra/undo
import widgets/toasts
import ./changes { Change }
import ./design { Design }
import ./patterns { Pattern }
import ./pie { Pie }
import ./vector { Vector }

pub var pie = Frozen.of(Pie.of(Design { lines: Pattern.rosette.lines() }) else Pie.bare())
var history = undo.History<Frozen<Pie>>.new(max_steps: 100)

pub live can_undo = @history.can_undo()
pub live can_redo = @history.can_redo()
pub live is_weaving = perform.running

// A flip names its crossing by position, since a job ahead of it may change the numbers.
pub type Job = change(Change) | flip(at: Vector) | unflip_all | undo | redo

// A dense design takes a moment to weave, so jobs wait their turn, and each sees the pie that the
// one before it left.
pub action perform(job: Job) {
  queue if running

  match job {
    :change(change) => await make(change)
    :flip(at) => flip(at)
    :unflip_all => unflip_all()
    :undo => @history.undo(edit @pie)
    :redo => @history.redo(edit @pie)
  }
}

pub fn change(change: Change) { perform(:change(change)) }

fn make(change: Change) {
  before: Pie = @pie
  woven = await worker.run(() => changes.pie_after(before, change))
  after = (woven else changes.pie_after(before, change)) else {
    toasts.show(change.refusal(), kind: :warning)
    return
  }

  step_to(after)
}

fn flip(at: Vector) {
  var after: Pie = @pie
  after.flip(after.crossing_at(at) else return)
  step_to(after)
}

fn unflip_all() {
  var after: Pie = @pie
  after.unflip_all()
  step_to(after)
}

fn step_to(take after: Pie) {
  if after.design == @pie.design { return }
  @history.record(@pie)
  @pie = Frozen.of(after)
}
