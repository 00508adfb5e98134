// The pie that's being worked on, and its history.
import storage
import worker
import extra/undo
import widgets/toasts
import ./changes { Change }
import ./design { Design }
import ./matching
import ./patterns { Pattern }
import ./pie { Pie }

live saved = storage.slot("design", first_design(), on.outside_change: perform(:catch_up))

pub var pie = Frozen.of(Pie.of(@saved.value) else Pie.bare())
var history = undo.History<Frozen<Pie>>.new(max_steps: 100)

pub live can_undo = @history.can_undo()
pub live can_redo = @history.can_redo()
pub live is_weaving = perform.running

// A flip has the pie that was clicked on, since a job ahead of it may move and renumber the
// crossings.
pub type Job =
  | change(Change)
  | flip(on: Frozen<Pie>, crossing: Size)
  | unflip_all
  | undo
  | redo
  | catch_up

// A dense design takes a moment to weave, so jobs wait their turn, and each sees the pie that the
// one before it left.
pub action perform(job: Job) {
  queue if running

  match job {
    :change(change) => await make(change)
    :flip(on, crossing) => flip_counterpart(on, crossing)
    :unflip_all => unflip_all()
    :undo => if @history.undo(edit @pie) { save() }
    :redo => if @history.redo(edit @pie) { save() }
    :catch_up => await catch_up()
  }
}

pub fn change(change: Change) { perform(:change(change)) }
pub fn flip(crossing: Size) { perform(:flip(on: @pie, crossing: crossing)) }

fn first_design() -> Design { Design { lines: Pattern.rosette.lines() } }

fn woven(change: Change) -> Pie? {
  before: Pie = @pie
  found = await worker.run(() => changes.pie_after(before, change))

  // If the worker couldn't be loaded, the page does the work itself.
  found else changes.pie_after(before, change)
}

fn make(change: Change) {
  if await woven(change) is some(after) {
    step_to(after)
  } else {
    toasts.show(change.refusal(), kind: :warning)
  }
}

// Takes up what another tab has saved. Undo is forgotten, since it would erase that tab's work.
fn catch_up() {
  if @saved.value == @pie.design { return }
  @pie = Frozen.of(await woven(:open(@saved.value)) else return)
  @history.clear()
}

fn flip_counterpart(clicked: Pie, crossing: Size) {
  found = matching.counterpart(clicked.outline(), crossing, @pie.outline()) else return
  var after: Pie = @pie
  after.flip(found)
  step_to(after)
}

fn unflip_all() {
  var after: Pie = @pie
  after.unflip_all()
  step_to(after)
}

fn step_to(take after: Pie) {
  if after.design == @pie.design { return }
  @history.record(@pie)
  @pie = Frozen.of(after)
  save()
}

fn save() { @saved.set(@pie.design) }
