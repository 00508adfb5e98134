// The pie that's being worked on, and the queue of jobs that change it.
import ./changes { Change }
import ./design { Line }
import ./disturbance { Disturbance }
import ./history { History }
import ./jobs { Asked, Job }
import ./notices
import ./pie { Pie }
import ./saving
import ./version { Version }
import ./weaver

live saved = saving.saved_design(on.outside_change: perform(:catch_up))

var current = Version.at_opening(@saved.design)
var history = History()

// This is out of date while the page is idle, and `perform` then starts it afresh.
var asked = Asked()

// The crossings that the latest change turned over. They're no part of the history, or of what's
// saved.
pub var turned_over = List<Size>()

pub live pie = @current.pie
pub live can_undo = @history.can_undo() or (@is_weaving and @asked.has_changes())
pub live can_redo = @history.can_redo()
pub live is_weaving = work_on.running
pub live is_opening_link = @is_weaving and @asked.has_link
pub live waiting_lines: List<Line> = if @is_weaving { @asked.lines() } else { [] }

// While a link is opening, a change would be made to a pie that the baker hasn't seen. `perform`
// then drops it, and controls.stet locks the controls.
pub live takes_changes = not @is_opening_link

// Only this may be copied or printed, since the pie on show lacks any change that's waiting.
pub live finished_pie: Frozen<Pie>? = if @is_weaving { none } else { @pie }

task finish_opening {
  if is_behind() { perform(:catch_up) }
}

// This can happen to a design that another build saved.
task watch_for_no_room {
  run while @current.has_no_room

  notices.warn_of_no_room()
}

pub fn change(change: Change) { perform(:change(change)) }
pub fn flip(crossing: Size) { perform(:flip(on: @pie, crossing: crossing)) }

pub fn perform(job: Job) {
  if not @takes_changes and job is not (:change(:open(_)) | :catch_up) { return }

  // Both trails begin again here, since the baker has seen what came of every earlier change.
  if not @is_weaving {
    @asked = Asked()
    @history.forget_empty_changes()
  }

  @asked.add(job)
  work_on(job)
}

// A dense design takes a moment to weave, so jobs wait their turn, and each sees the pie that the
// one before it left, or that another tab has saved since.
action work_on(job: Job) {
  queue if running

  if is_behind() { await catch_up() }
  match job {
    :change(change) => await make(change)
    :flip(on, crossing) => step_to(@current.with_flip(on, crossing))
    :unflip_all => step_to(@current.with_no_flips())
    :set_longest_piece(cm) => step_to(@current.with_longest_piece(cm))
    :undo => if @history.undo(edit @current) { finish_step() }
    :redo => if @history.redo(edit @current) { finish_step() }
    :catch_up => {}  // Every job begins with that.
  }
}

fn is_behind() -> Bool { @saved.differs_from(@current.own) or @current.is_stand_in }

// Weaves what's saved. Undo is forgotten, since it would erase another tab's work.
fn catch_up() {
  while is_behind() {
    own = copy @saved.design
    @current = Version.of_saved(own, await weaver.pie_after(@pie, :open(own)))
    @history = History()
    @turned_over.clear()
  }
}

fn make(change: Change) {
  var found = await weaver.pie_after(@pie, change), was_overtaken = false

  // If another tab has saved meanwhile, the change is made to that tab's pie.
  while is_behind() {
    was_overtaken = true
    await catch_up()
    found = await weaver.pie_after(@pie, change)
  }

  if found is some(after) {
    show(change, after)
  } else {
    step_to(none)
    notices.warn_of_refusal(change)
  }

  // Catching up forgets Undo, and that goes for this change too unless it made a step.
  if was_overtaken { @history.forget_empty_changes() }
}

fn show(change: Change, take after: Pie) {
  before = @current.pie
  disturbed = Disturbance.of(before, change, after)
  if change is :open(_) {
    if step_to(@current.with_link(after)) { notices.warn_of_link() }
  } else {
    step_to(Version.of_change(after))
  }

  if not disturbed.is_empty() {
    @turned_over = disturbed.turned_over
    notices.warn_of_flips(disturbed, before.design, @pie.design, design => design == @pie.design)
  }
}

// Every change ends here, with none if it couldn't be made. Returns whether the pie is any
// different.
fn step_to(take next: Version?) -> ignorable Bool {
  is_same = next is some(version) and version.pie.design == @pie.design
  is_step = @history.change(edit @current, if is_same { none } else { next })
  if is_step { finish_step() }
  is_step
}

fn finish_step() {
  @turned_over.clear()
  @saved.save(@current.own)
}
