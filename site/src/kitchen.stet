// The pie that's being worked on, and its history.
import storage
import worker
import widgets/toasts
import ./changes { Change }
import ./design { Design, Line }
import ./disturbance { Disturbance }
import ./history { History }
import ./jobs { Asked, Job }
import ./matching
import ./patterns { Pattern }
import ./pie { Pie }
import ./version { Version }

const reading_time = 10s

live saved = storage.slot("design", first_design(), on.outside_change: perform(:catch_up))

// A search for room would freeze the page. So if the saved design needs one, the page starts out
// behind it, with a bare pie, and catches up in a worker.
fn first_version(own: Design) -> Version {
  found = Pie.at_first_try(own) else return Version.of_saved(Design {}, Pie.bare())
  Version.of_saved(own, found)
}

var current = first_version(@saved.value)
var history = History()

// This is out of date while the page is idle, and `perform` then starts it afresh.
var asked = Asked()

// The crossings that the latest change turned over. They're no part of the history, or of what's
// saved.
pub var turned_over = List<Size>()

pub live pie = @current.pie

pub live can_undo =
  (@history.can_undo() or (@is_weaving and @asked.has_changes())) and not @is_opening_link

pub live can_redo = @history.can_redo() and not @is_opening_link
pub live is_weaving = work_on.running
pub live is_opening_link = @is_weaving and @asked.has_link

pub live waiting_lines: List<Line> = if @is_weaving { @asked.lines() } else { [] }

// Only this may be copied or printed, since the pie on show lacks any change that's waiting.
pub live finished_pie: Frozen<Pie>? = if @is_weaving { none } else { @pie }

task finish_opening {
  if is_behind() { perform(:catch_up) }
}

// This can happen to a design that another build saved.
task warn_of_no_room {
  run while @current.has_no_room

  toasts.show(
    "There's no room for your saved pie. If you change this one, it will replace it.",
    kind: :error,
    duration: 0s,
  )
}

pub fn perform(job: Job) {
  // While a link is opening, a change would be made to a pie that the baker hasn't seen.
  if @is_opening_link and job is not (:change(:open(_)) | :catch_up) { return }

  // Both trails begin again here, since the baker has seen what came of every earlier change.
  if not @is_weaving {
    @asked = Asked()
    @history.forget_empty_changes()
  }

  @asked.add(job)
  work_on(job)
}

// A dense design takes a moment to weave, so jobs wait their turn, and each sees the pie that the
// one before it left, or that another tab has saved since.
action work_on(job: Job) {
  queue if running

  if is_behind() { await catch_up() }
  match job {
    :change(change) => await make(change)
    :flip(on, crossing) => flip_counterpart(on, crossing)
    :unflip_all => unflip_all()
    :set_longest_piece(cm) => step_to(@current.with_longest_piece(cm))
    :undo => if @history.undo(edit @current) { finish_step() }
    :redo => if @history.redo(edit @current) { finish_step() }
    :catch_up => {}  // Every job begins with that.
  }
}

pub fn change(change: Change) { perform(:change(change)) }
pub fn flip(crossing: Size) { perform(:flip(on: @pie, crossing: crossing)) }

fn first_design() -> Design { Design { lines: Pattern.rosette.lines() } }

fn woven(change: Change) -> Pie? {
  before: Pie = @pie
  found = await worker.run(() => changes.pie_after(before, change))

  // If the worker couldn't be loaded, the page does the work itself.
  found else changes.pie_after(before, change)
}

fn make(change: Change) {
  var found = await woven(change), was_overtaken = false

  // If another tab has saved meanwhile, the change is made to that tab's pie.
  while is_behind() {
    was_overtaken = true
    await catch_up()
    found = await woven(change)
  }

  if found is some(after) {
    show(change, after)
  } else {
    step_to(none)
    toasts.show(change.refusal(), kind: :warning)
  }

  // Catching up forgets Undo, and that goes for this change too unless it made a step.
  if was_overtaken { @history.forget_empty_changes() }
}

fn show(change: Change, take after: Pie) {
  before = @current.pie
  disturbed = Disturbance.of(before, change, after)
  if change is not :open(_) {
    step_to(Version.of_change(after))
  } else if step_to(@current.with_link(after)) {
    toasts.show(
      "This pie is from a link. If you change it, it will replace your own.",
      duration: 10s,
    )
  }

  if not disturbed.is_empty() {
    @turned_over = disturbed.turned_over
    warn_of(disturbed, before.design, @pie.design)
  }
}

// The notice goes as soon as its change is undone. Another change may follow at once, so that
// leaves it until it can have been read. Only a toast with a button can be taken away like this.
action warn_of(disturbed: Disturbance, before: Design, after: Design) {
  overlap if running

  await race(
    () => {
      _ = await toasts.show_with_button(disturbed.notice(), "OK", kind: :warning, duration: 0s)
    },
    () => { await until @pie.design == before },
    () => {
      await sleep(reading_time)
      await until @pie.design != after
    },
  )
}

// Another tab's save may not have been announced yet.
fn is_behind() -> Bool {
  @saved.read_again()
  @saved.value != @current.own
}

// Takes up what another tab has saved. Undo is forgotten, since it would erase that tab's work.
fn catch_up() {
  while is_behind() {
    own = copy @saved.value
    @current = Version.of_saved(own, await woven(:open(own)))
    @history = History()
    @turned_over.clear()
  }
}

fn flip_counterpart(clicked: Pie, crossing: Size) {
  found = matching.counterpart(clicked.outline(), crossing, @pie.outline()) else {
    step_to(none)
    return
  }

  var after: Pie = @pie
  after.flip(found)
  step_to(Version.of_change(after))
}

fn unflip_all() {
  var after: Pie = @pie
  after.unflip_all()
  step_to(Version.of_change(after))
}

// Every change ends here, with none if it was refused. Returns whether the pie is any different.
fn step_to(take next: Version?) -> ignorable Bool {
  is_same = next is some(version) and version.pie.design == @pie.design
  is_step = @history.change(edit @current, if is_same { none } else { next })
  if is_step { finish_step() }
  is_step
}

fn finish_step() {
  @turned_over.clear()
  save()
}

fn save() {
  if @current.own != @saved.value { @saved.set(@current.own) }
}
