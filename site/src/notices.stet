// What the kitchen tells the baker, and how long each notice stays.
import widgets/toasts
import ./changes { Change }
import ./design { Design }
import ./disturbance { Disturbance }

const reading_time = 10s

pub fn warn_of_refusal(change: Change) { toasts.show(change.refusal(), kind: :warning) }

pub fn warn_of_link() {
  toasts.show("This pie is from a link. If you change it, it will replace your own.", duration: 10s)
}

pub fn warn_of_no_room() {
  toasts.show(
    "There's no room for your saved pie. If you change this one, it will replace it.",
    kind: :error,
    duration: 0s,
  )
}

// The notice goes as soon as its change is undone. Another change may follow at once, so that
// leaves it until it can have been read. Only a toast with a button can be taken away like this.
pub action warn_of_flips(
  disturbed: Disturbance,
  before: Design,
  after: Design,
  is_showing: later live fn(Design) -> Bool,
) {
  overlap if running

  await race(
    () => {
      _ = await toasts.show_with_button(disturbed.notice(), "OK", kind: :warning, duration: 0s)
    },
    () => { await until is_showing(before) },
    () => {
      await sleep(reading_time)
      await until not is_showing(after)
    },
  )
}
