// Keeps the baker's own design in the browser, where their other tabs share it.
import storage
import ./design { Design }
import ./patterns { Pattern }

pub helper saved_design(on.outside_change) {
  live slot = storage.slot("design", first_design(), on.outside_change: on.outside_change())

  pub live design = @slot.value

  // This looks again, since another tab's save may not have been announced yet.
  pub fn differs_from(own: Design) -> Bool {
    @slot.read_again()
    @slot.value != own
  }

  pub fn save(own: Design) {
    if own != @slot.value { @slot.set(own) }
  }
}

fn first_design() -> Design { Design { lines: Pattern.rosette.lines() } }
