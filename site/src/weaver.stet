// Weaves in a worker, so that the page goes on answering.
import worker
import ./changes { Change }
import ./pie { Pie }

// Returns none if there's no room for the result.
pub fn pie_after(take before: Pie, change: Change) -> Pie? {
  found = await worker.run(() => changes.pie_after(before, change))

  // If the worker couldn't be loaded, the page does the work itself.
  found else changes.pie_after(before, change)
}
