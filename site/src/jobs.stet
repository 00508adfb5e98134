// What the kitchen can be asked to do, and what it has been asked since it was last idle.
import ./changes { Change }
import ./design { Line, PieceCm }
import ./pie { Pie }
import ./trail { Trail }

// A flip has the pie that was clicked on, since a job ahead of it may move and renumber the
// crossings.
pub type Job =
  | change(Change)
  | flip(on: Frozen<Pie>, crossing: Size)
  | unflip_all
  | set_longest_piece(PieceCm)
  | undo
  | redo
  | catch_up

// This follows each press as it's made, so the page needn't wait to show what's been undone.
pub type Asked { trail: Trail<Job> = Trail(), pub readonly has_link: Bool = false }

pub fn Asked.new() -> Asked { Asked {} }

pub fn Asked.add(edit self, take job: Job) {
  if job is :change(:open(_)) { @has_link = true }
  match job {
    :undo => @trail.undo()
    :redo => if @trail.has_undone() { @trail.redo() }
    :catch_up => {}
    else => @trail.add(job)
  }
}

// Whether there's any change that no Undo takes back.
pub fn Asked.has_changes(self) -> Bool { not @trail.changes().is_empty() }

// The drawn lines that no Undo takes back.
pub fn Asked.lines(self) -> List<Line> {
  @trail.changes().filter_map(job => if job is :change(:add(line)) { line } else { none })
}
