// How Undo and Redo move through the changes that have been made since the page was last idle. The
// kitchen lays one trail as changes are asked for, and the history another as they're carried out.

// The next to be undone or redone is last in its list. None stands for a step that's older than the
// trail, which is what Undo and Redo come to when they run off its ends.
pub type Trail<T: Copy> { done: List<T?> = [], undone: List<T?> = [] }

pub fn Trail.new<T: Copy>() -> Trail<T> { Trail {} }

pub fn Trail.add(edit self, take change: T) {
  @done.push(some(change))
  @undone.clear()
}

pub fn Trail.undo(edit self) { @undone.push(@done.pop() else none) }
pub fn Trail.redo(edit self) { @done.push(@undone.pop() else none) }

pub fn Trail.has_undone(self) -> Bool { not @undone.is_empty() }
pub fn Trail.next_to_undo(self) -> T? { @done.last() else none }
pub fn Trail.next_to_redo(self) -> T? { @undone.last() else none }

// The changes that haven't been undone, from the earliest.
pub fn Trail.changes(self) -> List<T> { @done.filter_map(change => change) }
