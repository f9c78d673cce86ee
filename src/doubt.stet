// A change that a salvage couldn't place, and the doubt that it leaves.
//
// A change whose header is lost no longer says which meeting it was for. If the meeting numbers
// around it show that it was an append, it keeps its place as a lost version. Any other is
// *unplaced*: it may have corrected any meeting that there was by then. It's left out of the new
// log, and that has three effects.
//
// - The changes after it move down, so the report says that numbers may have shifted.
// - A meeting with no whole text from after it may be out of date, and the report names that too.
// - An undo can't safely go back to a version from before it, as that might skip the lost text.
//   The report is long gone by then, so this has to be saved in the new log.
//
// For that, the salvage gives each entry that it keeps a *mark*, in its `doubted_through`. An undo
// goes by the mark of the meeting's last entry. An entry that's saved later has no mark, so the
// next correction or restore can be undone as usual.
//
// A later salvage carries the marks over. In case an entry has lost its header by then, the front
// of the log has the greatest mark of all, which stands in for that entry's own.
//
// If there's no telling where the old log ended, a correction may be missing from its very end. So
// every entry gets a mark that covers the whole new log.
import ./fenwick { Number }

// An unplaced change may have come after any entry up to this position, in the log that has the
// mark. It's 0 if there was no such change.
pub type Mark = Size

pub fn covers(mark: Mark, position: Size) -> Bool { position <= mark }

// The changes that one salvage leaves out.
pub type Unplaced {
  old_positions: List<Size> = [],  // in order
  meetings: Size = 0,              // that there may have been at the last of them
}

pub fn Unplaced.new() -> Unplaced { Unplaced {} }

// Adds the next change, which may have corrected any of this many meetings.
pub fn Unplaced.add(edit self, old_position: Size, meetings: Size) {
  @old_positions.push(old_position)
  @meetings = meetings
}

fn Unplaced.last(self) -> Size { @old_positions.last() else 0 }

// Whether one of them may have replaced the text that this meeting got at this old position.
pub fn Unplaced.may_have_replaced(self, meeting: Number, old_position: Size) -> Bool {
  meeting <= @meetings and old_position < @last()
}

// Returns the mark that an entry gets in the new log, if it had this one in the old.
pub fn Unplaced.new_mark(self, old_mark: Mark) -> Mark { @new_position(max(old_mark, @last())) }

// Returns where a point in the old log is in the new one.
fn Unplaced.new_position(self, old_position: Size) -> Size {
  left_out = @old_positions.partition_point(position => position <= old_position)
  old_position - left_out
}
