// The folder that has a record's two files: taking turns in it, and starting a record there.
import io
import ./change_log
import ./counts_file
import ./damage { Damage }
import ./held_file { Replaced }
import ./refusal { Refusal }

// Waits for any other run in this folder to end, and sees that the folder has a log.
pub fn lock(folder: Path, may_create: Bool = false) -> io.Lock {
  if may_create { io.make_folders(folder) }
  held = io.lock("{folder}/") catch io.Error { reason: :missing, .. } {
    if may_create { fail Replaced {} }
    fail Refusal.no_record
  }

  if io.stat(change_log.path_in(folder)) is none {
    if io.stat(counts_file.path_in(folder)) is not none { fail Damage.counts_mismatch }
    if not may_create { fail Refusal.no_record }
    change_log.create(folder) catch cause {
      is_moved_in = cause.reason is :exists and io.stat(change_log.path_in(folder)) is not none
      if is_moved_in or cause.reason is :missing { fail Replaced {} }
      fail cause
    }
  }

  held
}

// Whether two names are known to lead to one file. If either can't be looked up, that's left for
// whoever needs to open it.
pub fn is_linked(first: Path, second: Path) -> Bool {
  io.is_same_file(first, second) catch _ { false }
}
