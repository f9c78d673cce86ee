// The folder that has a record's two files: taking turns in it, and starting a record there.
import io
import ./change_log
import ./counts_file
import ./damage { Damage }
import ./held_file { Replaced, expecting_in_place }
import ./refusal { Refusal }

// Waits for any other run in this folder to end, and sees that the folder has a log.
pub fn lock(folder: Path, may_create: Bool = false) -> io.Lock {
  held = if may_create {
    io.make_folders(folder)
    expecting_in_place(() => io.lock("{folder}/"))
  } else {
    io.lock("{folder}/") catch io.Error { reason: :missing, .. } { fail Refusal.no_record }
  }

  if not has_log(folder) {
    if io.stat(counts_file.path_in(folder)) is not none { fail Damage.counts_mismatch }
    if not may_create { fail Refusal.no_record }
    create_log(folder)
  }

  held
}

fn has_log(folder: Path) -> Bool { io.stat(change_log.path_in(folder)) is not none }

fn create_log(folder: Path) {
  expecting_in_place(() => change_log.create(folder)) catch io.Error(cause) {
    // A log has just been moved in, unless the name is only taken by a link that leads nowhere.
    if cause.reason is :exists and has_log(folder) { fail Replaced {} }
    fail cause
  }
}

// Whether two names are known to lead to one file. If either can't be looked up, that's left for
// whoever needs to open it.
pub fn is_linked(first: Path, second: Path) -> Bool {
  io.is_same_file(first, second) catch _ { false }
}
