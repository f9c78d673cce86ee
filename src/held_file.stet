// A file of the record, which a run opens once and keeps. The clerk can move another file to its
// name at any moment, so to open it again could mean writing to a file that was never read.
import io

// One of the record's files, or its folder, was moved or replaced during this run.
pub data Replaced {}

// A name, and the file that it led to when it was opened.
pub type Identity { path: Path, stat: io.Stat }

pub type HeldFile {
  pub readonly file: io.File,
  pub readonly identity: Identity,
  // why it's only open for reading, as in a read-only backup
  pub readonly write_failure: io.Error?,
}

// Returns none if there's no such file.
pub fn open(path: Path) -> HeldFile? {
  // It changes nothing.
  claim never uses files except [files.read, io.open_to_write]
  claim before io.open_to_write(create: creates) { not creates }

  file = io.open_to_write(path, create: false) catch cause {
    if cause.reason is :missing { return none }
    return hold(path, io.open(path) catch io.Error { reason: :missing, .. } { return none }, cause)
  }

  hold(path, file, none)
}

// Like `open`, but makes the file if it's missing. Its name isn't synced.
pub fn create(path: Path) -> HeldFile { hold(path, io.open_to_write(path, durable: false), none) }

fn hold(path: Path, take file: io.File, write_failure: io.Error?) -> HeldFile {
  HeldFile { identity: Identity { path, stat: file.stat() }, file, write_failure }
}

pub fn Identity.check_in_place(self) {
  now = io.stat(@path) else fail Replaced {}
  if not now.is_same_file(@stat) { fail Replaced {} }
}

pub fn HeldFile.check_writable(self) {
  if @write_failure is some(cause) { fail cause }
}

pub fn HeldFile.sync(self) {
  @file.sync() catch io.Error { reason: :missing, .. } { fail Replaced {} }
}

pub fn HeldFile.sync_name(self) {
  io.sync_parent(@identity.path) catch io.Error { reason: :missing, .. } { fail Replaced {} }
}
