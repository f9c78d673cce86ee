// A file of the record, which a run opens once and keeps locked. The clerk can move another file to
// its name at any moment, so to open it again could mean writing to a file that was never read.
import io
import ./damage { Damage }

// One of the record's files, or its folder, was moved or replaced during this run.
pub data Replaced {}

// Does some work on a file or a folder that this run has already seen or made. No command removes
// one, so if it's missing by now, the clerk has moved it, and the disk isn't to blame.
pub fn expecting_in_place<T, E>(work: fn() -> T fails E | io.Error) -> T {
  work() catch io.Error { reason: :missing, .. } { fail Replaced {} }
}

// A name, and the file that it led to when it was opened.
pub type Identity { path: Path, stat: io.Stat }

pub type HeldFile {
  pub readonly file: io.File,
  pub readonly identity: Identity,
  // why it's only open for reading, as in a read-only backup
  pub readonly write_failure: io.Error?,
}

// Waits until no other run holds the file, by any name. Returns none if there's no such file.
// `already_held` is one that this run has, and so would wait for forever.
pub fn open(path: Path, already_held: Identity? = none) -> HeldFile? {
  // It changes nothing.
  claim never uses files except [files.read, io.open_to_write, io.File.lock]
  claim before io.open_to_write(create: creates) { not creates }

  held = open_either_way(path) catch cause {
    if cause.reason is :missing { return none }
    fail cause
  }

  if already_held is some(other) and other.stat.is_same_file(held.identity.stat) {
    fail Damage.same_file
  }

  // A network disk may refuse any other kind of lock on a file that's only open for reading.
  held.file.lock(shared: held.write_failure is not none)
  held
}

// Like `open`, for a file that this run has just seen, so that it's only missing if it was moved.
pub fn open_seen(path: Path) -> HeldFile { open(path) else fail Replaced {} }

fn open_either_way(path: Path) -> HeldFile {
  file = io.open_to_write(path, create: false) catch cause {
    if cause.reason is :missing { fail cause }
    return hold(path, io.open(path), cause)
  }

  hold(path, file, none)
}

// Makes a file that `open` found missing. It's new, so it needs no lock. Its name isn't synced.
pub fn create(path: Path) -> HeldFile { hold(path, io.open_to_write(path, durable: false), none) }

fn hold(path: Path, take file: io.File, write_failure: io.Error?) -> HeldFile {
  HeldFile { identity: Identity { path, stat: file.stat() }, file, write_failure }
}

pub fn Identity.check_in_place(self) {
  now = io.stat(@path) else fail Replaced {}
  if not now.is_same_file(@stat) { fail Replaced {} }
}

pub fn HeldFile.check_writable(self) {
  if @write_failure is some(cause) { fail cause }
}

// Even an open file counts as missing here, if it has been replaced.
pub fn HeldFile.sync(self) { expecting_in_place(() => @file.sync()) }

pub fn HeldFile.sync_name(self) { expecting_in_place(() => io.sync_parent(@identity.path)) }
