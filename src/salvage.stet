// Makes a sound record in a new folder from what can still be read of another's log.
import io
import ./change_log { Header, Tip, first_entry_at, header_size }
import ./counts_file
import ./damage { Damage }
import ./entries { Entry }
import ./held_file { Replaced, expecting_in_place }
import ./record_folder
import ./refusal { Refusal }
import ./remains { Remains }
import ./rescue { Rescue, Step }
import ./sifting

// Why the new folder is refused.
pub type UnfitFolder =
  | not_separate      // The salvage would write to the record that it reads.
  | has_other_record  // It would write over another record.

// Gives `new` its log, unless it has just that one already. Its counts are built when it's opened.
pub fn make_log(folder: Path, new: Path) -> Rescue {
  // It only writes in the new folder, and only once that's been found to be apart from the old one.
  claim never uses files except [
    files.read,
    io.lock,
    io.File.lock,
    io.File.unlock,
    io.make_folders,
    held_file.open,
    change_log.create,
    change_log.create_with,
  ]
  claim change_log.create never called
  claim before io.make_folders(made, _) {
    identical(made, new) and overlaps(folder, new) returned false
  }

  // It never writes over a log.
  claim before change_log.create_with(place, _, _) {
    identical(place, new)
      and overlaps(folder, new) returned false
      and last io.stat_no_follow(change_log.path_in(new)) returned none
  }

  if overlaps(folder, new) { fail UnfitFolder.not_separate }
  lock = record_folder.lock(folder)
  source = remains.open(change_log.path_in(folder))
  if source.tip == Tip {} { fail Refusal.no_record }
  found = sifting.own_entries(source.find_entries(), source.tip, source.size)

  // Saved texts never move, so they can be copied without the locks. If this kept them while it
  // waited for the new record's, two salvages could wait for each other forever.
  source.unlock()
  _ = take lock

  plan = rescue.plan(found, source.tip, source.greatest_mark)
  if plan.steps.all(step => step.source is none) { fail Damage.nothing_left }
  io.make_folders(new)
  expecting_in_place(() => put_log(new, plan, source)) catch io.Error { reason: :exists, .. } {
    fail Replaced {}  // The folder had no log when this began to write one.
  }

  plan
}

// Whether writing in `new` could change something in `folder`.
fn overlaps(folder: Path, new: Path) -> Bool {
  // Counts that can't be looked up mustn't stop a salvage, which doesn't need them.
  io.is_within(new, folder)
    or io.is_same_file(new, folder)
    or io.is_same_file(change_log.path_in(new), change_log.path_in(folder))
    or record_folder.is_linked(change_log.path_in(new), counts_file.path_in(folder))
    or record_folder.is_linked(counts_file.path_in(new), change_log.path_in(folder))
    or record_folder.is_linked(counts_file.path_in(new), counts_file.path_in(folder))
}

fn put_log(new: Path, plan: Rescue, source: Remains) {
  _lock = io.lock("{new}/")
  path = change_log.path_in(new)

  // This comes first, or a record that's moved in could look like counts with no log.
  has_counts = io.stat_no_follow(counts_file.path_in(new)) is not none
  if io.stat_no_follow(path) is some(there) {
    if there.kind != :file or not has_just(path, plan, source) { fail UnfitFolder.has_other_record }
  } else {
    if has_counts { fail UnfitFolder.has_other_record }
    change_log.create_with(new, headers_for(plan), index => text_for(plan.steps[index], source))
  }
}

// Whether the log at this path is sound, and has the plan's steps and no others.
fn has_just(path: Path, plan: Rescue, source: Remains) -> Bool {
  {
    log = change_log.open(path)
    saved = log.entries_after(Tip {})
    if saved != headers_for(plan).map(header => header.entry) { return false }
    for i, entry in saved {
      if log.text(entry.text_at) != text_for(plan.steps[i], source) { return false }
    }

    true
  } catch Damage.log(_) {
    false
  }
}

// Lays the steps out as a log. The saved differences can't be reused, as they count lost texts.
fn headers_for(plan: Rescue) -> List<Header> {
  var headers = List<Header>(), end: Size = first_entry_at
  for i, step in plan.steps {
    entry = Entry {
      position: i + 1,
      meeting: step.meeting,
      words: step.words,
      change: :append(0),  // It's worked out below.
      text_at: end + header_size,
      is_lost: step.source is none,
      is_undo: step.is_undo,
      doubted_through: plan.marks[i],
    }

    header = match step.source {
      some(found) => Header { ..found.header, entry }
      none => Header.of(entry, "")
    }

    end = entry.text_at + header.text_size
    headers.push(header)
  }

  for i, entry in entries.with_right_changes(headers.map(header => header.entry)) {
    headers[i].entry = entry
  }

  headers
}

// Texts are read a second time, so that only one has to fit in memory.
fn text_for(step: Step, source: Remains) -> Text {
  some(found) = step.source else return ""
  source.text_again(found.header)
}
