// The storage engine: a folder with the log in one file and the Fenwick tree's pages in another.
//
// A change is saved as soon as it's in the log. `save_counts` writes the pages afterward, and if it
// doesn't finish, the next `open` does that work again.
//
// This file opens the store, and answers for the latest totals and texts. Its parts do the rest.
part store_recovery, store_pages, store_changes, store_check, store_versions
part store_model, store_proofs

import io
import ./change_log { ChangeLog, ReadOnly, Tip }
import ./counts_file { CountsFile }
import ./damage { Damage }
import ./entries { Entry, counts_after, is_valid_log, texts_after }
import ./fenwick { Number }
import ./held_file
import ./history { Ordinal, Version }
import ./pages { Page }
import ./record_folder
import ./refusal { Refusal }
import ./tree { Tree }
import ./words

pub type Store {
  lock: io.Lock,  // keeps other runs out of the folder until the store is dropped
  log: ChangeLog,
  counts: CountsFile,
  tree: Tree = Tree {},         // the pages loaded so far, each up to date with the whole log
  unsaved: Set<Size> = Set(),   // the pages that `save_counts` has to write
  read_only: ReadOnly? = none,  // why a recovery couldn't confirm the tip
}

// Opens the record, and recovers it if a run was interrupted. It waits for any other run to end.
pub fn open(folder: Path, may_create: Bool = false) -> Store {
  // Neither file is opened until other runs are kept out.
  claim before io.open(_) { io.lock(shared: false) returned _ }
  claim before io.open_to_write(_, _, _) { io.lock(shared: false) returned _ }
  claim before held_file.open(_, _) { io.lock(shared: false) returned _ }

  // Another folder can have the same files, so neither is read until it has been locked too.
  claim before Tip.read(file, _) { io.File.lock(file) returned _ }
  claim every log: List<Entry> {
    if succeeds and opened_on(log) and reads_back(log) { is_in_step(result, log) }
  }

  lock = record_folder.lock(folder, may_create)

  // Opening the counts would show this too, but not if the log is damaged.
  if record_folder.is_linked(change_log.path_in(folder), counts_file.path_in(folder)) {
    fail Damage.same_file
  }

  log_file = change_log.open(change_log.path_in(folder))
  counts = counts_file.open(counts_file.path_in(folder), log_file.identity())
  var store = Store { lock, log: log_file, counts }

  // This can't wait until a page is loaded, as by then new entries may have caught up with it.
  store.check_reach()
  store.recover()
  if store.meetings() == 0 and not may_create { fail Refusal.no_record }
  store
}

pub fn Store.meetings(self) -> Size { @log.tip.meetings }

fn Store.check_has(self, meeting: Number) {
  if meeting > @meetings() { fail Refusal.no_such_meeting(meeting, @meetings()) }
}

// Returns the words in this meeting and all those before it.
pub fn Store.total(edit self, meeting: Number) -> Int {
  // It reads no more pages than the meeting's number has binary digits.
  claim CountsFile.read_page.calls.size <= meeting.bit_width()
  claim every log: List<Entry> {
    if succeeds and is_in_step(old self, log) and reads_back(log) {
      is_in_step(self, log)
        and meeting <= counts_after(log).size
        and result == counts_after(log)[..meeting].sum()
    }
  }

  @check_has(meeting)
  @load(tree.pages_for_total(meeting))
  @tree.total(meeting)
}

// Returns a meeting's latest text.
pub fn Store.text(edit self, meeting: Number) -> Text {
  claim every log: List<Entry> {
    if is_in_step(old self, log) and reads_back(log) {
      is_in_step(self, log) and if succeeds { read_latest_text(log, meeting, result) }
    }
  }

  @check_has(meeting)
  @load([pages.page_of(meeting)])
  @read_text(meeting, @tree.slot(meeting).text_at)
}

fn Store.read_text(self, meeting: Number, text_at: Number) -> Text {
  @log.text(text_at) catch Damage.log(at) {
    if at == text_at { fail Damage.latest_text(meeting) }
    fail Damage.latest_header(at)
  }
}
