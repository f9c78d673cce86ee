// The storage engine: a folder with the log in one file and the Fenwick tree's pages in another.
//
// A change is saved as soon as it's in the log. `save_counts` writes the pages afterward, and if it
// doesn't finish, the next `open` does that work again.
part store_model, store_pages, store_proofs, store_recovery, store_versions

import io
import ./change_log { ChangeLog, ReadOnly, Tip }
import ./counts_file { CountsFile }
import ./damage { Damage }
import ./entries { Entry, counts_after, is_valid_log, texts_after }
import ./fenwick { Number }
import ./held_file
import ./history { Ordinal, Version }
import ./pages { Page }
import ./record_folder
import ./refusal { Refusal }
import ./tree { Tree }
import ./words

pub type Store {
  lock: io.Lock,  // keeps other runs out of the folder until the store is dropped
  log: ChangeLog,
  counts: CountsFile,
  tree: Tree = Tree {},         // the pages loaded so far, each up to date with the whole log
  unsaved: Set<Size> = Set(),   // the pages that `save_counts` has to write
  read_only: ReadOnly? = none,  // why a recovery couldn't confirm the tip
}

// What an append or a correction did.
pub data Receipt {
  is_new: Bool,  // false if the meeting already had just that text
  words: Int,
  words_before: Int? = none,  // in the text that it replaced
}

// Opens the record, and recovers it if a run was interrupted. It waits for any other run to end.
pub fn open(folder: Path, may_create: Bool = false) -> Store {
  // Neither file is opened until other runs are kept out.
  claim before io.open(_) { io.lock(shared: false) returned _ }
  claim before io.open_to_write(_, _, _) { io.lock(shared: false) returned _ }
  claim before held_file.open(_, _) { io.lock(shared: false) returned _ }

  // Another folder can have the same files, so neither is read until it has been locked too.
  claim before Tip.read(file, _) { io.File.lock(file) returned _ }
  claim every log: List<Entry> {
    if succeeds and opened_on(log) and reads_back(log) { is_in_step(result, log) }
  }

  lock = record_folder.lock(folder, may_create)

  // Opening the counts would show this too, but not if the log is damaged.
  if record_folder.is_linked(change_log.path_in(folder), counts_file.path_in(folder)) {
    fail Damage.same_file
  }

  log_file = change_log.open(change_log.path_in(folder))
  counts = counts_file.open(counts_file.path_in(folder), log_file.identity())
  var store = Store { lock, log: log_file, counts }

  // This can't wait until a page is loaded, as by then new entries may have caught up with it.
  store.check_reach()
  store.recover()
  if store.meetings() == 0 and not may_create { fail Refusal.no_record }
  store
}

// Rebuilds the pages if those behind a change to this meeting disagree with the log. A page that
// missed a write still has a good checksum, and a change would spread its mistake to other pages.
fn Store.mend_stale_pages(edit self, meeting: Number) {
  claim every log: List<Entry> {
    if is_in_step(old self, log) and reads_back(log) { is_in_step(self, log) }
  }

  slots = tree.slots_behind_change(meeting, @meetings())
  @load(slots.flat_map(slot => tree.pages_for_change(slot, @meetings())))
  if slots.any(slot => @disagrees_with_log(slot)) { @rebuild() }
}

// A damaged header shows nothing about the pages, and mustn't stop a correction.
fn Store.disagrees_with_log(self, meeting: Number) -> Bool {
  @log.words(@tree.slot(meeting).text_at) is some(saved) and saved != @tree.words_in(meeting)
}

pub fn Store.meetings(self) -> Size { @log.tip.meetings }

fn Store.check_has(self, meeting: Number) {
  if meeting > @meetings() { fail Refusal.no_such_meeting(meeting, @meetings()) }
}

// Returns the words in this meeting and all those before it.
pub fn Store.total(edit self, meeting: Number) -> Int {
  // It reads no more pages than the meeting's number has binary digits.
  claim CountsFile.read_page.calls.size <= meeting.bit_width()
  claim every log: List<Entry> {
    if succeeds and is_in_step(old self, log) and reads_back(log) {
      is_in_step(self, log)
        and meeting <= counts_after(log).size
        and result == counts_after(log)[..meeting].sum()
    }
  }

  @check_has(meeting)
  @load(tree.pages_for_total(meeting))
  @tree.total(meeting)
}

// Returns a meeting's latest text.
pub fn Store.text(edit self, meeting: Number) -> Text {
  claim every log: List<Entry> {
    if is_in_step(old self, log) and reads_back(log) {
      is_in_step(self, log) and if succeeds { read_latest_text(log, meeting, result) }
    }
  }

  @check_has(meeting)
  @load([pages.page_of(meeting)])
  @read_text(meeting, @tree.slot(meeting).text_at)
}

fn Store.read_text(self, meeting: Number, text_at: Number) -> Text {
  @log.text(text_at) catch Damage.log(at) {
    if at == text_at { fail Damage.latest_text(meeting) }
    fail Damage.latest_header(at)
  }
}

// Verifies every text and every running total. Returns the words in all the latest texts.
pub fn Store.check(edit self) -> Int {
  claim every log: List<Entry> {
    if is_in_step(old self, log) and reads_back(log) { is_in_step(self, log) }
  }

  saved = @log.entries_after(Tip {})
  var latest = Map<Number, Number>()
  for entry in saved {
    if not (entry.is_lost and latest.has(entry.meeting)) { latest[entry.meeting] = entry.text_at }
  }

  replaced = saved.filter(entry => latest[entry.meeting] != entry.text_at)
  if not replaced.any(entry => @whole_text(entry) is none) { return @check_latest(latest) }

  var has_wrong_counts = false
  {
    _ = @check_latest(latest) catch Damage.counts_mismatch { has_wrong_counts = true }
  } catch Damage.latest_text(_) {}  // It's named with the others.

  damaged = history.versions(saved).filter(version => @whole_text(version.entry) is none)
  fail Damage.replaced_texts(damaged.sorted_by(version => version.entry.meeting), has_wrong_counts)
}

// Counts every meeting's latest text again, and compares each running total with the tree's.
// `latest` has where those texts are, in the meetings' order.
fn Store.check_latest(edit self, latest: Map<Number, Number>) -> Int {
  @load(@page_numbers())

  var total = 0
  for meeting, text_at in latest {
    total += words.count(@read_text(meeting, text_at))
    if @tree.total(meeting) != total or @tree.slot(meeting).text_at != text_at {
      fail Damage.counts_mismatch
    }
  }

  total
}

// Adds the next meeting. To repeat an append that was saved does nothing.
pub fn Store.append(edit self, meeting: Number, text: Str) -> Receipt {
  claim ChangeLog.append.calls.size <= 1
  claim if succeeds { result.words == words.count(text) }
  claim if succeeds { is_true(result, meeting, text, old self, self) }

  claim before ChangeLog.append(_, number, saved_words, saved_change, _) {
    is_safe_to_save(old self, number, saved_words, saved_change)
  }

  claim if succeeds { old @read_only is none }

  // Only the next meeting is ever added, so a repeat isn't recorded twice.
  claim before ChangeLog.append(_, _, _, _, _) { meeting == old @log.tip.meetings + 1 }
  claim before ChangeLog.append(is_undo: marked) { not marked }

  if meeting > @meetings() + 1 { fail Refusal.not_next(meeting, @meetings()) }
  @check_tip_confirmed()
  @mend_stale_pages(meeting)
  if meeting <= @meetings() {
    if @text(meeting) != text { fail Refusal.has_other_text(meeting) }
    return Receipt { is_new: false, words: words.count(text) }
  }

  @commit(meeting, text)
}

// Replaces a meeting's text. To repeat a correction that was saved does nothing.
pub fn Store.correct(edit self, meeting: Number, text: Str, is_undo: Bool = false) -> Receipt {
  claim ChangeLog.append.calls.size <= 1
  claim if succeeds { result.words == words.count(text) }
  claim if succeeds { is_true(result, meeting, text, old self, self) }

  claim before ChangeLog.append(_, number, saved_words, saved_change, _) {
    is_safe_to_save(old self, number, saved_words, saved_change)
  }

  claim if succeeds { old @read_only is none }

  // It's only saved if the latest text is different or damaged, so a repeat isn't recorded twice.
  claim before ChangeLog.append(_, _, _, _, _) {
    Store.text(_, meeting) failed Damage.latest_text(_)
      or Store.text(_, meeting) failed Damage.latest_header(_)
      or (last Store.text(_, meeting) returned latest and latest != text)
  }

  claim before ChangeLog.append(_, number, is_undo: marked) {
    number == meeting and marked == is_undo
  }

  @check_has(meeting)
  @check_tip_confirmed()
  @mend_stale_pages(meeting)

  // A stale page may point to a text that was replaced, and then the correction would be dropped.
  var is_same = @has_text(meeting, text)
  if is_same and @log.is_replaced(@tree.slot(meeting).text_at) {
    @rebuild()
    is_same = @has_text(meeting, text)
  }

  if is_same { return Receipt { is_new: false, words: words.count(text) } }
  @commit(meeting, text, is_undo)
}

// A text that's damaged isn't the same, so a correction can replace it.
fn Store.has_text(edit self, meeting: Number, text: Str) -> Bool {
  (@text(meeting) == text) catch Damage.latest_text(_) | Damage.latest_header(_) { false }
}

fn Store.commit(edit self, meeting: Number, text: Str, is_undo: Bool = false) -> Receipt {
  claim ChangeLog.append.calls.size <= 1
  claim if succeeds { result.words == words.count(text) }
  claim if succeeds { is_true(result, meeting, text, old self, self) }

  // This holds even if the run then fails or is killed.
  claim before ChangeLog.append(_, number, saved_words, saved_change, saved_text) {
    saved_words == words.count(saved_text)
      and is_safe_to_save(old self, number, saved_words, saved_change)
  }

  claim before ChangeLog.append(_, number, is_undo: marked) {
    number == meeting and marked == is_undo
  }

  count = words.count(text)
  @load(tree.pages_for_change(meeting, @meetings()))
  change = @tree.change_for(meeting, count, @meetings())

  // The pages are read first, so that nothing can fail once the entry has been saved.
  changed = tree.pages_changed_by(meeting, change, @meetings())
  @load(changed)
  spec was = self
  prove every log: List<Entry> {
    if is_in_step(old self, log) and reads_back(log) {
      is_in_step(was, log) and entries.is_right_change(counts_after(log), meeting, count, change)
    }
  }

  entry = @log.append(meeting, count, change, text, is_undo)
  @tree.replay([entry], @meetings())
  @unsaved.extend(changed)
  prove every log: List<Entry> {
    if is_in_step(old self, log) and reads_back(log) and log.size < 1 << 48 {
      is_in_step(self, log + [entry])
    }
  } by {
    new_entry_can_be_replayed(was, log, entry, @log.tip)
    prove tree.are_current(@tree, log + [entry], log.size + 1)
    new_entry_keeps_store_in_step(was, self, log, entry)
  }

  words_before = if change is :correct(difference) { some(count - difference) } else { none }
  Receipt { is_new: true, words: count, words_before }
}
