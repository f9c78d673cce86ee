// Appends and corrections, and the search for stale pages that comes before each.
part of store

// What an append or a correction did.
pub data Receipt {
  is_new: Bool,  // false if the meeting already had just that text
  words: Int,
  words_before: Int? = none,  // in the text that it replaced
}

// What a correction did that may have named the version to replace.
pub type Correction =
  | made(Receipt)
  | had_already(version: Int)  // It's a repeat of the one that made this version.

// Adds the next meeting. To repeat an append that was saved does nothing.
pub fn Store.append(edit self, meeting: Number, text: Str) -> Receipt {
  claim ChangeLog.append.calls.size <= 1
  claim if succeeds { result.words == words.count(text) }
  claim if succeeds { says_what_was_saved(result, meeting, text, old self, self) }

  claim before ChangeLog.append(_, number, saved_words, saved_change, _) {
    is_safe_to_save(old self, number, saved_words, saved_change)
  }

  claim if succeeds { old @read_only is none }

  // Only the next meeting is ever added, so a repeat isn't recorded twice.
  claim before ChangeLog.append(_, _, _, _, _) { meeting == old @log.tip.meetings + 1 }
  claim before ChangeLog.append(is_undo: marked) { not marked }

  if meeting > @meetings() + 1 { fail Refusal.not_next(meeting, @meetings()) }
  @check_tip_confirmed()
  @mend_stale_pages(meeting)
  if meeting <= @meetings() {
    if @text(meeting) != text { fail Refusal.has_other_text(meeting) }
    return Receipt { is_new: false, words: words.count(text) }
  }

  @commit(meeting, text)
}

// Replaces a meeting's text. If `replaces` is given, it has to be the meeting's last version.
pub fn Store.correct(
  edit self,
  meeting: Number,
  text: Str,
  replaces: Ordinal? = none,
) -> Correction {
  claim ChangeLog.append.calls.size <= 1
  claim if succeeds and result is :made(receipt) {
    says_what_was_saved(receipt, meeting, text, old self, self)
  }

  claim if succeeds and result is :had_already(_) {
    ChangeLog.append never called and every log: List<Entry> {
      if is_in_step(old self, log) { is_in_step(self, log) }
    }
  }

  claim before ChangeLog.append(_, number, saved_words, saved_change, _) {
    is_safe_to_save(old self, number, saved_words, saved_change)
  }

  claim if succeeds { old @read_only is none }
  claim before ChangeLog.append(is_undo: marked) { not marked }

  // An old correction never undoes a newer one.
  claim before ChangeLog.append(_, _, _, _, _) {
    if replaces is some(named) {
      any ChangeLog.entries_after(_, start) returned log {
        start == Tip {} and history.entries_for(log, meeting).size == named
      }
    }
  }

  some(version) = replaces else return :made(@save_correction(meeting, text))
  @check_has(meeting)
  @check_tip_confirmed()
  own = @log.entries_after(Tip {}).filter(entry => entry.meeting == meeting)
  if version == own.size { return :made(@save_correction(meeting, text)) }
  if own.get(version) is some(next)
      and not next.is_lost
      and @whole_text(next) is some(saved)
      and saved == text {
    return :had_already(version + 1)
  }

  fail Refusal.not_last_version(meeting, version, own.size)
}

// Saves the text as the meeting's next version, unless it's the latest text already.
fn Store.save_correction(edit self, meeting: Number, text: Str, is_undo: Bool = false) -> Receipt {
  claim ChangeLog.append.calls.size <= 1
  claim if succeeds { result.words == words.count(text) }
  claim if succeeds { says_what_was_saved(result, meeting, text, old self, self) }

  claim before ChangeLog.append(_, number, saved_words, saved_change, _) {
    is_safe_to_save(old self, number, saved_words, saved_change)
  }

  claim if succeeds { old @read_only is none }

  // It's only saved if the latest text is different or damaged, so a repeat isn't recorded twice.
  claim before ChangeLog.append(_, _, _, _, _) {
    Store.text(_, meeting) failed Damage.latest_text(_)
      or Store.text(_, meeting) failed Damage.latest_header(_)
      or (last Store.text(_, meeting) returned latest and latest != text)
  }

  claim before ChangeLog.append(_, number, is_undo: marked) {
    number == meeting and marked == is_undo
  }

  @check_has(meeting)
  @check_tip_confirmed()
  @mend_stale_pages(meeting)

  // A stale page may point to a text that was replaced, and then the correction would be dropped.
  var is_same = @has_text(meeting, text)
  if is_same and @log.is_replaced(@tree.slot(meeting).text_at) {
    @rebuild()
    is_same = @has_text(meeting, text)
  }

  if is_same { return Receipt { is_new: false, words: words.count(text) } }
  @commit(meeting, text, is_undo)
}

// A text that's damaged isn't the same, so a correction can replace it.
fn Store.has_text(edit self, meeting: Number, text: Str) -> Bool {
  (@text(meeting) == text) catch Damage.latest_text(_) | Damage.latest_header(_) { false }
}

// Rebuilds the pages if those behind a change to this meeting disagree with the log. A page that
// missed a write still has a good checksum, and a change would spread its mistake to other pages.
fn Store.mend_stale_pages(edit self, meeting: Number) {
  claim every log: List<Entry> {
    if is_in_step(old self, log) and reads_back(log) { is_in_step(self, log) }
  }

  slots = tree.slots_behind_change(meeting, @meetings())
  @load(slots.flat_map(slot => tree.pages_for_change(slot, @meetings())))
  if slots.any(slot => @disagrees_with_log(slot)) { @rebuild() }
}

// A damaged header shows nothing about the pages, and mustn't stop a correction.
fn Store.disagrees_with_log(self, meeting: Number) -> Bool {
  @log.words(@tree.slot(meeting).text_at) is some(saved) and saved != @tree.words_in(meeting)
}

fn Store.commit(edit self, meeting: Number, text: Str, is_undo: Bool = false) -> Receipt {
  claim ChangeLog.append.calls.size <= 1
  claim if succeeds { result.words == words.count(text) }
  claim if succeeds { says_what_was_saved(result, meeting, text, old self, self) }

  // This holds even if the run then fails or is killed.
  claim before ChangeLog.append(_, number, saved_words, saved_change, saved_text) {
    saved_words == words.count(saved_text)
      and is_safe_to_save(old self, number, saved_words, saved_change)
  }

  claim before ChangeLog.append(_, number, is_undo: marked) {
    number == meeting and marked == is_undo
  }

  count = words.count(text)
  @load(tree.pages_for_change(meeting, @meetings()))
  change = @tree.change_for(meeting, count, @meetings())

  // The pages are read first, so that nothing can fail once the entry has been saved.
  changed = tree.pages_changed_by(meeting, change, @meetings())
  @load(changed)
  spec was = self
  prove every log: List<Entry> {
    if is_in_step(old self, log) and reads_back(log) {
      is_in_step(was, log) and entries.is_right_change(counts_after(log), meeting, count, change)
    }
  }

  entry = @log.append(meeting, count, change, text, is_undo)
  @tree.replay([entry], @meetings())
  @unsaved.extend(changed)
  prove every log: List<Entry> {
    if is_in_step(old self, log) and reads_back(log) and log.size < 1 << 48 {
      is_in_step(self, log + [entry])
    }
  } by {
    new_entry_can_be_replayed(was, log, entry, @log.tip)
    prove tree.are_current(@tree, log + [entry], log.size + 1)
    new_entry_keeps_store_in_step(was, self, log, entry)
  }

  words_before = if change is :correct(difference) { some(count - difference) } else { none }
  Receipt { is_new: true, words: count, words_before }
}
