// `check`, which reads the whole record and compares the pages with it.
part of store

// Verifies every text and every running total. Returns the words in all the latest texts.
pub fn Store.check(edit self) -> Int {
  claim every log: List<Entry> {
    if is_in_step(old self, log) and reads_back(log) { is_in_step(self, log) }
  }

  saved = @log.entries_after(Tip {})
  latest = latest_texts(saved)
  replaced = saved.filter(entry => latest[entry.meeting] != entry.text_at)
  if replaced.all(entry => @whole_text(entry) is not none) { return @check_latest(latest) }

  // Only a salvage will mend this record, so all that's wrong with it is reported at once.
  has_wrong_counts = @has_wrong_counts(latest)
  damaged = history.versions(saved).filter(version => @whole_text(version.entry) is none)
  fail Damage.replaced_texts(damaged.sorted_by(version => version.entry.meeting), has_wrong_counts)
}

// Returns where the log has each meeting's latest text, in the meetings' order.
fn latest_texts(saved: [Entry]) -> Map<Number, Number> {
  var latest = Map<Number, Number>()
  for entry in saved {
    if not (entry.is_lost and latest.has(entry.meeting)) { latest[entry.meeting] = entry.text_at }
  }

  latest
}

// Counts every meeting's latest text again, and compares each running total with the tree's.
fn Store.check_latest(edit self, latest: Map<Number, Number>) -> Int {
  @load(@page_numbers())

  var total = 0
  for meeting, text_at in latest {
    total += words.count(@read_text(meeting, text_at))
    if @tree.total(meeting) != total or @tree.slot(meeting).text_at != text_at {
      fail Damage.counts_mismatch
    }
  }

  total
}

// Whether the counts are wrong for any meeting before the first whose latest text is damaged.
// There's no recounting past that one.
fn Store.has_wrong_counts(edit self, latest: Map<Number, Number>) -> Bool {
  _ = @check_latest(latest) catch Damage(found) {
    match found {
      :counts_mismatch => return true
      :latest_text(_) => return false
      else => fail found
    }
  }

  false
}
