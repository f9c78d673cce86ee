// `check`, which reads the whole record and compares the pages with it.
part of store

// Verifies every text and every running total. Returns the words in all the latest texts.
pub fn Store.check(edit self) -> Int {
  claim every log: List<Entry> {
    if is_in_step(old self, log) and reads_back(log) { is_in_step(self, log) }
  }

  saved = @log.entries_after(Tip {})
  var latest = Map<Number, Number>()
  for entry in saved {
    if not (entry.is_lost and latest.has(entry.meeting)) { latest[entry.meeting] = entry.text_at }
  }

  replaced = saved.filter(entry => latest[entry.meeting] != entry.text_at)
  if not replaced.any(entry => @whole_text(entry) is none) { return @check_latest(latest) }

  var has_wrong_counts = false
  {
    _ = @check_latest(latest) catch Damage.counts_mismatch { has_wrong_counts = true }
  } catch Damage.latest_text(_) {}  // It's named with the others.

  damaged = history.versions(saved).filter(version => @whole_text(version.entry) is none)
  fail Damage.replaced_texts(damaged.sorted_by(version => version.entry.meeting), has_wrong_counts)
}

// Counts every meeting's latest text again, and compares each running total with the tree's.
// `latest` has where those texts are, in the meetings' order.
fn Store.check_latest(edit self, latest: Map<Number, Number>) -> Int {
  @load(@page_numbers())

  var total = 0
  for meeting, text_at in latest {
    total += words.count(@read_text(meeting, text_at))
    if @tree.total(meeting) != total or @tree.slot(meeting).text_at != text_at {
      fail Damage.counts_mismatch
    }
  }

  total
}
