// Lemmas for the claims on `Tree.replay`.
part of tree

proof fn applying_keeps_pages_recoverable(
  was: Tree,
  now: Tree,
  log: [Entry],
  checkpoint: Int,
  done: Int,
  meetings: Size,
) {
  require 0 <= checkpoint <= done < log.size <= 1 << 48,
    is_valid_log(log),
    counts_after(log).size <= meetings
  require is_recoverable(was, log, checkpoint), is_recoverable(was, log, done)
  require is_applied(was, now, log[done], meetings)
  claim is_recoverable(now, log, checkpoint) and is_recoverable(now, log, done + 1)

  entry = log[done]
  counts = counts_after(log[..done])
  entries.meetings_only_grow(log, done)
  prove every number, page in now.pages {
    if page.position <= done and not may_change(entry.meeting, entry.change, number, meetings) {
      is_right_after(page, log[..done + 1])
    }
  } by {
    other_pages_stay_right(page, counts, texts_after(log[..done]), entry, meetings)
  }
}

proof fn other_pages_stay_right(
  page: Page,
  counts: [Int],
  texts: [Int],
  entry: Entry,
  meetings: Size,
) {
  require matches(page, counts),
    counts.size <= meetings,
    not may_change(entry.meeting, entry.change, page.number, meetings)
  require is_right_change(counts, entry.meeting, entry.words, entry.change)
  require pages.points_to(page, texts), texts.size == counts.size
  claim matches(page, entries.with_meeting(counts, entry.meeting, entry.words))
  claim pages.points_to(page, entries.with_meeting(texts, entry.meeting, entry.text_at))
}
