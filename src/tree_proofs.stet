// Lemmas for the claims on `Tree.replay`.
part of tree

proof fn applying_keeps_pages_recoverable(
  was: Tree,
  now: Tree,
  log: [Entry],
  checkpoint: Int,
  done: Int,
  meetings: Size,
) {
  require 0 <= checkpoint <= done < log.size <= 1 << 48,
    is_valid_log(log),
    counts_after(log).size <= meetings
  require is_recoverable(was, log, checkpoint), is_recoverable(was, log, done)
  require is_applied(was, now, log[done], meetings)
  claim is_recoverable(now, log, checkpoint) and is_recoverable(now, log, done + 1)

  entry = log[done]
  counts = counts_after(log[..done])
  entries.meetings_only_grow(log, done)
  prove every number, page in now.pages {
    if page.position <= done and not may_change(entry.meeting, entry.change, number, meetings) {
      is_right_after(page, log[..done + 1])
    }
  } by {
    other_pages_stay_right(page, counts, texts_after(log[..done]), entry, meetings)
  }
}

proof fn other_pages_stay_right(
  page: Page,
  counts: [Int],
  texts: [Int],
  entry: Entry,
  meetings: Size,
) {
  require matches(page, counts),
    counts.size <= meetings,
    not may_change(entry.meeting, entry.change, page.number, meetings)
  require is_right_change(counts, entry.meeting, entry.words, entry.change)
  require pages.points_to(page, texts), texts.size == counts.size
  claim matches(page, entries.with_meeting(counts, entry.meeting, entry.words))
  claim pages.points_to(page, entries.with_text(texts, entry))
}

proof fn applying_keeps_pages_current(
  was: Tree,
  now: Tree,
  log: [Entry],
  done: Int,
  meetings: Size,
) {
  require 0 <= done < log.size <= 1 << 48, is_valid_log(log), counts_after(log).size <= meetings
  require are_current(was, log, done), is_applied(was, now, log[done], meetings)
  claim are_current(now, log, done + 1)

  entries.meetings_only_grow(log, done)
}

pub proof fn current_pages_are_recoverable(tree: Tree, log: [Entry], point: Int) {
  require 0 <= point <= log.size <= 1 << 48, is_valid_log(log), are_current(tree, log, point)

  about are_current
  claim is_recoverable(tree, log, point)
  claim if point == log.size {
    is_right(tree, counts_after(log)) and has_latest_texts(tree, log)
  }

  prove every _, page in tree.pages {
    if page.position <= point { is_right_after(page, log[..point]) }
  } by {
    current_page_is_right(page, log, point)
  }
}

proof fn current_page_is_right(page: Page, log: [Entry], point: Int) {
  require page.position <= point <= log.size <= 1 << 48, is_valid_log(log)
  require is_current(page, log, point)
  claim is_right_after(page, log[..point])
  decreases point

  if page.position < point {
    earlier = log[..point - 1]
    counts = counts_after(earlier)
    current_page_is_right(page, log, point - 1)
    other_pages_stay_right(page, counts, texts_after(earlier), log[point - 1], counts.size)
  }
}

// A page that the record didn't reach at some point has missed nothing by being empty.
pub proof fn later_page_starts_empty(number: Size, log: [Entry], point: Int) {
  require 0 <= point <= log.size <= 1 << 48, is_valid_log(log)
  require counts_after(log[..point]).size <= number * pages.slots_per_page
  claim is_current(Page { number }, log, point)
}
