// Lemmas for the claims on `Tree.replay`.
part of tree

proof fn other_pages_stay_right(
  page: Page,
  counts: [Int],
  texts: [Int],
  entry: Entry,
  meetings: Size,
) {
  require matches(page, counts),
    counts.size <= meetings,
    not may_change(entry.meeting, entry.change, page.number, meetings)
  require is_right_change(counts, entry.meeting, entry.words, entry.change)
  require pages.points_to(page, texts), texts.size == counts.size
  claim matches(page, entries.with_meeting(counts, entry.meeting, entry.words))
  claim pages.points_to(page, entries.with_text(texts, entry))
}

proof fn applying_keeps_pages_current(
  was: Tree,
  now: Tree,
  log: [Entry],
  done: Int,
  meetings: Size,
  since: Size,
) {
  require since <= done < log.size <= 1 << 48, is_valid_log(log), counts_after(log).size <= meetings
  require are_current_since(was, log, done, since), is_applied(was, now, log[done], meetings)
  claim are_current_since(now, log, done + 1, since)

  entries.meetings_only_grow(log, done)
}

// A page that has missed no change up to a point is right as of that point, unless it's further on.
pub proof fn current_pages_are_right(tree: Tree, log: [Entry], point: Int, since: Size) {
  require since <= point <= log.size <= 1 << 48,
    is_valid_log(log),
    are_current_since(tree, log, point, since)

  about are_current_since
  claim every _, page in tree.pages { is_right_after(page, log[..max(page.position, point)]) }
  claim if point == log.size {
    is_right(tree, counts_after(log)) and has_latest_texts(tree, log)
  }

  prove every _, page in tree.pages {
    if page.position <= point { is_right_after(page, log[..point]) }
  } by {
    current_page_is_right(page, log, point, since)
  }
}

proof fn current_page_is_right(page: Page, log: [Entry], point: Int, since: Size) {
  require max(page.position, since) <= point <= log.size <= 1 << 48, is_valid_log(log)
  require is_current_since(page, log, point, since)
  claim is_right_after(page, log[..point])
  decreases point

  if max(page.position, since) < point {
    earlier = log[..point - 1]
    counts = counts_after(earlier)
    current_page_is_right(page, log, point - 1, since)
    other_pages_stay_right(page, counts, texts_after(earlier), log[point - 1], counts.size)
  }
}

// A page that the record didn't reach at some point has missed nothing by being empty.
pub proof fn later_page_starts_empty(number: Size, log: [Entry], point: Int) {
  require 0 <= point <= log.size <= 1 << 48, is_valid_log(log)
  require counts_after(log[..point]).size <= number * pages.slots_per_page
  claim is_current(Page { number }, log, point)
}
