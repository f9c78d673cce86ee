// The pages of the Fenwick tree that are in memory: replaying the log on them, and reading totals.
part tree_proofs

import ./entries { Change, Entry, counts_after, is_right_change, is_valid_log, texts_after }
import ./fenwick { Number }
import ./pages { Page, index_of, is_right_after, matches, page_of }

// Some of the tree's pages, by their numbers.
pub data Tree { pages: Map<Size, Page> = Map() }

// Whether each page is right for these word counts.
pub spec fn is_right(tree: Tree, counts: [Int]) -> Bool {
  every number, page in tree.pages { page.number == number and matches(page, counts) }
}

// Whether each slot says where its meeting's latest text is.
pub spec fn has_latest_texts(tree: Tree, log: [Entry]) -> Bool {
  every number, page in tree.pages {
    page.number == number and pages.points_to(page, texts_after(log))
  }
}

pub spec fn may_change(meeting: Number, change: Change, page: Int, meetings: Int) -> Bool {
  match change {
    :append(_) => page == page_of(meeting)
    :correct(_) => any slot: Number {
      slot <= meetings and fenwick.covers(slot, meeting) and page == page_of(slot)
    }
  }
}

// Whether the log's entry at this index changes the page with this number.
pub spec fn changes_page(log: [Entry], at: Int, page: Int) -> Bool {
  0 <= at < log.size
    and may_change(log[at].meeting, log[at].change, page, counts_after(log[..at]).size)
}

// Whether the page is right as of its own position, or of `since` if that's later, and has missed
// no change from there up to `point`. What it missed before `since` must then have canceled out.
// The replay is proved once, for every `since`.
spec fn is_current_since(page: Page, log: [Entry], point: Int, since: Size) -> Bool {
  right_at = max(page.position, since)
  right_at <= log.size
    and is_right_after(page, log[..right_at])
    and every at in right_at..point { not changes_page(log, at, page.number) }
}

spec fn are_current_since(tree: Tree, log: [Entry], point: Int, since: Size) -> Bool {
  every number, page in tree.pages {
    page.number == number and is_current_since(page, log, point, since)
  }
}

// The store rests on this case, where a page has missed no change at all up to the point. So it can
// be recovered from there, or from any earlier point if the checkpoint is lost.
pub spec fn is_current(page: Page, log: [Entry], point: Int) -> Bool {
  is_current_since(page, log, point, 0)
}

pub spec fn are_current(tree: Tree, log: [Entry], point: Int) -> Bool {
  are_current_since(tree, log, point, 0)
}

// Whether `tail` is the end of this log, and the pages are current up to it. A crash can leave any
// such mix of old and new pages.
pub spec fn can_catch_up(
  tree: Tree,
  log: [Entry],
  tail: [Entry],
  meetings: Int,
  since: Size,
) -> Bool {
  is_valid_log(log)
    and counts_after(log).size <= meetings
    and since + tail.size <= log.size
    and log[log.size - tail.size..] == tail
    and are_current_since(tree, log, log.size - tail.size, since)
}

// Returns the pages that a change to this meeting may reach, if the record has up to this many
// meetings.
pub fn pages_changed_by(meeting: Number, change: Change, meetings: Size) -> List<Size> {
  claim every page: Size {
    if may_change(meeting, change, page, meetings) { result.has(page) }
  }

  match change {
    :append(_) => [page_of(meeting)]
    :correct(_) => fenwick.slots_covering(meeting, meetings).map(slot => page_of(slot))
  }
}

// Returns the pages that `total` reads.
pub fn pages_for_total(meetings: Size) -> List<Size> {
  fenwick.slots_to_add(meetings).map(slot => page_of(slot))
}

// Returns the pages that `words_in` and `change_for` read.
pub fn pages_for_change(meeting: Number, meetings: Size) -> List<Size> {
  pages_for_total(meeting - 1) + pages_for_total(min(meeting, meetings))
}

// Returns the slots that a correction to this meeting would shift, or an append would build on.
pub fn slots_behind_change(meeting: Number, meetings: Size) -> List<Number> {
  if meeting > meetings { return fenwick.slots_to_add(meetings) }
  fenwick.slots_covering(meeting, meetings)
}

// Brings each page up to date. `tail` is the log's entries since the checkpoint, and `meetings` is
// how many the record has after them.
pub fn Tree.replay(edit self, tail: [Entry], meetings: Size) {
  claim every number: Size { @pages.has(number) == (old @pages).has(number) }

  // Whichever pages a crash left written, each ends up with every change in it exactly once. And
  // they can be recovered again, whether or not the checkpoint is then moved.
  claim every log: List<Entry> {
    every since: Size {
      if can_catch_up(old self, log, tail, meetings, since) {
        is_right(self, counts_after(log))
          and has_latest_texts(self, log)
          and are_current_since(self, log, log.size, since)
      }
    }
  }

  for done, entry in tail {
    invariant every log: List<Entry> {
      every since: Size {
        if can_catch_up(old self, log, tail, meetings, since) {
          are_current_since(self, log, log.size - tail.size + done, since)
        }
      }
    }

    spec was = self
    @apply(entry, meetings)
    prove every log: List<Entry> {
      every since: Size {
        if can_catch_up(old self, log, tail, meetings, since) {
          are_current_since(self, log, log.size - tail.size + done + 1, since)
        }
      }
    } by {
      applying_keeps_pages_current(was, self, log, log.size - tail.size + done, meetings, since)
    }
  }
}

// Whether each page has just the slots that this whole log gives it, as of the page's own position.
pub fn came_from(stored: [Page], log: [Entry], meetings: Size) -> Bool {
  require stored.all(page => page.position <= log.size)

  var rebuilt = Tree { pages: Map.of(stored, page => (page.number, Page { number: page.number })) }
  var done: Size = 0
  for page in stored.sorted_by(page => page.position) {
    rebuilt.replay(log[done..page.position], meetings)
    done = page.position
    if rebuilt.pages[page.number].slots != page.slots { return false }
  }

  true
}

// Has each page that the entry may change absorb it.
fn Tree.apply(edit self, entry: Entry, meetings: Size) {
  claim is_applied(old self, self, entry, meetings)

  numbers = pages_changed_by(entry.meeting, entry.change, meetings)
  for done, number in numbers {
    invariant every other: Size { @pages.has(other) == (old @pages).has(other) }
    invariant every other, page in @pages {
      if numbers[..done].has(other) {
        pages.has_absorbed((old @pages)[other], page, entry)
      } else {
        page == (old @pages)[other]
      }
    }

    if edit @pages.get(number) is some(page) { page.absorb(entry) }
  }
}

spec fn is_applied(was: Tree, now: Tree, entry: Entry, meetings: Size) -> Bool {
  (every number: Size { now.pages.has(number) == was.pages.has(number) })
    and every number, page in now.pages {
      pages.has_absorbed(was.pages[number], page, entry)
        or (page == was.pages[number]
          and not may_change(entry.meeting, entry.change, number, meetings))
    }
}

// Returns the words in the first `meetings` meetings.
pub fn Tree.total(self, meetings: Size) -> Int {
  claim every counts: List<Int> {
    if is_right(self, counts) and meetings <= counts.size { result == counts[..meetings].sum() }
  }

  // No run of corrections takes a total below nothing, or below that of any one meeting in it.
  claim every log: List<Entry> {
    if is_right(self, counts_after(log)) and meetings <= counts_after(log).size {
      result >= 0 and every words in counts_after(log)[..meetings] { words <= result }
    }
  }

  fenwick.slots_to_add(meetings).sum(slot => @slot(slot).sum)
}

// Returns the words in one meeting.
pub fn Tree.words_in(self, meeting: Number) -> Int { @total(meeting) - @total(meeting - 1) }

// Returns the change that gives a meeting this many words, in a record of `meetings` meetings. The
// meeting is one of those, or the next.
pub fn Tree.change_for(self, meeting: Number, words: Size, meetings: Size) -> Change {
  require meeting <= meetings + 1
  claim every counts: List<Int> {
    if is_right(self, counts) and meetings == counts.size {
      is_right_change(counts, meeting, words, result)
    }
  }

  if meeting <= meetings { return :correct(words - @words_in(meeting)) }
  :append(@total(meeting - 1) - @total(fenwick.skipped_by(meeting)) + words)
}

pub fn Tree.slot(self, slot: Number) -> pages.Slot {
  claim every log: List<Entry> {
    if has_latest_texts(self, log) { texts_after(log).get(slot - 1) == result.text_at }
  }

  page = @pages.get(page_of(slot)) else panic("a slot was read before its page was loaded")
  page.slots[index_of(slot)]
}
