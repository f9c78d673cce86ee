// The pages of the Fenwick tree that are in memory: replaying the log on them, and reading totals.
import ./entries { Change, Entry, counts_after, is_right_change, is_valid_log }
import ./fenwick { Number }
import ./pages { Page, index_of, matches, page_of }

// Some of the tree's pages, by their numbers.
pub data Tree { pages: Map<Size, Page> = Map() }

// Whether each page is right for these word counts.
pub spec fn is_right(tree: Tree, counts: [Int]) -> Bool {
  every number, page in tree.pages { page.number == number and matches(page, counts) }
}

// Whether each page is right as of its own position in the log, or as of the checkpoint if that's
// later. A crash can leave any such mix of old and new pages.
pub spec fn is_recoverable(tree: Tree, log: [Entry], checkpoint: Int) -> Bool {
  0 <= checkpoint <= log.size and every number, page in tree.pages {
    page.number == number
      and page.position <= log.size
      and matches(page, counts_after(log[..max(page.position, checkpoint)]))
  }
}

// Returns the pages that an entry may change, if the record has up to this many meetings.
pub fn pages_changed_by(entry: Entry, meetings: Size) -> List<Size> {
  match entry.change {
    :append(_) => [page_of(entry.meeting)]
    :correct(_) => fenwick.slots_covering(entry.meeting, meetings).map(slot => page_of(slot))
  }
}

// Returns the pages that `total` reads.
pub fn pages_for_total(meetings: Size) -> List<Size> {
  fenwick.slots_to_add(meetings).map(slot => page_of(slot))
}

// Returns the pages that `change_for` reads.
pub fn pages_for_change(meeting: Number, meetings: Size) -> List<Size> {
  pages_for_total(meeting - 1) + pages_for_total(min(meeting, meetings))
}

// Brings each page up to date. `tail` is the log's entries since the checkpoint, and `meetings` is
// how many the record has after them.
pub fn Tree.replay(edit self, tail: [Entry], meetings: Size) {
  for entry in tail {
    for number in pages_changed_by(entry, meetings) {
      if edit @pages.get(number) is some(page) { page.absorb(entry) }
    }
  }
}

// Returns the words in the first `meetings` meetings.
pub fn Tree.total(self, meetings: Size) -> Int {
  fenwick.slots_to_add(meetings).sum(slot => @slot(slot).sum)
}

// Returns the change that gives a meeting this many words, in a record of `meetings` meetings. The
// meeting is one of those, or the next.
pub fn Tree.change_for(self, meeting: Number, words: Size, meetings: Size) -> Change {
  require meeting <= meetings + 1

  before = @total(meeting - 1)
  if meeting <= meetings { return :correct(words - (@total(meeting) - before)) }
  :append(before - @total(fenwick.skipped_by(meeting)) + words)
}

pub fn Tree.slot(self, slot: Number) -> pages.Slot {
  page = @pages.get(page_of(slot)) else panic("a slot was read before its page was loaded")
  page.slots[index_of(slot)]
}
