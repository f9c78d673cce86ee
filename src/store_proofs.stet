// Lemmas for the store's claims.
part of store

// What a run writes is what `reads_back` assumes of the next one. A page that was written is good
// wherever a crash leaves the checkpoint, and one that wasn't is good for the new checkpoint.
pub proof fn saving_keeps_pages_current(
  written: [Page],
  log: [Entry],
  checkpoint: Size,
  stored: Page,
) {
  require is_full_save(written, log, checkpoint), tree.is_current(stored, log, checkpoint)
  claim every page in written {
    every point in 0..=log.size { tree.is_current(page, log, point) }
  }

  claim tree.is_current(stored, log, log.size)
    or any page in written { page.number == stored.number }
}

// Adding an entry doesn't spoil a page that's on the disk, as long as the checkpoint stays put.
pub proof fn appending_keeps_page_current(
  page: Page,
  log: [Entry],
  checkpoint: Size,
  entry: Entry,
) {
  require checkpoint <= log.size, tree.is_current(page, log, checkpoint)
  claim tree.is_current(page, log + [entry], checkpoint)
}

proof fn new_entry_can_be_replayed(store: Store, log: [Entry], entry: Entry, tip: Tip) {
  require follows(store, log), log.size < 1 << 48
  require entries.is_right_change(counts_after(log), entry.meeting, entry.words, entry.change)
  require entry.position == log.size + 1, tip.position == entry.position
  require tip.meetings == max(store.log.tip.meetings, entry.meeting)
  claim is_end_of(tip, log + [entry])
  claim tree.can_catch_up(store.tree, log + [entry], [entry], tip.meetings, 0)
}

proof fn new_entry_keeps_store_in_step(was: Store, now: Store, log: [Entry], entry: Entry) {
  require is_in_step(was, log), log.size < 1 << 48, is_valid_log(log + [entry])
  require is_end_of(now.log.tip, log + [entry]), now.counts.checkpoint == was.counts.checkpoint
  require tree.are_current(now.tree, log + [entry], log.size + 1)
  require every number in now.unsaved { now.tree.pages.has(number) }
  require every number: Size {
    if was.unsaved.has(number)
        or tree.may_change(entry.meeting, entry.change, number, was.log.tip.meetings) {
      now.unsaved.has(number)
    }
  }

  claim is_in_step(now, log + [entry])
}
