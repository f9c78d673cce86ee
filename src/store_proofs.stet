// Lemmas for the store's claims.
part of store

// What a run writes is what `reads_back` assumes of the next one. A page that was written is good
// wherever a crash leaves the checkpoint, and one that wasn't is good for the new checkpoint.
pub proof fn saving_keeps_pages_current(
  written: [Page],
  log: [Entry],
  checkpoint: Size,
  stored: Page,
) {
  require is_full_save(written, log, checkpoint), tree.is_current(stored, log, checkpoint)
  claim every page in written {
    every point in 0..=log.size { tree.is_current(page, log, point) }
  }

  claim tree.is_current(stored, log, log.size)
    or any page in written { page.number == stored.number }
}

// Adding an entry doesn't spoil a page that's on the disk, as long as the checkpoint stays put.
pub proof fn appending_keeps_page_current(
  page: Page,
  log: [Entry],
  checkpoint: Size,
  entry: Entry,
) {
  require checkpoint <= log.size, tree.is_current(page, log, checkpoint)
  claim tree.is_current(page, log + [entry], checkpoint)
}
