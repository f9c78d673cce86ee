// The terms that the store's claims use: what they assume of the files, and what the store keeps
// true. In each, `log` is the entries that have been saved, with the right change in each.
part of store

// ASSUMED: the log's tip and the checkpoint that were read are points in this log.
pub spec fn opened_on(log: [Entry]) -> Bool {
  is_valid_log(log)
    and (every change_log.open(_) returned opened { is_end_of(opened.tip, log) })
    and every counts_file.open(_, _) returned opened { is_point_in(opened.checkpoint, log) }
}

// ASSUMED: entries read back as they were saved. From the log's start, their changes may be wrong.
spec fn entries_read_back(log: [Entry]) -> Bool {
  every ChangeLog.entries_after(_, start) returned found {
    if start.position == 0 {
      entries.is_same_but_for_changes(log, found)
    } else {
      start.position <= log.size and found == log[start.position..]
    }
  }
}

// ASSUMED: that too, and that a page which passes its checksum has missed no change up to the
// checkpoint. It may have any number of the later ones, and any page may be missing or damaged.
pub spec fn reads_back(log: [Entry]) -> Bool {
  entries_read_back(log)
    and every CountsFile.read_page(counts, _) returned stored {
      if stored is some(page) { tree.is_current(page, log, counts.checkpoint.position) }
    }
}

spec fn is_point_in(point: Tip, log: [Entry]) -> Bool {
  point.position <= log.size and point.meetings == counts_after(log[..point.position]).size
}

spec fn is_end_of(tip: Tip, log: [Entry]) -> Bool {
  tip.position == log.size and tip.meetings == counts_after(log).size
}

// Whether the store is at the end of this log, and no page in memory has missed any of it.
spec fn follows(store: Store, log: [Entry]) -> Bool {
  is_valid_log(log)
    and is_end_of(store.log.tip, log)
    and is_point_in(store.counts.checkpoint, log)
    and tree.are_current(store.tree, log, log.size)
    and every number in store.unsaved { store.tree.pages.has(number) }
}

// Whether, as well, each page that has changed since the checkpoint is due to be written.
spec fn is_in_step(store: Store, log: [Entry]) -> Bool {
  follows(store, log) and every number: Size {
    if has_changed_since(store.counts.checkpoint.position, log, number) {
      store.unsaved.has(number)
    }
  }
}

spec fn has_changed_since(point: Int, log: [Entry], page: Int) -> Bool {
  any at in point..log.size { tree.changes_page(log, at, page) }
}

// Whether it's safe to write these pages, and then move the checkpoint from this point to the end.
pub spec fn is_full_save(written: [Page], log: [Entry], checkpoint: Int) -> Bool {
  (every page in written { tree.is_current(page, log, log.size) }) and every number: Size {
    if has_changed_since(checkpoint, log, number) {
      any page in written { page.number == number }
    }
  }
}

// Whether this is the right change to add to the log that the store is in step with.
spec fn is_safe_to_save(
  store: Store,
  meeting: Number,
  count: Size,
  change: entries.Change,
) -> Bool {
  every log: List<Entry> {
    if is_in_step(store, log) and reads_back(log) {
      entries.is_right_change(counts_after(log), meeting, count, change)
    }
  }
}

// Whether this text was read from the log's last entry for the meeting.
pub spec fn read_latest_text(log: [Entry], meeting: Number, text: Str) -> Bool {
  any ChangeLog.text(_, at) returned found {
    texts_after(log).get(meeting - 1) == at and found == text
  }
}

// Whether a receipt tells the truth: either this text was saved, or it was the meeting's latest
// already and nothing was. `was` and `now` are the store before and after.
spec fn says_what_was_saved(
  receipt: Receipt,
  meeting: Number,
  text: Str,
  was: Store,
  now: Store,
) -> Bool {
  if receipt.is_new {
    any ChangeLog.append(_, _, _, _, saved) returned entry {
      saved == text
        and entry.meeting == meeting
        and entry.words == receipt.words
        and every log: List<Entry> {
          if is_in_step(was, log) and reads_back(log) and log.size < 1 << 48 {
            is_in_step(now, log + [entry])
              and receipt.words_before == counts_after(log).get(meeting - 1)
          }
        }
    }
  } else {
    ChangeLog.append never called and every log: List<Entry> {
      if is_in_step(was, log) and reads_back(log) {
        is_in_step(now, log) and read_latest_text(log, meeting, text)
      }
    }
  }
}
