// Requests about earlier versions. The pages only know the present, so these go by the log alone.
part of store

// The words in a meeting and all those before it.
pub data Total { words: Int, through: Size }

// Returns this meeting's versions, or every meeting's, oldest first.
pub fn Store.history(self, meeting: Number?) -> List<Version> {
  if meeting is some(number) { @check_has(number) }
  log = @log.entries_after(Tip {})
  history.versions(log).filter(version => meeting is none or version.entry.meeting == meeting)
}

// Returns the text that a meeting had in this version.
pub fn Store.version_text(self, meeting: Number, version: Ordinal) -> Text {
  // It's read from that version's own entry, which is never a lost one.
  claim if succeeds {
    any ChangeLog.scan(_, start) returned scanned {
      start == Tip {}
        and history.entries_for(scanned.entries, meeting).get(version - 1) is some(saved)
        and not saved.is_lost
        and any ChangeLog.text(_, at) returned text { at == saved.text_at and text == result }
    }
  }

  @check_has(meeting)
  found = @log.scan(Tip {})
  own = found.entries.filter(entry => entry.meeting == meeting)
  if version > own.size {
    if found.damage is some(damage) { fail damage }
    fail Refusal.no_such_version(meeting, version, own.size)
  }

  @read_version(own[version - 1], version)
}

fn Store.read_version(self, entry: Entry, version: Int) -> Text {
  if entry.is_lost { fail Damage.lost_version(entry.meeting, version) }
  @whole_text(entry) else fail Damage.version_text(entry.meeting, version)
}

// Returns none if the entry's text is damaged.
fn Store.whole_text(self, entry: Entry) -> Text? {
  some(@log.text(entry.text_at)) catch Damage.log(_) { none }
}

spec fn is_total_after(total: Total, log: [Entry], meeting: Number?) -> Bool {
  counts = counts_after(log)
  total.through == (meeting else counts.size)
    and total.through <= counts.size
    and total.words == counts[..total.through].sum()
}

// Returns the total just after this change, through this meeting or the last that there was then.
pub fn Store.total_as_of(self, change: Ordinal, meeting: Number?) -> Total {
  // This is what `total` is claimed to give for a log that ends with that change.
  claim if succeeds {
    any ChangeLog.scan(_, start) returned scanned {
      start == Tip {}
        and change <= scanned.entries.size
        and is_total_after(result, scanned.entries[..change], meeting)
    }
  }

  if change > @log.tip.position { fail Refusal.no_such_change(change, @log.tip.position) }
  found = @log.scan(Tip {})
  if change > found.entries.size and found.damage is some(damage) { fail damage }
  counts = history.word_counts(found.entries[..change])
  through = meeting else counts.size
  if through > counts.size { fail Refusal.no_such_meeting(through, counts.size) }
  Total { words: counts[..through].sum(), through }
}

// Takes back a meeting's last correction. To repeat an undo that was saved does nothing.
pub fn Store.undo(edit self, meeting: Number) -> Receipt {
  // The meeting ends up with the very text that was read from that version. It isn't a lost one,
  // and no change that's marked as left out may have come after it.
  claim if succeeds {
    any ChangeLog.entries_after(_, start) returned log {
      versions = history.entries_for(log, meeting)
      start == Tip {} and any i in 0..versions.size {
        history.is_version_for_undo(versions, i + 1)
          and not versions[i].is_lost
          and versions[i].position > versions[versions.size - 1].doubted_through
          and any ChangeLog.text(_, at) returned found {
            at == versions[i].text_at
              and says_what_was_saved(result, meeting, found, old self, self)
          }
      }
    }
  }

  // However it ends, it adds at most one entry. That's for no other meeting, and is marked so that
  // a repeat won't take it for a correction.
  claim ChangeLog.append.calls.size <= 1
  claim before ChangeLog.append(_, changed, _, _, _, is_undo) { changed == meeting and is_undo }
  claim before ChangeLog.append(_, number, saved_words, saved_change, _) {
    is_safe_to_save(old self, number, saved_words, saved_change)
  }

  claim if succeeds { old @read_only is none }

  @check_has(meeting)
  own = @log.entries_after(Tip {}).filter(entry => entry.meeting == meeting)
  version = match history.plan_undo(own) {
    :go_back_to(earlier) => earlier
    :never_corrected => fail Refusal.nothing_to_undo(meeting)
    :in_doubt => fail Damage.undo_in_doubt(meeting)
  }

  text = @read_version(own[version - 1], version)
  @save_correction(meeting, text, is_undo: true)
}
