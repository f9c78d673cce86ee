// What a log's entries say about the past. Each `log` here begins with the record's first change.
import ./doubt
import ./entries { Entry, counts_after }
import ./fenwick { Number }

// The number of a version or a change that's asked for, which may not exist.
pub type Ordinal = Int where it >= 1, "versions and changes are numbered from 1"

// A change, as a version of its meeting. The change's own number is the entry's position.
pub data Version {
  entry: Entry,
  number: Number,
  words_before: Int?,  // none for version 1
}

// A meeting's entries. The first is its version 1, the second its version 2, and so on.
pub spec fn entries_for(log: [Entry], meeting: Int) -> [Entry] {
  log.filter(entry => entry.meeting == meeting)
}

// Whether this is the version that the log's entry at this index made.
pub spec fn is_version_at(version: Version, log: [Entry], at: Int) -> Bool {
  entry = log.get(at) else return false
  earlier = entries_for(log[..at], entry.meeting)
  version.entry == entry and version.number == earlier.size + 1 and match earlier.last() {
    some(last) => version.words_before is some(words) and words == last.words
    none => version.words_before is none
  }
}

// Whatever is saved later, a change stays the same version, and a version stays the same entry.
pub proof fn versions_never_change(log: [Entry], later: [Entry], version: Version, at: Int) {
  require is_version_at(version, log, at)
  claim is_version_at(version, log + later, at)
  claim entries_for(log + later, version.entry.meeting).get(version.number - 1) == version.entry
}

// Returns the version that each entry made.
pub fn versions(log: [Entry]) -> List<Version> {
  claim result.size == log.size and every at in 0..log.size { is_version_at(result[at], log, at) }

  var made = List<Version>(), latest = Map<Number, Version>()
  for done, entry in log {
    invariant made.size == done and every at in 0..done { is_version_at(made[at], log, at) }
    invariant every meeting: Number {
      own = entries_for(log[..done], meeting)
      match latest.get(meeting) {
        some(last) => last.number == own.size and own.last() == last.entry
        none => own.size == 0
      }
    }

    version = match latest.get(entry.meeting) {
      some(last) => Version { entry, number: last.number + 1, words_before: last.entry.words }
      none => Version { entry, number: 1, words_before: none }
    }

    latest[entry.meeting] = version
    made.push(version)
  }

  made
}

// Whether an undo is to use this version: the one just before the meeting's last correction, or the
// undo that has taken that back already. Lost undos don't count.
pub spec fn is_version_for_undo(own: [Entry], version: Int) -> Bool {
  any at in 0..own.size {
    (every later in at + 1..own.size { own[later].is_undo and own[later].is_lost })
      and if own[at].is_undo { not own[at].is_lost and version == at + 1 } else { version == at }
  }
}

// What an undo can do for a meeting.
pub type UndoPlan =
  | go_back_to(version: Ordinal)
  | never_corrected
  | in_doubt  // A change that a salvage couldn't place may make either of those wrong.

// `own` is the meeting's entries.
pub fn plan_undo(own: [Entry]) -> UndoPlan {
  match version_for_undo(own) {
    some(version) => if may_hide_change_after(own, version) {
      :in_doubt
    } else {
      :go_back_to(version)
    }
    none => if may_hide_change_after(own, 1) { :in_doubt } else { :never_corrected }
  }
}

// Whether a change that a salvage couldn't place may have corrected the meeting after this version.
fn may_hide_change_after(own: [Entry], version: Ordinal) -> Bool {
  doubt.covers(own[own.size - 1].doubted_through, own[version - 1].position)
}

// Returns the version whose text an undo gives the meeting with these entries, or none if it has
// never been corrected. After an undo that's the undo's own, so a repeat can't put the slip back.
fn version_for_undo(own: [Entry]) -> Ordinal? {
  claim if result is some(found) { is_version_for_undo(own, found) }
  claim if result is none {
    every at in 1..own.size { own[at].is_undo and own[at].is_lost }
  }

  // An undo that was lost took nothing back.
  last = try own.find_last_where(entry => not (entry.is_undo and entry.is_lost))
  version = last + 1
  Ordinal.of(if own[last].is_undo { version } else { version - 1 })
}

// Returns the words that each meeting has after these entries.
pub fn word_counts(log: [Entry]) -> List<Int> {
  claim result == counts_after(log)

  var counts = List<Int>()
  for entry in log {
    if entry.meeting <= counts.size {
      counts[entry.meeting - 1] = entry.words
    } else {
      counts.push(entry.words)
    }
  }

  counts
}
