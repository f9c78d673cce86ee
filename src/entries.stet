// What a log entry says about the counts, and what a whole log of them means.
import ./doubt { Mark }
import ./fenwick { Number }

// One change to the record.
pub data Entry {
  position: Number,  // 1 for the log's first entry, 2 for its second, and so on
  meeting: Number,
  words: Size,  // in the meeting's text after this change
  change: Change,
  text_at: Number,  // where its own text is in the log's file
  // A salvage couldn't read its text, and has saved an empty one to keep its numbers. A meeting
  // only gets that text if this is its first version.
  is_lost: Bool = false,
  // An undo saved it. Only this tells a repeated undo from the undo of a restore.
  is_undo: Bool = false,
  // Since this was saved, a salvage may have left out a change that it couldn't place (doubt.stet).
  doubted_through: Mark = 0,
}

// Each case has all that a page needs. A page mustn't work anything out from other pages, since
// after a crash those may be ahead of it or behind it.
pub type Change =
  | append(partial_sum: Int)  // what the meeting's new slot starts with
  | correct(difference: Int)  // the new word count less the one before

// The words in each meeting's latest text. All the claims about totals are measured against this.
pub spec fn counts_after(log: [Entry]) -> [Int] {
  claim result.size <= log.size and every words in result { 0 <= words <= 1 << 56 }

  entry = log.last() else return []
  with_meeting(counts_after(log[..log.size - 1]), entry.meeting, entry.words)
}

// Where the log has each meeting's latest text.
pub spec fn texts_after(log: [Entry]) -> [Int] {
  claim result.size == counts_after(log).size

  entry = log.last() else return []
  with_text(texts_after(log[..log.size - 1]), entry)
}

// Gives a meeting this entry's text, unless it's a lost correction.
pub spec fn with_text(texts: [Int], entry: Entry) -> [Int] {
  if entry.is_lost and entry.meeting <= texts.size { return texts }
  with_meeting(texts, entry.meeting, entry.text_at)
}

// Gives a meeting this value, or adds it if it's new.
pub spec fn with_meeting(values: [Int], meeting: Int, value: Int) -> [Int] {
  if 1 <= meeting <= values.size {
    values.with_item_at(meeting - 1, value)
  } else {
    values + [value]
  }
}

// Whether this is the right change for giving a meeting that many words.
pub spec fn is_right_change(counts: [Int], meeting: Number, words: Int, change: Change) -> Bool {
  match change {
    :append(sum) =>
      meeting == counts.size + 1 and sum == fenwick.partial_sum(counts + [words], meeting)
    :correct(difference) => meeting <= counts.size and difference == words - counts[meeting - 1]
  }
}

// Whether the entries are numbered in order, and each has the right change.
pub spec fn is_valid_log(log: [Entry]) -> Bool {
  every i in 0..log.size {
    log[i].position == i + 1
      and is_right_change(counts_after(log[..i]), log[i].meeting, log[i].words, log[i].change)
  }
}

// Whether two logs give the same meetings the same texts, whatever their changes say.
pub spec fn is_same_but_for_changes(log: [Entry], other: [Entry]) -> Bool {
  log.size == other.size
    and every i in 0..log.size { other[i] == Entry { ..log[i], change: other[i].change } }
}

// Whether the entries are numbered in order, and none skips a meeting.
pub spec fn is_in_order(log: [Entry]) -> Bool {
  every i in 0..log.size {
    log[i].position == i + 1 and log[i].meeting <= counts_after(log[..i]).size + 1
  }
}

// Returns a whole log with each change worked out again from the word counts alone. The saved
// changes came from pages, so they're only as right as those were.
pub fn with_right_changes(saved: [Entry]) -> List<Entry> {
  claim is_same_but_for_changes(result, saved) and counts_after(result) == counts_after(saved)
  claim if is_in_order(saved) { is_valid_log(result) }
  claim every right: List<Entry> {
    if is_valid_log(right) and is_same_but_for_changes(right, saved) { result == right }
  }

  var log = List<Entry>(), counts = List<Int>()
  for done, entry in saved {
    invariant counts == counts_after(log) and counts == counts_after(saved[..done])
    invariant every right: List<Entry> {
      if is_valid_log(right) and is_same_but_for_changes(right, saved) { log == right[..done] }
    }

    change: Change = if entry.meeting <= counts.size {
      :correct(entry.words - replace(edit counts[entry.meeting - 1], entry.words))
    } else {
      counts.push(entry.words)
      :append(counts[fenwick.skipped_by(counts.size)..].sum())
    }

    log.push(Entry { ..entry, change })
  }

  log
}

pub proof fn meetings_only_grow(log: [Entry], position: Int) {
  require 0 <= position <= log.size
  claim counts_after(log[..position]).size <= counts_after(log).size
}

// A log stays valid if its next entry has the right change.
pub proof fn right_change_keeps_log_valid(log: [Entry], entry: Entry) {
  require is_valid_log(log), entry.position == log.size + 1
  require is_right_change(counts_after(log), entry.meeting, entry.words, entry.change)
  claim is_valid_log(log + [entry])
}

// A correction shifts the totals from its meeting on by the difference, and leaves the rest alone.
pub proof fn correction_shifts_later_totals(log: [Entry], entry: Entry, meetings: Int) {
  require entry.meeting <= counts_after(log).size, 0 <= meetings <= counts_after(log).size

  spec was = counts_after(log)
  spec shift = if entry.meeting <= meetings { entry.words - was[entry.meeting - 1] } else { 0 }
  claim counts_after(log + [entry])[..meetings].sum() == was[..meetings].sum() + shift
}

// A meeting's count comes from the last entry for it, and never from one that was replaced or from
// another meeting's.
pub proof fn last_entry_wins(log: [Entry], at: Int) {
  require is_in_order(log), 0 <= at < log.size
  require every later in at + 1..log.size { log[later].meeting != log[at].meeting }
  claim counts_after(log).get(log[at].meeting - 1) == log[at].words

  if at < log.size - 1 { last_entry_wins(log[..log.size - 1], at) }
}

// So does its text, leaving aside any lost corrections.
pub proof fn last_text_wins(log: [Entry], at: Int) {
  require is_in_order(log), 0 <= at < log.size
  require not log[at].is_lost or log[at].meeting > counts_after(log[..at]).size
  require every later in at + 1..log.size {
    log[later].meeting != log[at].meeting or log[later].is_lost
  }

  claim texts_after(log).get(log[at].meeting - 1) == log[at].text_at

  if at < log.size - 1 { last_text_wins(log[..log.size - 1], at) }
}
