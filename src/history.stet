// What a log's entries say about the past. Each `log` here begins with the record's first change.
import ./entries { Entry }
import ./fenwick { Number }

// The number of a version or a change that's asked for, which may not exist.
pub type Ordinal = Int where it >= 1, "versions and changes are numbered from 1"

// A change, as a version of its meeting. The change's own number is the entry's position.
pub data Version {
  entry: Entry,
  number: Number,
  words_before: Int?,  // none for version 1
}

// Returns the version that each entry made.
pub fn versions(log: [Entry]) -> List<Version> {
  var made = List<Version>(), latest = Map<Number, Version>()
  for entry in log {
    version = match latest.get(entry.meeting) {
      some(last) => Version { entry, number: last.number + 1, words_before: last.entry.words }
      none => Version { entry, number: 1, words_before: none }
    }

    latest[entry.meeting] = version
    made.push(version)
  }

  made
}

// Returns the words that each meeting has after these entries.
pub fn word_counts(log: [Entry]) -> List<Int> {
  var counts = List<Int>()
  for entry in log {
    if entry.meeting <= counts.size {
      counts[entry.meeting - 1] = entry.words
    } else {
      counts.push(entry.words)
    }
  }

  counts
}
