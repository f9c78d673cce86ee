// What a log's entries say about the past. Each `log` here begins with the record's first change.
import ./entries { Entry }
import ./fenwick { Number }

// A change, as a version of its meeting. The change's own number is the entry's position.
pub data Version {
  entry: Entry,
  number: Number,
  words_before: Int?,  // none for version 1
}

// Returns the version that each entry made.
pub fn versions(log: [Entry]) -> List<Version> {
  var made = List<Version>(), latest = Map<Number, Version>()
  for entry in log {
    version = match latest.get(entry.meeting) {
      some(last) => Version { entry, number: last.number + 1, words_before: last.entry.words }
      none => Version { entry, number: 1, words_before: none }
    }

    latest[entry.meeting] = version
    made.push(version)
  }

  made
}
