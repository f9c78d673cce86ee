// What can be wrong with a record's files. Each kind stops a command, which then exits with 4.
import ./fenwick { Number }
import ./history { Version }

pub type Damage =
  // Something that was saved at this offset of the log doesn't read back.
  | log(at: Size)
  // A meeting's latest text is damaged under a sound header, so a correction can replace it.
  | latest_text(meeting: Number)
  // The header of a meeting's latest text is damaged. No correction makes that log sound again.
  | latest_header(at: Size)
  // The text of a version that was asked for is damaged under a sound header.
  | version_text(meeting: Number, version: Int)
  // `check` found a damaged text that had been replaced, which only a salvage gets rid of. These
  // are all the versions whose texts are damaged, in order of meeting and version.
  | replaced_texts(versions: List<Version>, has_wrong_counts: Bool)
  // No text at all can be read from the log, so there's nothing to salvage.
  | nothing_left
  // A version's text was lost before the salvage that made this record.
  | lost_version(meeting: Number, version: Int)
  // A change that a salvage couldn't place may be the one to undo, or the one to go back to.
  | undo_in_doubt(meeting: Number)
  // The counts don't go with the log, as when the log was removed or an older one put back.
  | counts_mismatch
  // The log and the counts are two names for one file.
  | same_file
