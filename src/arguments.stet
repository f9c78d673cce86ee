// The command line. The comments on these types are also the text of `--help`.
import cli
import ./history { Ordinal }

// Keeps approved meeting minutes in a folder, with running word counts.
pub data Options { folder: cli.File, command: Command }

pub type Command =
  | append(meeting: Meeting, file: cli.FileOrDash)  // add the next meeting's minutes
  | correct(meeting: Meeting, file: cli.FileOrDash, Guard)  // replace a meeting's text
  | restore(meeting: Meeting, version: Ordinal, Guard)  // go back to a version's text
  | undo(meeting: Meeting)  // take back a meeting's last correction
  | total(meeting: Meeting?, Past)  // count the words through a meeting, or in all
  | show(meeting: Meeting, version: Ordinal?)  // print a meeting's latest text, or a version
  | history(meeting: Meeting?)  // list a meeting's changes, or all
  | check  // recount every meeting, and verify the totals
  | salvage(new: cli.File)  // copy what can be read to a new folder

pub data Guard {
  replaces: Ordinal?,  // change nothing unless this is the meeting's last version
}

pub data Past {
  as_of: Ordinal?,  // answer as just after this change
}

pub type Meeting = Size where it >= 1, "meetings are numbered from 1"

pub Options is cli.Cli { folder as "FOLDER", command as "COMMAND" }
pub Guard is cli.Cli { replaces as "--replaces VERSION" }
pub Past is cli.Cli { as_of as "--as-of CHANGE" }
