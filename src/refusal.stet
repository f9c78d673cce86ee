// Why a request doesn't fit the record. Each kind stops a command, which then exits with 1.
import ./fenwick { Number }

pub type Refusal =
  | no_record
  | no_such_meeting(meeting: Number, meetings: Size)
  | no_such_version(meeting: Number, version: Int, last: Size)
  | no_such_change(change: Int, last: Size)
  | not_next(meeting: Number, meetings: Size)
  | not_last_version(meeting: Number, version: Int, last: Size)
  | has_other_text(meeting: Number)
  | nothing_to_undo(meeting: Number)
