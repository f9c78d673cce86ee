// What the command tells the clerk, apart from a salvage's report and `--help`.
import io
import ./damage { Damage }
import ./fenwick { Number }
import ./history { Version }
import ./refusal { Refusal }
import ./salvage { UnfitFolder }
import ./store { Correction, Receipt, Total }

// Answers

pub fn describe(meeting: Number, receipt: Receipt) -> Text {
  if not receipt.is_new {
    return "meeting {meeting} is already saved with this text: {receipt.words.with_noun("word")}\n"
  }

  "saved meeting {meeting}: {describe_words(receipt.words, receipt.words_before)}\n"
}

pub fn describe_correction(meeting: Number, correction: Correction) -> Text {
  match correction {
    :made(receipt) => describe(meeting, receipt)
    :had_already(version) => "meeting {meeting} already had this correction, as version {version}\n"
  }
}

fn describe_words(words: Int, words_before: Int?) -> Text {
  was = if words_before is some(before) { " (was {before.with_commas()})" } else { "" }
  words.with_noun("word") + was
}

pub fn total_line(total: Total) -> Text {
  "{total.words.with_noun("word")} through meeting {total.through}\n"
}

fn name_version(meeting: Int, version: Int) -> Text { "meeting {meeting}, version {version}" }

pub fn history_line(version: Version) -> Text {
  entry = version.entry
  words = if entry.is_lost { "lost" } else { describe_words(entry.words, version.words_before) }
  "change {entry.position}: {name_version(entry.meeting, version.number)}: {words}\n"
}

pub fn check_line(words: Int, meetings: Size) -> Text {
  "ok: {words.with_noun("word")} in {meetings.with_noun("meeting")}\n"
}

// Warnings that the counts weren't written

const replaced = "the log was moved or replaced while this command was running"

pub fn counts_not_written(cause: io.Error) -> Text {
  "{cause}. Nothing is lost, and the next run will write the counts"
}

pub const counts_not_kept =
  "the log is read-only, so the counts that were worked out from it weren't kept"

pub const counts_are_a_log =
  "the file counts is a log, so it wasn't written over. Move it somewhere else"

pub const answer_is_for_old_log =
  "{replaced}, so this answer is about the one that was there before"

// Failures

pub const log_replaced = "{replaced}. Run check before you go on"

pub const not_utf8 = "the minutes have to be plain text in UTF-8"

pub fn maybe_saved(cause: io.Error) -> Text {
  "{cause}. The change may or may not be saved, and it's safe to run this again"
}

pub fn output_lost(cause: io.Error) -> Text { "the output was lost: {cause}" }

const salvage_advice = "To copy what can still be read to a new folder, use salvage"

pub fn explain_refusal(refusal: Refusal) -> Text {
  match refusal {
    :no_record => "that folder has no minutes. To start a record there, append meeting 1"
    :no_such_meeting(meeting, meetings) => "there's no meeting {meeting}. The last is {meetings}"
    :no_such_version(meeting, version, last) =>
      "meeting {meeting} has no version {version}. The last is version {last}"
    :no_such_change(change, last) => "there's no change {change}. The last is {last}"
    :not_next(meeting, meetings) => "can't append meeting {meeting}. The next is {meetings + 1}"
    :not_last_version(meeting, version, last) =>
      "can't replace version {version} of meeting {meeting}. The last is version {last}"
    :has_other_text(meeting) =>
      "meeting {meeting} is already saved with other text. To replace it, use correct"
    :nothing_to_undo(meeting) =>
      "meeting {meeting} has never been corrected, so there's nothing to undo"
  }
}

pub fn explain_unfit_folder(reason: UnfitFolder) -> Text {
  match reason {
    :not_separate => "the new record needs a folder and files of its own, outside the old one's"
    :has_other_record => "the new folder already has another record. Choose a different folder"
  }
}

// Returns a line for each thing that's wrong.
pub fn explain_all_damage(damage: Damage) -> List<Text> {
  has_wrong_counts = damage is :replaced_texts(_, has_wrong_counts: true)
  if has_wrong_counts {
    return [explain_damage(:counts_mismatch), explain_damage(damage)]
  }

  [explain_damage(damage)]
}

fn explain_damage(damage: Damage) -> Text {
  match damage {
    :log(at) | :latest_header(at) => "the log is damaged at byte {at}. {salvage_advice}"
    :latest_text(meeting) => "the text of meeting {meeting} is damaged. To replace it, use correct. Then use salvage, as the damaged version stays in the log"
    :version_text(meeting, version) =>
      "the text of {name_version(meeting, version)} is damaged. {salvage_advice}"
    :replaced_texts(versions, _) => {
      names = versions.map(version => name_version(version.entry.meeting, version.number))
      "the text is damaged in {names.join("; ")}. {salvage_advice}"
    }
    :nothing_left => "no text in the log can be read, so there's nothing to salvage"
    :lost_version(meeting, version) =>
      "the text of {name_version(meeting, version)} was lost before this record was salvaged"
    :undo_in_doubt(meeting) => "a change that salvage couldn't place may have corrected meeting {meeting}, so there's no telling what to undo. To go back to a version, use restore"
    :counts_mismatch => "the counts don't go with the log. Restore the right log, or if it is right, remove the file counts"
    :same_file =>
      "log and counts are the same file. Remove counts, unless log is a symbolic link to it"
  }
}
