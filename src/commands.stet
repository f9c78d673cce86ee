// Carries out each command, and has the claims about a whole run.
import cli
import io
import ./arguments { Command, Past }
import ./change_log { ChangeLog, ReadOnly }
import ./counts_file { CountsFile, IsALog }
import ./damage { Damage }
import ./entries { Entry, counts_after, is_right_change }
import ./held_file { Replaced }
import ./messages
import ./refusal { Refusal }
import ./salvage { UnfitFolder }
import ./salvage_report
import ./store { Store, Total, opened_on, reads_back }

// The minutes that were given couldn't be read.
pub data BadInput { reason: Text }

// What a command prints, and whether that tells of any loss.
pub data Answer { text: Text, has_losses: Bool = false }

pub fn run(folder: Path, command: Command) -> Answer {
  // These join the store's claims into ones about a whole run, whatever its command.
  claim store.open.calls.size <= 1 and ChangeLog.append.calls.size <= 1
  claim before ChangeLog.append(_, meeting, words, change, _) {
    every log: List<Entry> {
      if opened_on(log) and reads_back(log) {
        is_right_change(counts_after(log), meeting, words, change)
      }
    }
  }

  claim before CountsFile.save(counts, written, _) {
    every log: List<Entry> {
      if opened_on(log) and reads_back(log) and log.size < 1 << 48 {
        checkpoint = counts.checkpoint.position
        (ChangeLog.append never called and store.is_full_save(written, log, checkpoint))
          or any ChangeLog.append returned entry {
            store.is_full_save(written, log + [entry], checkpoint)
          }
      }
    }
  }

  claim if succeeds and command is :total(asked, Past { as_of: none }) {
    any Store.total(_, last) returned total {
      every log: List<Entry> {
        if opened_on(log) and reads_back(log) {
          last == (asked else counts_after(log).size)
            and last <= counts_after(log).size
            and total == counts_after(log)[..last].sum()
        }
      }
    }
  }

  claim if succeeds and command is :show(meeting, none) {
    every log: List<Entry> {
      if opened_on(log) and reads_back(log) { store.read_latest_text(log, meeting, result.text) }
    }
  }

  // A restore saves nothing but the text of the version that was asked for.
  claim before Store.correct(_, corrected, text, _) {
    if command is :restore(meeting, version, _) {
      corrected == meeting
        and last Store.version_text(_, meeting, version) returned found
        and found == text
    }
  }

  // Only an undo is marked as one, so a restore can always be undone.
  claim before ChangeLog.append(_, meeting, _, _, _, is_undo) {
    if command is :undo(asked) { is_undo and meeting == asked } else { not is_undo }
  }

  match command {
    :append(meeting, file) => {
      text = read_minutes(file)
      with_store(
        folder,
        meeting == 1,
        (edit record) => messages.describe(meeting, record.append(meeting, text)),
      )
    }
    :correct(meeting, file, guard) => {
      text = read_minutes(file)
      with_store(folder, (edit record) => {
        messages.describe_correction(meeting, record.correct(meeting, text, guard.replaces))
      })
    }
    :restore(meeting, version, guard) => with_store(folder, (edit record) => {
      text = record.version_text(meeting, version)
      messages.describe_correction(meeting, record.correct(meeting, text, guard.replaces))
    })
    :undo(meeting) =>
      with_store(folder, (edit record) => messages.describe(meeting, record.undo(meeting)))
    :total(meeting, Past { as_of: none }) => with_store(folder, (edit record) => {
      through = meeting else record.meetings()
      messages.total_line(Total { words: record.total(through), through })
    })
    :total(meeting, Past { as_of: some(change) }) =>
      with_store(folder, (edit record) => messages.total_line(record.total_as_of(change, meeting)))
    :show(meeting, none) => with_store(folder, (edit record) => record.text(meeting))
    :show(meeting, some(version)) =>
      with_store(folder, (edit record) => record.version_text(meeting, version))
    :history(meeting) => with_store(folder, (edit record) => {
      record.history(meeting).map(version => messages.history_line(version)).join("")
    })
    :check => run_check(folder)
    :salvage(new) => run_salvage(folder, new.path())
  }
}

fn run_check(folder: Path) -> Answer {
  with_store(folder, (edit record) => messages.check_line(record.check(), record.meetings()))
}

fn run_salvage(folder: Path, new: Path) -> Answer {
  // The old record is never opened as a store, which could write to it for a recovery.
  claim before store.open(opened, _) { identical(opened, new) }
  claim if succeeds { Store.check returned _ }

  rescue = salvage.make_log(folder, new)
  check_salvaged(new)
  warnings = salvage_report.warnings(rescue)
  Answer {
    text: warnings.join("") + salvage_report.summary(rescue),
    has_losses: not warnings.is_empty(),
  }
}

// Builds the new record's counts and checks it. The clerk asked for a salvage and not a check, so
// two of its failures mean something else here.
fn check_salvaged(new: Path) {
  _ = run_check(new) catch failure {
    match failure {
      // The folder had a record a moment ago.
      Refusal(_) => fail Replaced {}
      // The log is the one that was just salvaged, so these counts were there for another.
      Damage.counts_mismatch | Damage.same_file => fail UnfitFolder.has_other_record
      else => fail failure
    }
  }
}

// Runs one request on the record. The record is unlocked again before its answer is printed.
fn with_store<E>(
  folder: Path,
  may_create: Bool = false,
  request: fn(edit Store) -> Text fails E,
) -> Answer {
  var record = store.open(folder, may_create)
  text = request(edit record)

  // The log has everything by now, so the answer stands even if this fails.
  record.save_counts() catch failure {
    warning = match failure {
      io.Error(cause) => messages.counts_not_written(cause)
      ReadOnly(_) => messages.counts_not_kept
      IsALog(_) => messages.counts_are_a_log
      Replaced(_) => messages.answer_is_for_old_log
    }

    io.print_error("minutes: warning: {warning}")
  }

  Answer { text }
}

fn read_minutes(file: cli.FileOrDash) -> Text {
  bytes = io.reader_or_stdin(file.path()).read_all() catch e { fail BadInput { reason: "{e}" } }
  bytes.into_text() else fail BadInput { reason: messages.not_utf8 }
}
