// Runs one command, prints its answer or its failure, and chooses the exit code. The claims here
// are about the whole program, so they have to be in this file.
import cli
import io
import system
import ./arguments { Options }
import ./change_log { ChangeLog, ReadOnly, Unconfirmed }
import ./commands { BadInput }
import ./counts_file { CountsFile }
import ./damage { Damage }
import ./held_file { Replaced }
import ./messages
import ./refusal { Refusal }
import ./salvage { UnfitFolder }
import ./store { Store }

// Only these functions write to the record, so no new code can get around their claims.
claim never uses files except [
  files.read,
  io.make_folders,
  io.lock,
  io.File.lock,
  io.File.unlock,
  held_file.open,
  change_log.create,
  change_log.create_with,
  ChangeLog.append,
  ChangeLog.confirm_tip,
  CountsFile.save,
]

claim never uses ChangeLog.append except [Store.append, Store.save_correction]
claim never uses change_log.create_with except [salvage.make_log]
claim never uses CountsFile.save except [Store.save_counts]

// No change is saved until the pages behind it have been compared with the log.
claim before ChangeLog.append(_, meeting, _, _, _) { Store.mend_stale_pages(_, meeting) returned _ }

// `reads_back` is about the files as a run finds them. A read after a change would make it false,
// and the claims that assume it would then say nothing.
claim before ChangeLog.entries_after(_, _) { ChangeLog.append never called }
claim before CountsFile.read_page(_, _) { ChangeLog.append never called }

table Exit    | code: u8 {
  refused     | 1
  bad_input   | 2
  disk_failed | 3
  damaged     | 4
}

fn report(exit: Exit, message: Str) -> u8 {
  io.report(exit.code, "minutes: {system.unquoted_line(message)}")
}

fn main() -> u8 {
  options = cli.read<Options>("minutes") catch e { return cli.report(e) }
  answer = commands.run(options.folder.path(), options.command) catch failure {
    return match failure {
      Refusal(refusal) => report(:refused, messages.explain_refusal(refusal))
      UnfitFolder(reason) => report(:refused, messages.explain_unfit_folder(reason))
      BadInput(bad) => report(:bad_input, bad.reason)
      io.Error(cause) => report(:disk_failed, "{cause}")
      ReadOnly(log) => report(:disk_failed, "{log.cause}")
      Unconfirmed(change) => report(:disk_failed, messages.maybe_saved(change.cause))
      Damage(damage) => {
        for line in messages.explain_all_damage(damage) { _ = report(:damaged, line) }
        Exit.damaged.code
      }
      Replaced(_) => report(:damaged, messages.log_replaced)
    }
  }

  io.write_stdout(answer.text) catch e { return report(:disk_failed, messages.output_lost(e)) }
  if answer.has_losses { Exit.damaged.code } else { 0 }
}
