// These tests run the real main on a simulated machine.
import file_details
import sim
import server/scenarios {
  CommandResult, check_concurrent, main_host, read_file_bytes, run_command, write_file,
}
import ./layout
import ./command_tests/helpers {
  Files, append_and_correct, append_two_meetings, bytes_of, expect_fails, expect_prints, files_in,
  flip_bits, save_text, with_tool,
}

test "in the history, only word counts take commas" {
  entry = Entry { position: 5000, meeting: 1213, words: 1187, change: :correct(-813), text_at: 1 }
  expect history_line(Version { entry, number: 1001, words_before: 2000 })
    == "change 5000: meeting 1213, version 1001: 1,187 words (was 2,000)\n"
}

fn rename(from: Path, to: Path) {
  main_host().run_function(() => io.rename(from, to) catch _ { panic("the move failed") })
}

// What `town` has as a command starts.
type Start = whole_record | just_the_log | nothing

// These commands write to `town` in each of the ways that there are.
table Writer    | start: Start  | arguments: Str {
  append        | :whole_record | "PLACE/town append 3 february"
  undo          | :whole_record | "PLACE/town undo 1"
  recovery      | :just_the_log | "PLACE/town total"
  first_append  | :nothing      | "PLACE/town append 1 february"
  salvage_to_it | :nothing      | "town salvage PLACE/town"
}

// How `copy` gets into `town`'s place. The last stops halfway through a swap.
type Move = log | folder | folder_away

// Each try has a place of its own, with a `town` and a `copy` in it.
fn Writer.prepare(self, place: Str, own: Files, moved: Files) {
  moved.write_to("{place}/copy")
  match @start {
    :whole_record => own.write_to("{place}/town")
    :just_the_log => write_file("{place}/town/log", own.log)
    :nothing => write_file("{place}/town/agenda", "")
  }
}

fn Writer.run_in(self, place: Str) -> CommandResult {
  run_command(@arguments.replace("PLACE", place))
}

fn Move.make_in(self, place: Str) {
  if self == :log { return rename("./{place}/copy/log", "./{place}/town/log") }
  rename("./{place}/town", "./{place}/old")
  if self == :folder { rename("./{place}/copy", "./{place}/town") }
}

data Outcome { exit_code: Int, stdout: Text, log: List<u8>? }

fn outcome_in(place: Str, answer: CommandResult) -> Outcome {
  Outcome {
    exit_code: answer.exit_code,
    stdout: answer.stdout,
    log: read_file_bytes("{place}/town/log"),
  }
}

// Each command gives what it does for a folder with just that log, or is refused.
fn expect_own_answers(place: Str) {
  write_file("{place}/alone/log", read_file_bytes("{place}/town/log") else return)
  for command in ["total", "show 1"] {
    answer = run_command("{place}/town {command}")
    expect answer.exit_code == 4 or answer == run_command("{place}/alone {command}")
  }
}

test "whenever a log is moved in, a command is refused or runs wholly before or after"
    with scenarios {
  set_time_limit(120s)
  with_tool(() => {
    append_two_meetings()
    older = files_in("town")
    save_text("town correct 1", "Called to order.")
    own = files_in("town")
    save_text("town append 3", "Carried.")
    (writer, move) = (each(Writer.all), each(Move.all))
    moved = if move == :folder_away or each(true, false) { older } else { files_in("town") }

    for place in ["before", "after"] { writer.prepare(place, own, moved) }
    answer_before = writer.run_in("before")
    for place in ["before", "after"] { move.make_in(place) }
    before = outcome_in("before", answer_before)
    after = outcome_in("after", writer.run_in("after"))
    for operation in 1..1000 {
      place = "at{operation}"
      writer.prepare(place, own, moved)
      (answer, was_moved) = sim.pause_at_file_operation(
        operation,
        1m,
        () => writer.run_in(place),
        _ => move.make_in(place),
      )

      if was_moved is none { return }  // So no operation was left out.
      outcome = outcome_in(place, answer)
      expect outcome == before
        or outcome == after
        or outcome == Outcome { ..before, exit_code: 4, stdout: "" }
      if move == :folder and outcome != after {
        expect bytes_of("./{place}/town/counts") == moved.counts
      }

      expect_own_answers(place)
    }

    panic("the command never ended")
  })
}

type Link = hard | symbolic

table RecordFile | path: Path       | from_sibling: Path {
  town_log       | "town/log"       | "../town/log"
  town_counts    | "town/counts"    | "../town/counts"
  rescued_log    | "rescued/log"    | "../rescued/log"
  rescued_counts | "rescued/counts" | "../rescued/counts"
}

// Gives a file a second name in a folder beside its own, in place of any file that had that name.
fn Link.make(self, original: RecordFile, name: Path) {
  main_host()
    .run_function(
      () => {
        io.remove(name)
        match self {
          :hard => file_details.make_hard_link(original.path, name)
          :symbolic => file_details.make_symlink(original.from_sibling, name)
        }
      } catch cause {
        panic("the link couldn't be made: {cause}")
      }
    )
}

const every_command: [Text] = [
  "total", "total --as-of 1", "show 1", "show 1 1", "history", "check", "append 1 january",
  "append 3 fixed", "correct 2 fixed", "restore 1 1", "undo 1",
]

const same_file =
  "log and counts are the same file. Remove counts, unless log is a symbolic link to it"

test "counts that are a link to the log are refused, and don't stop a salvage" with scenarios {
  with_tool(() => {
    append_and_correct()
    log = bytes_of("town/log")
    each(Link.all).make(:town_log, "town/counts")
    for command in every_command {
      answer = run_command("town {command}")
      expect bytes_of("town/log").size == log.size
      expect answer == CommandResult { exit_code: 4, stderr: "minutes: {same_file}\n" }
    }

    expect_prints("town salvage rescued", "salvaged 2 meetings: 5 words\n")
    expect bytes_of("town/log") == log
  })
}

test "however two records' files are linked, no command writes over a saved change" with scenarios {
  set_time_limit(120s)
  with_tool(() => {
    append_and_correct()
    expect run_command("town salvage rescued").exit_code == 0
    saved = bytes_of("town/log")

    // These names show what happens to each log, even if it loses its own.
    for kept in ["kept_town", "kept_rescued"] { write_file("{kept}/log", "") }
    Link.hard.make(:town_log, "kept_town/log")
    Link.hard.make(:rescued_log, "kept_rescued/log")

    (original, replaced_file) = (each(RecordFile.all), each(RecordFile.all))
    if original == replaced_file { return }
    each(Link.all).make(original, replaced_file.path)
    town_files = files_in("town")
    command = each("town total", "town correct 2 fixed", "town salvage rescued")
    _ = run_command(command)
    if command == "town salvage rescued" { expect files_in("town") == town_files }

    for kept in ["kept_town", "kept_rescued"] {
      log = bytes_of("./{kept}/log")
      expect log.size >= saved.size
        and log[layout.first_entry..].starts_with(saved[layout.first_entry..])
      expect run_command("{kept} check").exit_code == 0
    }
  })
}

test "a link is refused even if the log is damaged" with scenarios {
  with_tool(() => {
    append_and_correct()
    flip_bits("town", layout.tips)
    Link.hard.make(:town_log, "town/counts")
    expect_fails("town total", 4, same_file)
  })
}

test "a backup of the log that's named counts is left alone" with scenarios {
  with_tool(() => {
    append_and_correct()
    backup = bytes_of("town/log")
    write_file("town/counts", backup)
    expect run_command("town correct 2 fixed") == CommandResult {
      stdout: "saved meeting 2: 3 words (was 2)\n",
      stderr: "minutes: warning: the file counts is a log, so it wasn't written over. Move it somewhere else\n",
    }

    expect bytes_of("town/counts") == backup
  })
}

// Makes `linked` a folder that shares `town`'s log.
fn link_log() {
  write_file("linked/log", "")
  Link.hard.make(:town_log, "linked/log")
}

test "two folders that share their files both keep a correction" with scenarios {
  with_tool(() => {
    append_two_meetings()
    link_log()
    Link.hard.make(:town_counts, "linked/counts")
    check_concurrent("town correct 1 fixed", "linked correct 2 fixed", reads: ["town history"])
  })
}

type Shared = log | counts | both

test "whichever files two folders share, two commands at once act as if one ran after the other"
    with scenarios {
  set_time_limit(120s)
  with_tool(() => {
    append_and_correct()
    files_in("town").write_to("linked")
    shared = each(Shared.all)
    if shared != :counts { Link.hard.make(:town_log, "linked/log") }
    if shared != :log { Link.hard.make(:town_counts, "linked/counts") }
    (first, second) = each(
      ("town undo 1", "linked append 3 fixed"),
      ("town total", "linked correct 1 february"),
      ("town salvage rescued", "linked correct 2 fixed"),
    )

    check_concurrent(first, second, reads: ["town history", "town check", "linked check"])
  })
}
