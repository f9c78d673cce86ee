// A record's files that are links to each other, or to another record's.
import file_details
import io
import server/scenarios { CommandResult, check_concurrent, main_host, run_command, write_file }
import ../layout
import ./helpers {
  append_and_correct, append_two_meetings, bytes_of, expect_fails, expect_prints, files_in,
  flip_bits, with_tool,
}

type Link = hard | symbolic

type Shared = log | counts | both

table RecordFile | path: Path       | from_sibling: Path {
  town_log       | "town/log"       | "../town/log"
  town_counts    | "town/counts"    | "../town/counts"
  rescued_log    | "rescued/log"    | "../rescued/log"
  rescued_counts | "rescued/counts" | "../rescued/counts"
}

// Gives a file a second name in a folder beside its own, in place of any file that had that name.
fn Link.make(self, original: RecordFile, name: Path) {
  main_host()
    .run_function(
      () => {
        io.remove(name)
        match self {
          :hard => file_details.make_hard_link(original.path, name)
          :symbolic => file_details.make_symlink(original.from_sibling, name)
        }
      } catch cause {
        panic("the link couldn't be made: {cause}")
      }
    )
}

// Makes `linked` a folder that shares `town`'s log.
fn link_log() {
  write_file("linked/log", "")
  Link.hard.make(:town_log, "linked/log")
}

const every_command: [Text] = [
  "total", "total --as-of 1", "show 1", "show 1 1", "history", "check", "append 1 january",
  "append 3 fixed", "correct 2 fixed", "restore 1 1", "undo 1",
]

const same_file =
  "log and counts are the same file. Remove counts, unless log is a symbolic link to it"

test "counts that are a link to the log are refused, and don't stop a salvage" with scenarios {
  with_tool(() => {
    append_and_correct()
    log = bytes_of("town/log")
    each(Link.all).make(:town_log, "town/counts")
    for command in every_command {
      answer = run_command("town {command}")
      expect bytes_of("town/log").size == log.size
      expect answer == CommandResult { exit_code: 4, stderr: "minutes: {same_file}\n" }
    }

    expect_prints("town salvage rescued", "salvaged 2 meetings: 5 words\n")
    expect bytes_of("town/log") == log
  })
}

test "a link is refused even if the log is damaged" with scenarios {
  with_tool(() => {
    append_and_correct()
    flip_bits("town", layout.tips)
    Link.hard.make(:town_log, "town/counts")
    expect_fails("town total", 4, same_file)
  })
}

test "a backup of the log that's named counts is left alone" with scenarios {
  with_tool(() => {
    append_and_correct()
    backup = bytes_of("town/log")
    write_file("town/counts", backup)
    expect run_command("town correct 2 fixed") == CommandResult {
      stdout: "saved meeting 2: 3 words (was 2)\n",
      stderr: "minutes: warning: the file counts is a log, so it wasn't written over. Move it somewhere else\n",
    }

    expect bytes_of("town/counts") == backup
  })
}

test "however two records' files are linked, no command writes over a saved change" with scenarios {
  set_time_limit(120s)
  with_tool(() => {
    append_and_correct()
    expect run_command("town salvage rescued").exit_code == 0
    saved = bytes_of("town/log")

    // These names show what happens to each log, even if it loses its own.
    for kept in ["kept_town", "kept_rescued"] { write_file("{kept}/log", "") }
    Link.hard.make(:town_log, "kept_town/log")
    Link.hard.make(:rescued_log, "kept_rescued/log")

    (original, replaced_file) = (each(RecordFile.all), each(RecordFile.all))
    if original == replaced_file { return }
    each(Link.all).make(original, replaced_file.path)
    town_files = files_in("town")
    command = each("town total", "town correct 2 fixed", "town salvage rescued")
    _ = run_command(command)
    if command == "town salvage rescued" { expect files_in("town") == town_files }

    for kept in ["kept_town", "kept_rescued"] {
      log = bytes_of("./{kept}/log")
      expect log.size >= saved.size
        and log[layout.first_entry..].starts_with(saved[layout.first_entry..])
      expect run_command("{kept} check").exit_code == 0
    }
  })
}

test "two folders that share their files both keep a correction" with scenarios {
  with_tool(() => {
    append_two_meetings()
    link_log()
    Link.hard.make(:town_counts, "linked/counts")
    check_concurrent("town correct 1 fixed", "linked correct 2 fixed", reads: ["town history"])
  })
}

test "whichever files two folders share, two commands at once act as if one ran after the other"
    with scenarios {
  set_time_limit(120s)
  with_tool(() => {
    append_and_correct()
    files_in("town").write_to("linked")
    shared = each(Shared.all)
    if shared != :counts { Link.hard.make(:town_log, "linked/log") }
    if shared != :log { Link.hard.make(:town_counts, "linked/counts") }
    (first, second) = each(
      ("town undo 1", "linked append 3 fixed"),
      ("town total", "linked correct 1 february"),
      ("town salvage rescued", "linked correct 2 fixed"),
    )

    check_concurrent(first, second, reads: ["town history", "town check", "linked check"])
  })
}
