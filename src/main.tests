// These tests run the real main on a simulated machine.
import file_details
import sim
import server/scenarios {
  CommandResult, check_all_or_nothing, check_concurrent, main_host, read_file_bytes, run_command,
  write_file,
}
import ./layout
import ./command_tests/helpers {
  Files, append_and_correct, append_two_meetings, bytes_of, expect_fails, expect_lines,
  expect_prints, files_in, flip_bits, header_offsets, log_damage, reads, save_text, set_mode,
  shift_warning, text_offsets, version_damage, with_tool,
}

test "history lists the changes that were saved, and no repeats" with scenarios {
  with_tool(() => {
    append_and_correct()
    expect_prints("town correct 1 fixed", "meeting 1 is already saved with this text: 3 words\n")
    expect_lines("town history", [
      "change 1: meeting 1, version 1: 5 words",
      "change 2: meeting 2, version 1: 2 words",
      "change 3: meeting 1, version 2: 3 words (was 5)",
    ])
    expect_prints("town history 2", "change 2: meeting 2, version 1: 2 words\n")
    expect_fails("town history 3", 1, "there's no meeting 3. The last is 2")
    flip_bits("town", [header_offsets[2]])
    expect_fails("town history 2", 4, log_damage(header_offsets[2]))
  })
}

test "in the history, only word counts take commas" {
  entry = Entry { position: 5000, meeting: 1213, words: 1187, change: :correct(-813), text_at: 1 }
  expect history_line(Version { entry, number: 1001, words_before: 2000 })
    == "change 5000: meeting 1213, version 1001: 1,187 words (was 2,000)\n"
}

test "earlier texts and totals can be read" with scenarios {
  with_tool(() => {
    append_and_correct()
    expect_prints("town show 1 1", "Called to order.\nBudget approved.\n")
    expect_prints("town show 1 2", "Called to order.\n")
    expect_prints("town total --as-of 1", "5 words through meeting 1\n")
    expect_prints("town total --as-of 2", "7 words through meeting 2\n")
    expect_prints("town total 1 --as-of 3", "3 words through meeting 1\n")
    expect_fails("town total 2 --as-of 1", 1, "there's no meeting 2. The last is 1")
    expect_fails("town show 3 1", 1, "there's no meeting 3. The last is 2")
    for n in [4, Int.max_value()] {
      expect_fails("town total --as-of {n}", 1, "there's no change {n}. The last is 3")
      expect_fails("town show 1 {n}", 1, "meeting 1 has no version {n}. The last is version 2")
    }

    for bad in ["0", "-1", "first", "1.5"] {
      expect run_command("town total --as-of {bad}").exit_code == 2
      expect run_command("town show 1 {bad}").exit_code == 2
    }
  })
}

test "a damaged text only stops showing that text" with scenarios {
  with_tool(() => {
    append_and_correct()
    listed = run_command("town history").stdout
    flip_bits("town", [text_offsets[0]])
    expect_fails("town show 1 1", 4, version_damage(1, 1))
    expect_prints("town show 1 2", "Called to order.\n")
    expect_prints("town total --as-of 2", "7 words through meeting 2\n")
    expect_prints("town history", listed)
  })
}

test "a damaged header doesn't hide the texts and totals before it" with scenarios {
  with_tool(() => {
    append_and_correct()
    flip_bits("town", [header_offsets[1]])
    expect_prints("town show 1 1", "Called to order.\nBudget approved.\n")
    expect_prints("town total --as-of 1", "5 words through meeting 1\n")
    for command in ["show 1 2", "show 1 3", "show 2 1", "total --as-of 2", "total 1 --as-of 3"] {
      expect_fails("town {command}", 4, log_damage(header_offsets[1]))
    }
  })
}

test "the clerk restores a version, and an old correction doesn't undo that" with scenarios {
  with_tool(() => {
    expect_prints("town append 1 january", "saved meeting 1: 5 words\n")
    expect run_command("town append 2 -", input: "Adjourned.\n").stdout
      == "saved meeting 2: 1 word\n"
    expect_prints("town correct 1 fixed --replaces 1", "saved meeting 1: 3 words (was 5)\n")
    expect_prints("town restore 1 1", "saved meeting 1: 5 words (was 3)\n")
    expect_prints(
      "town correct 1 fixed --replaces 1",
      "meeting 1 already had this correction, as version 2\n",
    )
    expect_lines("town history", [
      "change 1: meeting 1, version 1: 5 words",
      "change 2: meeting 2, version 1: 1 word",
      "change 3: meeting 1, version 2: 3 words (was 5)",
      "change 4: meeting 1, version 3: 5 words (was 3)",
    ])
    expect_prints("town total --as-of 3", "4 words through meeting 2\n")
    expect_prints("town show 1 2", "Called to order.\n")
  })
}

fn not_last(version: Int, last: Int) -> Text {
  "can't replace version {version} of meeting 1. The last is version {last}"
}

test "a repeated or mistaken restore or --replaces changes nothing" with scenarios {
  with_tool(() => {
    append_and_correct()
    log = bytes_of("town/log")
    for repeat in ["restore 1 2", "restore 1 2 --replaces 2", "correct 1 fixed --replaces 2"] {
      expect_prints("town {repeat}", "meeting 1 is already saved with this text: 3 words\n")
    }

    expect_prints(
      "town restore 1 2 --replaces 1",
      "meeting 1 already had this correction, as version 2\n",
    )
    expect_fails("town restore 1 1 --replaces 1", 1, not_last(1, 2))
    expect_fails("town correct 1 fixed --replaces 3", 1, not_last(3, 2))
    expect_fails("town restore 1 3", 1, "meeting 1 has no version 3. The last is version 2")
    expect_fails("town correct 3 fixed --replaces 1", 1, "there's no meeting 3. The last is 2")
    for bad in [
      "restore 1",
      "restore 1 0",
      "restore 1 1 --replaces x",
      "correct 1 - --replaces 0",
    ] {
      expect run_command("town {bad}").exit_code == 2
    }

    expect bytes_of("town/log") == log
  })
}

test "a damaged text can be replaced, but not restored or taken for a repeat" with scenarios {
  with_tool(() => {
    append_and_correct()
    flip_bits("town", [text_offsets[2]])
    expect_fails("town restore 1 2", 4, version_damage(1, 2))
    expect_fails("town correct 1 fixed --replaces 1", 1, not_last(1, 2))
    expect_prints("town restore 1 1 --replaces 2", "saved meeting 1: 5 words (was 3)\n")
  })
}

test "a damaged header may hide a version, so it stops --replaces" with scenarios {
  with_tool(() => {
    append_and_correct()
    flip_bits("town", [header_offsets[2]])
    expect_fails("town correct 1 february --replaces 1", 4, log_damage(header_offsets[2]))
  })
}

test "whatever fails, a restore happens completely or not at all" with scenarios {
  set_time_limit(120s)
  with_tool(() => {
    append_and_correct()
    check_all_or_nothing("town restore 1 1 --replaces 2", reads: reads + ["town history"])
  })
}

test "of two commands at once that replace the same version, only one does" with scenarios {
  other = each("town correct 1 february --replaces 2", "town correct 1 january --replaces 2")
  with_tool(() => {
    append_and_correct()
    check_concurrent("town restore 1 1 --replaces 2", other, reads: reads + ["town history"])
  })
}

test "the clerk undoes a correction, and the slip stays on record" with scenarios {
  with_tool(() => {
    write_file("vote", "Called to order. Budget approved, five to two.\n")
    write_file("slip", "Adjourned.\n")
    expect_prints("town append 1 january", "saved meeting 1: 5 words\n")
    expect_prints("town correct 1 vote", "saved meeting 1: 8 words (was 5)\n")
    expect_prints("town correct 1 slip", "saved meeting 1: 1 word (was 8)\n")
    expect_prints("town append 2 february", "saved meeting 2: 2 words\n")
    expect_fails("town undo 2", 1, "meeting 2 has never been corrected, so there's nothing to undo")
    expect_prints("town undo 1", "saved meeting 1: 8 words (was 1)\n")
    expect_lines("town history", [
      "change 1: meeting 1, version 1: 5 words",
      "change 2: meeting 1, version 2: 8 words (was 5)",
      "change 3: meeting 1, version 3: 1 word (was 8)",
      "change 4: meeting 2, version 1: 2 words",
      "change 5: meeting 1, version 4: 8 words (was 1)",
    ])
    expect_prints("town total", "10 words through meeting 2\n")
    expect_prints("town show 1", "Called to order. Budget approved, five to two.\n")
    expect_prints("town show 1 3", "Adjourned.\n")
  })
}

test "an undo takes back a restore, but not another undo" with scenarios {
  with_tool(() => {
    append_and_correct()
    expect_prints("town restore 1 1", "saved meeting 1: 5 words (was 3)\n")
    expect_prints("town undo 1", "saved meeting 1: 3 words (was 5)\n")
    expect_prints("town correct 2 fixed", "saved meeting 2: 3 words (was 2)\n")
    log = bytes_of("town/log")
    expect_prints("town undo 1", "meeting 1 is already saved with this text: 3 words\n")
    expect bytes_of("town/log") == log
  })
}

test "a mistaken undo changes nothing" with scenarios {
  with_tool(() => {
    expect run_command("town undo 1").exit_code == 1 and read_file_bytes("town/log") is none
    append_and_correct()
    log = bytes_of("town/log")
    expect_fails("town undo 3", 1, "there's no meeting 3. The last is 2")
    for bad in ["undo", "undo 0", "undo -1", "undo first", "undo 1 1", "undo 1 --replaces 2"] {
      expect run_command("town {bad}").exit_code == 2
    }

    set_mode("town/log", 0o444)
    expect_fails("town undo 1", 3, "\"town/log\": access is denied")
    expect bytes_of("town/log") == log
  })
}

test "an undo never passes over a damaged or lost version for an older one" with scenarios {
  with_tool(() => {
    append_and_correct()
    expect_prints("town correct 1 february", "saved meeting 1: 2 words (was 3)\n")
    flip_bits("town", [text_offsets[2]])
    expect run_command("town salvage rescued").exit_code == 4
    logs = (bytes_of("town/log"), read_file_bytes("rescued/log"))
    expect_fails("town undo 1", 4, version_damage(1, 2))
    expect_fails(
      "rescued undo 1",
      4,
      "the text of meeting 1, version 2 was lost before this record was salvaged",
    )
    expect (bytes_of("town/log"), read_file_bytes("rescued/log")) == logs
  })
}

test "a damaged header may hide a correction, so it stops an undo" with scenarios {
  with_tool(() => {
    append_and_correct()
    at = each(header_offsets)
    flip_bits("town", [at])
    log = bytes_of("town/log")
    for meeting in 1..=2 { expect_fails("town undo {meeting}", 4, log_damage(at)) }
    expect bytes_of("town/log") == log
  })
}

test "a correction can be undone even if its own text is damaged or lost" with scenarios {
  with_tool(() => {
    append_and_correct()
    flip_bits("town", [text_offsets[2]])
    expect run_command("town salvage rescued").exit_code == 4
    expect_prints("town undo 1", "saved meeting 1: 5 words (was 3)\n")
    expect_prints("rescued undo 1", "meeting 1 is already saved with this text: 5 words\n")
  })
}

test "an undo whose text is damaged can be made again after a salvage" with scenarios {
  with_tool(() => {
    append_and_correct()
    expect_prints("town undo 1", "saved meeting 1: 5 words (was 3)\n")
    flip_bits("town", [bytes_of("town/log").size - 1])
    expect_fails("town undo 1", 4, version_damage(1, 3))
    expect run_command("town salvage rescued").exit_code == 4
    expect_prints("rescued undo 1", "saved meeting 1: 5 words (was 3)\n")
  })
}

test "a repeated undo goes no further back once salvage has dropped the slip" with scenarios {
  with_tool(() => {
    append_and_correct()
    slip_at = bytes_of("town/log").size
    expect_prints("town correct 1 february", "saved meeting 1: 2 words (was 3)\n")
    expect_prints("town undo 1", "saved meeting 1: 3 words (was 2)\n")
    flip_bits("town", [slip_at])
    expect run_command("town salvage rescued").exit_code == 4
    expect_prints("rescued undo 1", "meeting 1 is already saved with this text: 3 words\n")
  })
}

test "whatever fails, an undo happens completely or not at all" with scenarios {
  set_time_limit(120s)
  with_tool(() => {
    append_and_correct()
    check_all_or_nothing("town undo 1", reads: reads + ["town history"])
  })
}

test "an undo and another change at once act as if one ran after the other" with scenarios {
  other = each("town undo 1", "town correct 1 february", "town restore 1 1")
  with_tool(() => {
    append_and_correct()
    check_concurrent("town undo 1", other, reads: reads + ["town history"])
  })
}

fn undo_doubt(meeting: Int) -> Text {
  "a change that salvage couldn't place may have corrected meeting {meeting}, so there's no telling what to undo. To go back to a version, use restore"
}

test "an undo is refused where a change that salvage couldn't place may matter" with scenarios {
  with_tool(() => {
    save_text("town append 1", "Draft 1008.\n")
    save_text("town append 2", "No quorum, 1152.\n")
    approved_at = bytes_of("town/log").size
    save_text("town correct 1", "Motion 1057 was approved.\n")
    save_text("town correct 1", "These are the wrong minutes, 1104.\n")
    save_text("town append 3", "Adjourned 1329.\n")
    save_text("town correct 3", "Adjourned at nine, 1838.\n\n\n")
    flip_bits("town", [approved_at])
    report: List<Text> = [
      "a lost change may have been a correction, so meeting 2 may be out of date",
      shift_warning(3),
      "salvaged 3 meetings: 13 words\n",
    ]

    expect run_command("town salvage rescued")
      == CommandResult { exit_code: 4, stdout: report.join("\n") }
    log = read_file_bytes("rescued/log")
    for meeting in 1..=2 {
      expect_fails("rescued undo {meeting}", 4, undo_doubt(meeting))
    }

    expect read_file_bytes("rescued/log") == log
    expect_prints("rescued undo 3", "saved meeting 3: 2 words (was 4)\n")

    expect_prints("rescued salvage again", "salvaged 3 meetings: 11 words\n")
    expect_fails("again undo 1", 4, undo_doubt(1))
    expect run_command("again correct 2 -", input: "Slip.\n").stdout
      == "saved meeting 2: 1 word (was 3)\n"
    expect_prints("again undo 2", "saved meeting 2: 3 words (was 1)\n")
  })
}

test "an undo doesn't take back a good correction in place of a slip that was lost" with scenarios {
  with_tool(() => {
    append_and_correct()
    slip_at = bytes_of("town/log").size
    save_text("town correct 1", "the wrong minutes")
    flip_bits("town", if each(true, false) { [slip_at] } else { layout.tips[..] + [slip_at] })
    expect run_command("town salvage rescued").exit_code == 4
    expect_fails("rescued undo 1", 4, undo_doubt(1))

    // The advice works, and can be undone.
    expect_prints("rescued restore 1 1", "saved meeting 1: 5 words (was 3)\n")
    expect_prints("rescued undo 1", "saved meeting 1: 3 words (was 5)\n")
  })
}

test "a later salvage keeps the refusal to undo, whichever change it loses" with scenarios {
  set_time_limit(120s)
  with_tool(() => {
    append_and_correct()
    save_text("town correct 1", "the wrong minutes")
    flip_bits("town", [header_offsets[2]])
    expect run_command("town salvage rescued").exit_code == 4
    save_text("rescued append 3", "carried")
    flip_bits("rescued", [each(header_offsets) + each(0, layout.header_size)])
    expect run_command("rescued salvage again").exit_code == 4
    for meeting in 1..=2 { expect_fails("again undo {meeting}", 4, undo_doubt(meeting)) }
    expect run_command("again undo 3").exit_code == 1
  })
}

test "a correction that was saved after a salvage can be undone after the next" with scenarios {
  with_tool(() => {
    append_and_correct()
    flip_bits("town", if each(true, false) { header_offsets[2..] } else { layout.tips })
    expect run_command("town salvage rescued").exit_code == 4
    save_text("rescued correct 2", "Slip.")
    expect run_command("rescued salvage again").exit_code == 0
    expect_fails("again undo 1", 4, undo_doubt(1))
    expect_prints("again undo 2", "saved meeting 2: 2 words (was 1)\n")
    expect_prints("again undo 2", "meeting 2 is already saved with this text: 2 words\n")
  })
}

test "the refusal to undo outlasts the header of every change that was salvaged" with scenarios {
  with_tool(() => {
    append_and_correct()
    flip_bits("town", [header_offsets[2]])
    expect run_command("town salvage rescued").exit_code == 4
    save_text("rescued append 3", "carried")
    flip_bits("rescued", header_offsets[..2] + [each(layout.doubt_marks)])
    expect run_command("rescued salvage again").exit_code == 4
    for meeting in 1..=2 { expect_fails("again undo {meeting}", 4, undo_doubt(meeting)) }
  })
}

fn rename(from: Path, to: Path) {
  main_host().run_function(() => io.rename(from, to) catch _ { panic("the move failed") })
}

// What `town` has as a command starts.
type Start = whole_record | just_the_log | nothing

// These commands write to `town` in each of the ways that there are.
table Writer    | start: Start  | arguments: Str {
  append        | :whole_record | "PLACE/town append 3 february"
  undo          | :whole_record | "PLACE/town undo 1"
  recovery      | :just_the_log | "PLACE/town total"
  first_append  | :nothing      | "PLACE/town append 1 february"
  salvage_to_it | :nothing      | "town salvage PLACE/town"
}

// How `copy` gets into `town`'s place. The last stops halfway through a swap.
type Move = log | folder | folder_away

// Each try has a place of its own, with a `town` and a `copy` in it.
fn Writer.prepare(self, place: Str, own: Files, moved: Files) {
  moved.write_to("{place}/copy")
  match @start {
    :whole_record => own.write_to("{place}/town")
    :just_the_log => write_file("{place}/town/log", own.log)
    :nothing => write_file("{place}/town/agenda", "")
  }
}

fn Writer.run_in(self, place: Str) -> CommandResult {
  run_command(@arguments.replace("PLACE", place))
}

fn Move.make_in(self, place: Str) {
  if self == :log { return rename("./{place}/copy/log", "./{place}/town/log") }
  rename("./{place}/town", "./{place}/old")
  if self == :folder { rename("./{place}/copy", "./{place}/town") }
}

data Outcome { exit_code: Int, stdout: Text, log: List<u8>? }

fn outcome_in(place: Str, answer: CommandResult) -> Outcome {
  Outcome {
    exit_code: answer.exit_code,
    stdout: answer.stdout,
    log: read_file_bytes("{place}/town/log"),
  }
}

// Each command gives what it does for a folder with just that log, or is refused.
fn expect_own_answers(place: Str) {
  write_file("{place}/alone/log", read_file_bytes("{place}/town/log") else return)
  for command in ["total", "show 1"] {
    answer = run_command("{place}/town {command}")
    expect answer.exit_code == 4 or answer == run_command("{place}/alone {command}")
  }
}

test "whenever a log is moved in, a command is refused or runs wholly before or after"
    with scenarios {
  set_time_limit(120s)
  with_tool(() => {
    append_two_meetings()
    older = files_in("town")
    save_text("town correct 1", "Called to order.")
    own = files_in("town")
    save_text("town append 3", "Carried.")
    (writer, move) = (each(Writer.all), each(Move.all))
    moved = if move == :folder_away or each(true, false) { older } else { files_in("town") }

    for place in ["before", "after"] { writer.prepare(place, own, moved) }
    answer_before = writer.run_in("before")
    for place in ["before", "after"] { move.make_in(place) }
    before = outcome_in("before", answer_before)
    after = outcome_in("after", writer.run_in("after"))
    for operation in 1..1000 {
      place = "at{operation}"
      writer.prepare(place, own, moved)
      (answer, was_moved) = sim.pause_at_file_operation(
        operation,
        1m,
        () => writer.run_in(place),
        _ => move.make_in(place),
      )

      if was_moved is none { return }  // So no operation was left out.
      outcome = outcome_in(place, answer)
      expect outcome == before
        or outcome == after
        or outcome == Outcome { ..before, exit_code: 4, stdout: "" }
      if move == :folder and outcome != after {
        expect bytes_of("./{place}/town/counts") == moved.counts
      }

      expect_own_answers(place)
    }

    panic("the command never ended")
  })
}

type Link = hard | symbolic

table RecordFile | path: Path       | from_sibling: Path {
  town_log       | "town/log"       | "../town/log"
  town_counts    | "town/counts"    | "../town/counts"
  rescued_log    | "rescued/log"    | "../rescued/log"
  rescued_counts | "rescued/counts" | "../rescued/counts"
}

// Gives a file a second name in a folder beside its own, in place of any file that had that name.
fn Link.make(self, original: RecordFile, name: Path) {
  main_host()
    .run_function(
      () => {
        io.remove(name)
        match self {
          :hard => file_details.make_hard_link(original.path, name)
          :symbolic => file_details.make_symlink(original.from_sibling, name)
        }
      } catch cause {
        panic("the link couldn't be made: {cause}")
      }
    )
}

const every_command: [Text] = [
  "total", "total --as-of 1", "show 1", "show 1 1", "history", "check", "append 1 january",
  "append 3 fixed", "correct 2 fixed", "restore 1 1", "undo 1",
]

const same_file =
  "log and counts are the same file. Remove counts, unless log is a symbolic link to it"

test "counts that are a link to the log are refused, and don't stop a salvage" with scenarios {
  with_tool(() => {
    append_and_correct()
    log = bytes_of("town/log")
    each(Link.all).make(:town_log, "town/counts")
    for command in every_command {
      answer = run_command("town {command}")
      expect bytes_of("town/log").size == log.size
      expect answer == CommandResult { exit_code: 4, stderr: "minutes: {same_file}\n" }
    }

    expect_prints("town salvage rescued", "salvaged 2 meetings: 5 words\n")
    expect bytes_of("town/log") == log
  })
}

test "however two records' files are linked, no command writes over a saved change" with scenarios {
  set_time_limit(120s)
  with_tool(() => {
    append_and_correct()
    expect run_command("town salvage rescued").exit_code == 0
    saved = bytes_of("town/log")

    // These names show what happens to each log, even if it loses its own.
    for kept in ["kept_town", "kept_rescued"] { write_file("{kept}/log", "") }
    Link.hard.make(:town_log, "kept_town/log")
    Link.hard.make(:rescued_log, "kept_rescued/log")

    (original, replaced_file) = (each(RecordFile.all), each(RecordFile.all))
    if original == replaced_file { return }
    each(Link.all).make(original, replaced_file.path)
    town_files = files_in("town")
    command = each("town total", "town correct 2 fixed", "town salvage rescued")
    _ = run_command(command)
    if command == "town salvage rescued" { expect files_in("town") == town_files }

    for kept in ["kept_town", "kept_rescued"] {
      log = bytes_of("./{kept}/log")
      expect log.size >= saved.size
        and log[layout.first_entry..].starts_with(saved[layout.first_entry..])
      expect run_command("{kept} check").exit_code == 0
    }
  })
}

test "a link is refused even if the log is damaged" with scenarios {
  with_tool(() => {
    append_and_correct()
    flip_bits("town", layout.tips)
    Link.hard.make(:town_log, "town/counts")
    expect_fails("town total", 4, same_file)
  })
}

test "a backup of the log that's named counts is left alone" with scenarios {
  with_tool(() => {
    append_and_correct()
    backup = bytes_of("town/log")
    write_file("town/counts", backup)
    expect run_command("town correct 2 fixed") == CommandResult {
      stdout: "saved meeting 2: 3 words (was 2)\n",
      stderr: "minutes: warning: the file counts is a log, so it wasn't written over. Move it somewhere else\n",
    }

    expect bytes_of("town/counts") == backup
  })
}

// Makes `linked` a folder that shares `town`'s log.
fn link_log() {
  write_file("linked/log", "")
  Link.hard.make(:town_log, "linked/log")
}

test "two folders that share their files both keep a correction" with scenarios {
  with_tool(() => {
    append_two_meetings()
    link_log()
    Link.hard.make(:town_counts, "linked/counts")
    check_concurrent("town correct 1 fixed", "linked correct 2 fixed", reads: ["town history"])
  })
}

type Shared = log | counts | both

test "whichever files two folders share, two commands at once act as if one ran after the other"
    with scenarios {
  set_time_limit(120s)
  with_tool(() => {
    append_and_correct()
    files_in("town").write_to("linked")
    shared = each(Shared.all)
    if shared != :counts { Link.hard.make(:town_log, "linked/log") }
    if shared != :log { Link.hard.make(:town_counts, "linked/counts") }
    (first, second) = each(
      ("town undo 1", "linked append 3 fixed"),
      ("town total", "linked correct 1 february"),
      ("town salvage rescued", "linked correct 2 fixed"),
    )

    check_concurrent(first, second, reads: ["town history", "town check", "linked check"])
  })
}
