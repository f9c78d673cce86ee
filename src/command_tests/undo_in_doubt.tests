// Undo after a salvage that couldn't place a change, or couldn't tell where the log ended.
import server/scenarios { CommandResult, read_file_bytes, run_command, write_file }
import ../layout
import ./helpers {
  append_and_correct, bytes_of, expect_fails, expect_prints, flip_bits, header_offsets, save_text,
  shift_warning, with_tool,
}

fn undo_doubt(meeting: Int) -> Text {
  "a change that salvage couldn't place may have corrected meeting {meeting}, so there's no telling what to undo. To go back to a version, use restore"
}

test "an undo is refused where a change that salvage couldn't place may matter" with scenarios {
  with_tool(() => {
    save_text("town append 1", "Draft 1008.\n")
    save_text("town append 2", "No quorum, 1152.\n")
    approved_at = bytes_of("town/log").size
    save_text("town correct 1", "Motion 1057 was approved.\n")
    save_text("town correct 1", "These are the wrong minutes, 1104.\n")
    save_text("town append 3", "Adjourned 1329.\n")
    save_text("town correct 3", "Adjourned at nine, 1838.\n\n\n")
    flip_bits("town", [approved_at])
    report: List<Text> = [
      "a lost change may have been a correction, so meeting 2 may be out of date",
      shift_warning(3),
      "salvaged 3 meetings: 13 words\n",
    ]

    expect run_command("town salvage rescued")
      == CommandResult { exit_code: 4, stdout: report.join("\n") }
    log = read_file_bytes("rescued/log")
    for meeting in 1..=2 {
      expect_fails("rescued undo {meeting}", 4, undo_doubt(meeting))
    }

    expect read_file_bytes("rescued/log") == log
    expect_prints("rescued undo 3", "saved meeting 3: 2 words (was 4)\n")

    expect_prints("rescued salvage again", "salvaged 3 meetings: 11 words\n")
    expect_fails("again undo 1", 4, undo_doubt(1))
    expect run_command("again correct 2 -", input: "Slip.\n").stdout
      == "saved meeting 2: 1 word (was 3)\n"
    expect_prints("again undo 2", "saved meeting 2: 3 words (was 1)\n")
  })
}

test "an undo doesn't take back a good correction in place of a slip that was lost" with scenarios {
  with_tool(() => {
    append_and_correct()
    slip_at = bytes_of("town/log").size
    save_text("town correct 1", "the wrong minutes")
    flip_bits("town", if each(true, false) { [slip_at] } else { layout.tips[..] + [slip_at] })
    expect run_command("town salvage rescued").exit_code == 4
    expect_fails("rescued undo 1", 4, undo_doubt(1))

    // The advice works, and can be undone.
    expect_prints("rescued restore 1 1", "saved meeting 1: 5 words (was 3)\n")
    expect_prints("rescued undo 1", "saved meeting 1: 3 words (was 5)\n")
  })
}

test "a repeated undo goes no further back once salvage has dropped the slip" with scenarios {
  with_tool(() => {
    append_and_correct()
    slip_at = bytes_of("town/log").size
    expect_prints("town correct 1 february", "saved meeting 1: 2 words (was 3)\n")
    expect_prints("town undo 1", "saved meeting 1: 3 words (was 2)\n")
    flip_bits("town", [slip_at])
    expect run_command("town salvage rescued").exit_code == 4
    expect_prints("rescued undo 1", "meeting 1 is already saved with this text: 3 words\n")
  })
}

test "a later salvage keeps the refusal to undo, whichever change it loses" with scenarios {
  set_time_limit(120s)
  with_tool(() => {
    append_and_correct()
    save_text("town correct 1", "the wrong minutes")
    flip_bits("town", [header_offsets[2]])
    expect run_command("town salvage rescued").exit_code == 4
    save_text("rescued append 3", "carried")
    flip_bits("rescued", [each(header_offsets) + each(0, layout.header_size)])
    expect run_command("rescued salvage again").exit_code == 4
    for meeting in 1..=2 { expect_fails("again undo {meeting}", 4, undo_doubt(meeting)) }
    expect run_command("again undo 3").exit_code == 1
  })
}

test "a correction that was saved after a salvage can be undone after the next" with scenarios {
  with_tool(() => {
    append_and_correct()
    flip_bits("town", if each(true, false) { header_offsets[2..] } else { layout.tips })
    expect run_command("town salvage rescued").exit_code == 4
    save_text("rescued correct 2", "Slip.")
    expect run_command("rescued salvage again").exit_code == 0
    expect_fails("again undo 1", 4, undo_doubt(1))
    expect_prints("again undo 2", "saved meeting 2: 2 words (was 1)\n")
    expect_prints("again undo 2", "meeting 2 is already saved with this text: 2 words\n")
  })
}

test "the refusal to undo outlasts the header of every change that was salvaged" with scenarios {
  with_tool(() => {
    append_and_correct()
    flip_bits("town", [header_offsets[2]])
    expect run_command("town salvage rescued").exit_code == 4
    save_text("rescued append 3", "carried")
    flip_bits("rescued", header_offsets[..2] + [each(layout.doubt_marks)])
    expect run_command("rescued salvage again").exit_code == 4
    for meeting in 1..=2 { expect_fails("again undo {meeting}", 4, undo_doubt(meeting)) }
  })
}

test "the clerk carries on in a record that was salvaged with both tips lost" with scenarios {
  with_tool(() => {
    save_text("town append 1", "Draft 1008.\n")
    save_text("town append 2", "No quorum, 1152.\n")
    save_text("town correct 1", "Motion 1148 was approved." + "\n".repeat(12))
    var log = bytes_of("town/log")
    log[..layout.first_entry].fill(' ')
    write_file("copy/log", log)
    report = [
      "there's no telling where the log ended, so later meetings and corrections may be missing",
      "salvaged 2 meetings: 7 words\n",
    ]

    expect run_command("copy salvage rescued")
      == CommandResult { exit_code: 4, stdout: report.join("\n") }
    expect_fails("rescued undo 1", 4, undo_doubt(1))
    expect_prints("rescued restore 1 1", "saved meeting 1: 2 words (was 4)\n")
    expect_prints("rescued undo 1", "saved meeting 1: 4 words (was 2)\n")
    expect_prints("rescued undo 1", "meeting 1 is already saved with this text: 4 words\n")

    stderr = "minutes: can't replace version 2 of meeting 1. The last is version 4\n"
    expect run_command("rescued correct 1 - --replaces 2", input: "Motion withdrawn.\n")
      == CommandResult { exit_code: 1, stderr }
    expect run_command("rescued append 3 -", input: "\u{feff}\nItem\u{a0}4 - by-law carried.\r\n")
      == CommandResult { stdout: "saved meeting 3: 5 words\n" }
    expect_prints("rescued check", "ok: 12 words in 3 meetings\n")
  })
}
