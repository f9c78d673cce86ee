// What salvage reports and refuses, and what the new record has.
import server/scenarios {
  CommandResult, check_all_or_nothing, check_concurrent, power_loss, read_file_bytes, run_command,
  write_file,
}
import ../layout
import ./helpers {
  append_and_correct, append_meetings, append_two_meetings, bytes_of, expect_fails, expect_lines,
  expect_prints, flip_bits, header_offsets, latest_damage, shift_warning, text_offsets, with_tool,
}

const rescued_reads: [Text] = ["rescued check", "rescued show 1", "town check"]

fn expect_salvage(flipped: [Int], exit_code: Int, report: [Str]) {
  with_tool(() => {
    append_and_correct()
    flip_bits("town", flipped)
    for _ in 0..2 {
      expect run_command("town salvage rescued")
        == CommandResult { exit_code, stdout: report.join("\n") + "\n" }
    }
  })
}

test "a sound record is salvaged whatever its counts hold, and a repeat says the same"
    with scenarios {
  with_tool(() => {
    append_and_correct()
    write_file("town/counts", "rubbish")
    expect_prints("town salvage rescued", "salvaged 2 meetings: 5 words\n")
    expect_prints("rescued show 1", "Called to order.\n")
    expect_prints("town salvage rescued", "salvaged 2 meetings: 5 words\n")
    expect_fails(
      "town salvage town",
      1,
      "the new record needs a folder and files of its own, outside the old one's",
    )
    expect read_file_bytes("town/counts") == "rubbish".bytes
  })
}

test "salvage reports a lost text that had been replaced" with scenarios {
  expect_salvage([each(header_offsets[0] + 3, text_offsets[0])], 4, [
    "meeting 1, version 1: earlier text lost",
    "salvaged 2 meetings: 5 words",
  ])
}

test "salvage reports each meeting that lost its latest text, in order" with scenarios {
  expect_salvage([each(header_offsets[1] + 3, text_offsets[1]), text_offsets[2]], 4, [
    "meeting 1: latest text lost, kept an earlier one",
    "meeting 2: lost, left empty",
    "salvaged 2 meetings: 5 words",
  ])
}

test "salvage says which meetings a lost correction may have been for" with scenarios {
  expect_salvage([header_offsets[2]], 4, [
    "a lost change may have been a correction, so meetings 1 to 2 may be out of date",
    shift_warning(3),
    "salvaged 2 meetings: 7 words",
  ])
}

test "salvage says that numbers may have shifted, even if no text is out of date" with scenarios {
  with_tool(() => {
    append_and_correct()
    for meeting in 1..=2 {
      expect run_command("town correct {meeting} january").exit_code == 0
    }

    flip_bits("town", [header_offsets[2]])
    stdout = "{shift_warning(3)}\nsalvaged 2 meetings: 10 words\n"
    expect run_command("town salvage rescued") == CommandResult { exit_code: 4, stdout }
    expect_lines("rescued history 1", [
      "change 1: meeting 1, version 1: 5 words",
      "change 3: meeting 1, version 2: 5 words (was 5)",
    ])
  })
}

test "salvage says when both copies of the tip are lost" with scenarios {
  expect_salvage(layout.tips, 4, [
    "there's no telling where the log ended, so later meetings and corrections may be missing",
    "salvaged 2 meetings: 5 words",
  ])
}

test "one bad byte costs only one of 240 meetings" with scenarios {
  with_tool(() => {
    append_meetings(240, "aye ".repeat(2000))
    var log = bytes_of("town/log")
    lost = each(240, 1)
    if lost == 240 { _ = log.pop() } else { log[layout.first_entry + 3] ^= 1 }
    write_file("copy/log", log)
    expect run_command("copy show 200").exit_code == 4
    stdout = "meeting {lost}: lost, left empty\nsalvaged 240 meetings: 478,000 words\n"
    expect run_command("copy salvage rescued") == CommandResult { exit_code: 4, stdout }
    expect_prints("rescued check", "ok: 478,000 words in 240 meetings\n")
    expect_prints("rescued show {lost}", "")
    expect_prints("rescued show 200", "aye ".repeat(2000))
    expect read_file_bytes("copy/log") == log and read_file_bytes("copy/counts") is none
  })
}

test "a salvaged record keeps the numbers of its lost versions" with scenarios {
  with_tool(() => {
    append_and_correct()
    expect run_command("town append 3 -", input: "").exit_code == 0
    flip_bits("town", [each(header_offsets[1] + 3, text_offsets[1]), text_offsets[2]])
    expect run_command("town salvage rescued").exit_code == 4
    for command in ["show 1 2", "restore 1 2"] {
      expect_fails(
        "rescued {command}",
        4,
        "the text of meeting 1, version 2 was lost before this record was salvaged",
      )
    }

    expect_prints("rescued show 1", "Called to order.\nBudget approved.\n")
    expect_prints("rescued correct 1 fixed --replaces 2", "saved meeting 1: 3 words (was 5)\n")
    expect_prints("rescued salvage again", "salvaged 3 meetings: 3 words\n")
    expect_lines("again history", [
      "change 1: meeting 1, version 1: 5 words",
      "change 2: meeting 2, version 1: lost",
      "change 3: meeting 1, version 2: lost",
      "change 4: meeting 3, version 1: 0 words",
      "change 5: meeting 1, version 3: 3 words (was 5)",
    ])
  })
}

test "the text that a lost version left in place still counts as the latest" with scenarios {
  with_tool(() => {
    append_and_correct()
    flip_bits("town", [text_offsets[2]])
    expect run_command("town salvage rescued").exit_code == 4
    flip_bits("rescued", [text_offsets[0]])
    expect_fails("rescued check", 4, latest_damage(1))
    answer = run_command("rescued salvage again")
    expect answer.exit_code == 4
      and answer.stdout.lines() == [
        "meeting 1, version 1: earlier text lost",
        "meeting 1: lost, left empty",
        "salvaged 2 meetings: 2 words",
      ]
  })
}

test "salvage makes no record if no text can be read" with scenarios {
  with_tool(() => {
    write_file("town/log", each("", "not a log\n"))
    expect_fails(
      "town salvage rescued",
      4,
      "no text in the log can be read, so there's nothing to salvage",
    )
    expect read_file_bytes("rescued/log") is none
  })
}

test "salvage refuses a folder that has the same log, but another record's counts" with scenarios {
  with_tool(() => {
    append_two_meetings()
    expect_prints("town salvage rescued", "salvaged 2 meetings: 7 words\n")
    expect_prints("rescued append 3 fixed", "saved meeting 3: 3 words\n")
    write_file("rescued/log", bytes_of("town/log"))
    counts = read_file_bytes("rescued/counts")
    expect_fails(
      "town salvage rescued",
      1,
      "the new folder already has another record. Choose a different folder",
    )
    expect read_file_bytes("rescued/counts") == counts
  })
}

test "whatever fails, a salvage makes the whole record or none" with scenarios {
  set_time_limit(120s)
  with_tool(() => {
    append_and_correct()
    flip_bits("town", [header_offsets[0]])
    check_all_or_nothing("town salvage rescued", reads: rescued_reads)
  })
}

test "what's saved in a salvaged record survives a power cut, however the salvage ended"
    with scenarios {
  set_time_limit(120s)
  with_tool(() => {
    append_two_meetings()
    _ = simulate(() => run_command("town salvage rescued"))
    if read_file_bytes("rescued/log") is none { return }
    expect_prints("rescued append 3 fixed", "saved meeting 3: 3 words\n")

    // The total depends on the faults, since bytes that can't be read are damage.
    checked = run_command("rescued check").stdout
    power_loss()
    expect_prints("rescued check", checked)
    expect_prints("rescued show 3", "Called to order.\n")
  })
}

test "a salvage and another command at once act as if one ran after the other" with scenarios {
  set_time_limit(120s)
  other = each(
    "town correct 1 fixed",
    "town salvage rescued",
    "rescued salvage town",
    "rescued append 1 fixed",
    "rescued append 3 fixed",
  )
  with_tool(() => {
    append_two_meetings()
    check_concurrent("town salvage rescued", other, reads: rescued_reads)
  })
}
