// Undoing a correction, in a sound record and in a damaged one.
import server/scenarios {
  check_all_or_nothing, check_concurrent, read_file_bytes, run_command, write_file,
}
import ./helpers {
  append_and_correct, bytes_of, expect_fails, expect_lines, expect_prints, flip_bits,
  header_offsets, log_damage, reads, set_mode, text_offsets, version_damage, with_tool,
}

test "the clerk undoes a correction, and the slip stays on record" with scenarios {
  with_tool(() => {
    write_file("vote", "Called to order. Budget approved, five to two.\n")
    write_file("slip", "Adjourned.\n")
    expect_prints("town append 1 january", "saved meeting 1: 5 words\n")
    expect_prints("town correct 1 vote", "saved meeting 1: 8 words (was 5)\n")
    expect_prints("town correct 1 slip", "saved meeting 1: 1 word (was 8)\n")
    expect_prints("town append 2 february", "saved meeting 2: 2 words\n")
    expect_fails("town undo 2", 1, "meeting 2 has never been corrected, so there's nothing to undo")
    expect_prints("town undo 1", "saved meeting 1: 8 words (was 1)\n")
    expect_lines("town history", [
      "change 1: meeting 1, version 1: 5 words",
      "change 2: meeting 1, version 2: 8 words (was 5)",
      "change 3: meeting 1, version 3: 1 word (was 8)",
      "change 4: meeting 2, version 1: 2 words",
      "change 5: meeting 1, version 4: 8 words (was 1)",
    ])
    expect_prints("town total", "10 words through meeting 2\n")
    expect_prints("town show 1", "Called to order. Budget approved, five to two.\n")
    expect_prints("town show 1 3", "Adjourned.\n")
  })
}

test "an undo takes back a restore, but not another undo" with scenarios {
  with_tool(() => {
    append_and_correct()
    expect_prints("town restore 1 1", "saved meeting 1: 5 words (was 3)\n")
    expect_prints("town undo 1", "saved meeting 1: 3 words (was 5)\n")
    expect_prints("town correct 2 fixed", "saved meeting 2: 3 words (was 2)\n")
    log = bytes_of("town/log")
    expect_prints("town undo 1", "meeting 1 is already saved with this text: 3 words\n")
    expect bytes_of("town/log") == log
  })
}

test "a mistaken undo changes nothing" with scenarios {
  with_tool(() => {
    expect run_command("town undo 1").exit_code == 1 and read_file_bytes("town/log") is none
    append_and_correct()
    log = bytes_of("town/log")
    expect_fails("town undo 3", 1, "there's no meeting 3. The last is 2")
    for bad in ["undo", "undo 0", "undo -1", "undo first", "undo 1 1", "undo 1 --replaces 2"] {
      expect run_command("town {bad}").exit_code == 2
    }

    set_mode("town/log", 0o444)
    expect_fails("town undo 1", 3, "\"town/log\": access is denied")
    expect bytes_of("town/log") == log
  })
}

test "an undo never passes over a damaged or lost version for an older one" with scenarios {
  with_tool(() => {
    append_and_correct()
    expect_prints("town correct 1 february", "saved meeting 1: 2 words (was 3)\n")
    flip_bits("town", [text_offsets[2]])
    expect run_command("town salvage rescued").exit_code == 4
    logs = (bytes_of("town/log"), read_file_bytes("rescued/log"))
    expect_fails("town undo 1", 4, version_damage(1, 2))
    expect_fails(
      "rescued undo 1",
      4,
      "the text of meeting 1, version 2 was lost before this record was salvaged",
    )
    expect (bytes_of("town/log"), read_file_bytes("rescued/log")) == logs
  })
}

test "a damaged header may hide a correction, so it stops an undo" with scenarios {
  with_tool(() => {
    append_and_correct()
    at = each(header_offsets)
    flip_bits("town", [at])
    log = bytes_of("town/log")
    for meeting in 1..=2 { expect_fails("town undo {meeting}", 4, log_damage(at)) }
    expect bytes_of("town/log") == log
  })
}

test "a correction can be undone even if its own text is damaged or lost" with scenarios {
  with_tool(() => {
    append_and_correct()
    flip_bits("town", [text_offsets[2]])
    expect run_command("town salvage rescued").exit_code == 4
    expect_prints("town undo 1", "saved meeting 1: 5 words (was 3)\n")
    expect_prints("rescued undo 1", "meeting 1 is already saved with this text: 5 words\n")
  })
}

test "an undo whose text is damaged can be made again after a salvage" with scenarios {
  with_tool(() => {
    append_and_correct()
    expect_prints("town undo 1", "saved meeting 1: 5 words (was 3)\n")
    flip_bits("town", [bytes_of("town/log").size - 1])
    expect_fails("town undo 1", 4, version_damage(1, 3))
    expect run_command("town salvage rescued").exit_code == 4
    expect_prints("rescued undo 1", "saved meeting 1: 5 words (was 3)\n")
  })
}

test "whatever fails, an undo happens completely or not at all" with scenarios {
  set_time_limit(120s)
  with_tool(() => {
    append_and_correct()
    check_all_or_nothing("town undo 1", reads: reads + ["town history"])
  })
}

test "an undo and another change at once act as if one ran after the other" with scenarios {
  other = each("town undo 1", "town correct 1 february", "town restore 1 1")
  with_tool(() => {
    append_and_correct()
    check_concurrent("town undo 1", other, reads: reads + ["town history"])
  })
}
