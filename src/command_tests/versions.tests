// Earlier versions: history, past texts and totals, restore and --replaces.
import server/scenarios { check_all_or_nothing, check_concurrent, run_command }
import ./helpers {
  append_and_correct, bytes_of, expect_fails, expect_lines, expect_prints, flip_bits,
  header_offsets, log_damage, reads, text_offsets, version_damage, with_tool,
}

fn not_last(version: Int, last: Int) -> Text {
  "can't replace version {version} of meeting 1. The last is version {last}"
}

test "history lists the changes that were saved, and no repeats" with scenarios {
  with_tool(() => {
    append_and_correct()
    expect_prints("town correct 1 fixed", "meeting 1 is already saved with this text: 3 words\n")
    expect_lines("town history", [
      "change 1: meeting 1, version 1: 5 words",
      "change 2: meeting 2, version 1: 2 words",
      "change 3: meeting 1, version 2: 3 words (was 5)",
    ])
    expect_prints("town history 2", "change 2: meeting 2, version 1: 2 words\n")
    expect_fails("town history 3", 1, "there's no meeting 3. The last is 2")
    flip_bits("town", [header_offsets[2]])
    expect_fails("town history 2", 4, log_damage(header_offsets[2]))
  })
}

test "earlier texts and totals can be read" with scenarios {
  with_tool(() => {
    append_and_correct()
    expect_prints("town show 1 1", "Called to order.\nBudget approved.\n")
    expect_prints("town show 1 2", "Called to order.\n")
    expect_prints("town total --as-of 1", "5 words through meeting 1\n")
    expect_prints("town total --as-of 2", "7 words through meeting 2\n")
    expect_prints("town total 1 --as-of 3", "3 words through meeting 1\n")
    expect_fails("town total 2 --as-of 1", 1, "there's no meeting 2. The last is 1")
    expect_fails("town show 3 1", 1, "there's no meeting 3. The last is 2")
    for n in [4, Int.max_value()] {
      expect_fails("town total --as-of {n}", 1, "there's no change {n}. The last is 3")
      expect_fails("town show 1 {n}", 1, "meeting 1 has no version {n}. The last is version 2")
    }

    for bad in ["0", "-1", "first", "1.5"] {
      expect run_command("town total --as-of {bad}").exit_code == 2
      expect run_command("town show 1 {bad}").exit_code == 2
    }
  })
}

test "the clerk restores a version, and an old correction doesn't undo that" with scenarios {
  with_tool(() => {
    expect_prints("town append 1 january", "saved meeting 1: 5 words\n")
    expect run_command("town append 2 -", input: "Adjourned.\n").stdout
      == "saved meeting 2: 1 word\n"
    expect_prints("town correct 1 fixed --replaces 1", "saved meeting 1: 3 words (was 5)\n")
    expect_prints("town restore 1 1", "saved meeting 1: 5 words (was 3)\n")
    expect_prints(
      "town correct 1 fixed --replaces 1",
      "meeting 1 already had this correction, as version 2\n",
    )
    expect_lines("town history", [
      "change 1: meeting 1, version 1: 5 words",
      "change 2: meeting 2, version 1: 1 word",
      "change 3: meeting 1, version 2: 3 words (was 5)",
      "change 4: meeting 1, version 3: 5 words (was 3)",
    ])
    expect_prints("town total --as-of 3", "4 words through meeting 2\n")
    expect_prints("town show 1 2", "Called to order.\n")
  })
}

test "a repeated or mistaken restore or --replaces changes nothing" with scenarios {
  with_tool(() => {
    append_and_correct()
    log = bytes_of("town/log")
    for repeat in ["restore 1 2", "restore 1 2 --replaces 2", "correct 1 fixed --replaces 2"] {
      expect_prints("town {repeat}", "meeting 1 is already saved with this text: 3 words\n")
    }

    expect_prints(
      "town restore 1 2 --replaces 1",
      "meeting 1 already had this correction, as version 2\n",
    )
    expect_fails("town restore 1 1 --replaces 1", 1, not_last(1, 2))
    expect_fails("town correct 1 fixed --replaces 3", 1, not_last(3, 2))
    expect_fails("town restore 1 3", 1, "meeting 1 has no version 3. The last is version 2")
    expect_fails("town correct 3 fixed --replaces 1", 1, "there's no meeting 3. The last is 2")
    for bad in [
      "restore 1",
      "restore 1 0",
      "restore 1 1 --replaces x",
      "correct 1 - --replaces 0",
    ] {
      expect run_command("town {bad}").exit_code == 2
    }

    expect bytes_of("town/log") == log
  })
}

test "a damaged text only stops showing that text" with scenarios {
  with_tool(() => {
    append_and_correct()
    listed = run_command("town history").stdout
    flip_bits("town", [text_offsets[0]])
    expect_fails("town show 1 1", 4, version_damage(1, 1))
    expect_prints("town show 1 2", "Called to order.\n")
    expect_prints("town total --as-of 2", "7 words through meeting 2\n")
    expect_prints("town history", listed)
  })
}

test "a damaged header doesn't hide the texts and totals before it" with scenarios {
  with_tool(() => {
    append_and_correct()
    flip_bits("town", [header_offsets[1]])
    expect_prints("town show 1 1", "Called to order.\nBudget approved.\n")
    expect_prints("town total --as-of 1", "5 words through meeting 1\n")
    for command in ["show 1 2", "show 1 3", "show 2 1", "total --as-of 2", "total 1 --as-of 3"] {
      expect_fails("town {command}", 4, log_damage(header_offsets[1]))
    }
  })
}

test "a damaged text can be replaced, but not restored or taken for a repeat" with scenarios {
  with_tool(() => {
    append_and_correct()
    flip_bits("town", [text_offsets[2]])
    expect_fails("town restore 1 2", 4, version_damage(1, 2))
    expect_fails("town correct 1 fixed --replaces 1", 1, not_last(1, 2))
    expect_prints("town restore 1 1 --replaces 2", "saved meeting 1: 5 words (was 3)\n")
  })
}

test "a damaged header may hide a version, so it stops --replaces" with scenarios {
  with_tool(() => {
    append_and_correct()
    flip_bits("town", [header_offsets[2]])
    expect_fails("town correct 1 february --replaces 1", 4, log_damage(header_offsets[2]))
  })
}

test "whatever fails, a restore happens completely or not at all" with scenarios {
  set_time_limit(120s)
  with_tool(() => {
    append_and_correct()
    check_all_or_nothing("town restore 1 1 --replaces 2", reads: reads + ["town history"])
  })
}

test "of two commands at once that replace the same version, only one does" with scenarios {
  other = each("town correct 1 february --replaces 2", "town correct 1 january --replaces 2")
  with_tool(() => {
    append_and_correct()
    check_concurrent("town restore 1 1 --replaces 2", other, reads: reads + ["town history"])
  })
}
