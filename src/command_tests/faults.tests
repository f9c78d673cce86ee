// Appends and corrections under kills, power cuts and a failing disk, and two commands at once.
import server/scenarios {
  check_all_or_nothing, check_concurrent, power_loss, run_command, set_disk_fault, write_file,
}
import ./helpers { append_meetings, append_two_meetings, expect_prints, reads, set_mode, with_tool }

// Makes a record with 126 meetings of one word each, which fill two pages.
fn append_two_pages() { append_meetings(126, "aye") }

table Concurrent | arguments: Str {
  append_one     | "town append 3 january"
  append_another | "town append 3 february"
  correct_one    | "town correct 1 fixed"
  correct_other  | "town correct 1 february"
  total          | "town total"
}

test "whatever fails, the first append happens completely or not at all" with scenarios {
  with_tool(() => check_all_or_nothing("town append 1 january", reads: reads))
}

test "whatever fails, an append that starts a page happens completely or not at all"
    with scenarios {
  set_time_limit(120s)
  with_tool(() => {
    append_two_pages()
    check_all_or_nothing("town append 127 january", reads: reads + ["town show 127"])
  })
}

test "whatever fails, a correction to two pages happens completely or not at all" with scenarios {
  set_time_limit(120s)
  with_tool(() => {
    append_two_pages()
    check_all_or_nothing("town correct 1 january", reads: reads)
  })
}

// A failed sync leaves bytes that read back but aren't on the disk, so this builds on whatever the
// faults left, and only then cuts the power.
test "what was saved or reported after a failure survives a later power cut" with scenarios {
  set_time_limit(120s)
  with_tool(() => {
    append_two_meetings()
    write_file("long", "aye ".repeat(3000))
    correction = simulate(() => run_command("town correct 1 long"))
    seen = run_command("town total").stdout
    is_corrected = seen == "3,002 words through meeting 2\n"
    expect is_corrected or (seen == "7 words through meeting 2\n" and correction.stdout == "")
    if each(true, false) { power_loss() }
    expect_prints("town append 3 long", "saved meeting 3: 3,000 words\n")
    power_loss()
    expect_prints(
      "town check",
      "ok: {if is_corrected { "6,002" } else { "3,007" }} words in 3 meetings\n",
    )
  })
}

test "on a full disk a change is refused, and the record can still be read" with scenarios {
  with_tool(() => {
    append_two_meetings()
    write_file("long", "aye ".repeat(3000))
    set_disk_fault(:full)
    refused = run_command("town append 3 long")
    expect refused.exit_code == 3 and refused.stdout == ""
    expect_prints("town total", "7 words through meeting 2\n")
    set_disk_fault(:ok)
    expect_prints("town append 3 long", "saved meeting 3: 3,000 words\n")
  })
}

test "a change is saved and counted even if the counts can't be written" with scenarios {
  with_tool(() => {
    append_two_meetings()
    set_mode("town/counts", 0o444)
    saved = run_command("town correct 1 fixed")
    expect saved.exit_code == 0 and saved.stdout == "saved meeting 1: 3 words (was 5)\n"
    expect saved.stderr.contains("minutes: warning:")
    power_loss()
    expect run_command("town append 3 january").stdout == "saved meeting 3: 5 words\n"
    expect run_command("town total").stdout == "10 words through meeting 3\n"
  })
}

test "two commands at once act as if one ran after the other" (
  first: Concurrent,
  second: Concurrent,
) with scenarios {
  with_tool(() => {
    append_two_meetings()
    check_concurrent(first.arguments, second.arguments, reads: reads + ["town check"])
  })
}

test "two first appends at once make one record" with scenarios {
  with_tool(() => check_concurrent("town append 1 january", "town append 1 fixed", reads: reads))
}
