// What each command says about a damaged log, and whether its advice works.
import server/scenarios { run_command, write_file }
import ../layout
import ./helpers {
  append_and_correct, append_two_meetings, bytes_of, expect_fails, expect_prints, flip_bits,
  header_offsets, latest_damage, log_damage, salvage_advice, text_offsets, with_tool,
}

test "damage is reported by the commands that meet it" with scenarios {
  with_tool(() => {
    append_two_meetings()
    flip_bits("town", [bytes_of("town/log").size - 1])
    log = bytes_of("town/log")
    message = latest_damage(2)
    expect_fails("town show 2", 4, message)
    expect_fails("town check", 4, message)
    expect_prints("town correct 2 february", "saved meeting 2: 2 words (was 2)\n")
    expect_fails("town check", 4, "the text is damaged in meeting 2, version 1. {salvage_advice}")
    _ = run_command("town salvage rescued")
    expect_prints("rescued check", "ok: 7 words in 2 meetings\n")

    cut_at = layout.first_entry + 8
    write_file("town/log", log[..cut_at])
    expect_fails("town total", 4, log_damage(cut_at))
  })
}

test "check names every damaged version, in order" with scenarios {
  with_tool(() => {
    append_and_correct()
    expect_prints("town restore 1 1", "saved meeting 1: 5 words (was 3)\n")
    flip_bits("town", text_offsets)
    names = "meeting 1, version 1; meeting 1, version 2; meeting 2, version 1"
    expect_fails("town check", 4, "the text is damaged in {names}. {salvage_advice}")
  })
}

test "a damaged header gets the advice to salvage, and not to correct" with scenarios {
  with_tool(() => {
    append_two_meetings()
    flip_bits("town", [layout.first_entry + 3])
    expect_fails("town show 1", 4, log_damage(layout.first_entry))
    expect_fails("town check", 4, log_damage(layout.first_entry))
    write_file("town/log", "not a log\n")
    expect_fails("town total", 4, log_damage(0))
  })
}

test "wherever the log is damaged, the advice that a command gives gets the clerk past check"
    with scenarios {
  set_time_limit(120s)
  with_tool(() => {
    append_and_correct()
    sound = bytes_of("town/log")
    counts = bytes_of("town/counts")
    command = each("show 1", "show 2", "total", "check", "append 1 fixed", "append 2 february")
    has_counts = each(true, false)
    for at in header_offsets[0]..sound.size by 4 {  // That reaches every field of every header.
      var log = copy sound
      log[at] ^= 1
      write_file("town/log", log)
      write_file("town/counts", if has_counts { counts } else { [] })
      answer = run_command("town {command}")
      if answer.exit_code == 0 { continue }

      expect answer.exit_code == 4
      if header_offsets.first_where(start => start <= at < start + layout.header_size)
          is some(header_at) {
        expect answer.stderr == "minutes: {log_damage(header_at)}\n"
      } else if at < header_offsets[1] {
        expect command == "check"
        expect answer.stderr
          == "minutes: the text is damaged in meeting 1, version 1. {salvage_advice}\n"
      } else {
        meeting = if at < header_offsets[2] { 2 } else { 1 }
        expect answer.stderr == "minutes: {latest_damage(meeting)}\n"
        expect run_command("town correct {meeting} january").exit_code == 0
        expect_prints("town show {meeting}", "Called to order.\nBudget approved.\n")
      }

      _ = run_command("town salvage new{at}")
      expect run_command("new{at} check").exit_code == 0
    }
  })
}
