// Appending, correcting and asking for totals, and the mistakes that are refused.
import server/scenarios { read_file_bytes, run_command, write_file }
import ./helpers { append_two_meetings, expect_fails, expect_prints, log_damage, with_tool }

test "the clerk appends, corrects and asks for totals" with scenarios {
  with_tool(() => {
    append_two_meetings()
    expect_prints("town total 1", "5 words through meeting 1\n")
    expect_prints("town total", "7 words through meeting 2\n")
    expect_prints("town correct 1 fixed", "saved meeting 1: 3 words (was 5)\n")
    expect_prints("town total 1", "3 words through meeting 1\n")
    expect_prints("town total 2", "5 words through meeting 2\n")
    expect_prints("town show 1", "Called to order.\n")
    expect run_command("town append 3 -", input: "Adjourned").stdout == "saved meeting 3: 1 word\n"
    expect run_command("town append 4 -", input: "").stdout == "saved meeting 4: 0 words\n"
    expect_prints("town show 4", "")
    expect_prints("town total", "6 words through meeting 4\n")
    expect_prints("town check", "ok: 6 words in 4 meetings\n")
  })
}

test "a command that's run again changes nothing" with scenarios {
  with_tool(() => {
    append_two_meetings()
    expect_prints("town correct 1 fixed", "saved meeting 1: 3 words (was 5)\n")
    log = read_file_bytes("town/log")
    expect_prints("town correct 1 fixed", "meeting 1 is already saved with this text: 3 words\n")
    expect_prints("town append 2 february", "meeting 2 is already saved with this text: 2 words\n")
    expect read_file_bytes("town/log") == log
  })
}

test "mistakes are refused, and change nothing" with scenarios {
  with_tool(() => {
    no_record = "that folder has no minutes. To start a record there, append meeting 1"
    expect_fails("town total", 1, no_record)
    expect_fails("town append 2 january", 1, no_record)
    append_two_meetings()
    log = read_file_bytes("town/log")
    expect_fails("town total 3", 1, "there's no meeting 3. The last is 2")
    expect_fails("town correct 3 fixed", 1, "there's no meeting 3. The last is 2")
    expect_fails("town append 4 fixed", 1, "can't append meeting 4. The next is 3")
    expect_fails(
      "town append 1 fixed",
      1,
      "meeting 1 is already saved with other text. To replace it, use correct",
    )
    expect_fails("town append 3 march", 2, "\"march\": no such file or folder")
    expect_fails("town append 3 scan.pdf", 2, "the minutes have to be plain text in UTF-8")
    for meeting in ["0", "-1", "first", "9223372036854775807"] {
      expect run_command("town total {meeting}").exit_code == 2
    }

    expect read_file_bytes("town/log") == log
  })
}

test "someone else's files are left alone" with scenarios {
  with_tool(() => {
    write_file("roads/log", "potholes")
    write_file("votes/counts", "5-2")
    expect_fails("roads append 1 january", 4, log_damage(0))
    expect run_command("votes append 1 january").exit_code == 4
    expect read_file_bytes("roads/log") == "potholes".bytes
    expect read_file_bytes("votes/counts") == "5-2".bytes
  })
}
