// Reading a read-only backup, and putting a backup back over counts from another history.
import server/scenarios { read_file_bytes, run_command, write_file }
import ../layout
import ./helpers {
  append_and_correct, append_two_meetings, bytes_of, expect_fails, expect_prints, files_in,
  flip_bits, save_text, set_mode, text_offsets, with_tool,
}

const counts_advice = "the counts don't go with the log. Restore the right log, or if it is right, remove the file counts"

const backup_commands: [Text] = [
  "total", "total 1", "total 3", "show 1", "check", "salvage rescued", "history", "history 1",
  "show 1 1", "total --as-of 2",
]

type Counts = missing | current | behind | ahead | rubbish | bad_page

const usual_reads: [Text] = ["total", "show 1", "show 2", "check"]

// Leaves the counts as a kill just before a command's last write does.
fn put_checkpoint_back(folder: Str, earlier_counts: [u8]) {
  var counts = bytes_of("./{folder}/counts")
  counts[..layout.tip_size].copy_from(earlier_counts[..layout.tip_size])
  write_file("{folder}/counts", counts)
}

test "a read-only folder with just the log can be read, but not changed" with scenarios {
  with_tool(() => {
    append_and_correct()
    write_file("backup/log", bytes_of("town/log"))
    set_mode("backup/log", 0o444)
    set_mode("backup", 0o555)
    total = run_command("backup total")
    expect (total.exit_code, total.stdout) == (0, "5 words through meeting 2\n")

    // Even a repeat is refused, since "already saved" promises that the tip is on the disk.
    changes = [
      "append 3 fixed",
      "append 2 february",
      "correct 1 january",
      "correct 1 fixed",
      "restore 1 1",
      "restore 1 2",
      "correct 1 fixed --replaces 1",
      "undo 1",
    ]

    for change in changes {
      expect_fails("backup {change}", 3, "\"backup/log\": access is denied")
    }
  })
}

test "a read-only copy answers like a writable one, whatever its counts are" with scenarios {
  set_time_limit(120s)
  with_tool(() => {
    append_two_meetings()
    behind = read_file_bytes("town/counts")
    expect_prints("town correct 1 fixed", "saved meeting 1: 3 words (was 5)\n")
    log = bytes_of("town/log")
    current = read_file_bytes("town/counts")
    expect_prints("town append 3 fixed", "saved meeting 3: 3 words\n")
    counts: List<u8>? = match each(Counts.all) {
      :missing => none
      :current => current
      :behind => behind
      :ahead => read_file_bytes("town/counts")
      :rubbish => copy "rubbish".bytes
      :bad_page => current.map(bytes => copy bytes[..layout.page(0) + layout.sector_size])
    }

    for folder in ["writable", "backup"] {
      write_file("{folder}/log", log)
      if counts is some(bytes) { write_file("{folder}/counts", bytes) }
    }

    (file_mode, folder_mode) = each((0o444, 0o555), (0o444, 0o755), (0o644, 0o555))
    set_mode("backup/log", file_mode)
    if counts is not none { set_mode("backup/counts", file_mode) }
    set_mode("backup", folder_mode)
    for command in backup_commands {
      answer = run_command("backup {command}")
      usual = run_command("writable {command}")
      expect answer.exit_code == usual.exit_code and answer.stdout == usual.stdout
      expect answer.stderr == usual.stderr
        or (answer.stderr.starts_with("minutes: warning:") and answer.stderr.lines().size == 1)
    }

    // No page may get ahead of a tip that couldn't be confirmed.
    if file_mode == 0o444 { expect read_file_bytes("backup/counts") == counts }
  })
}

test "a backup with another history is refused after a correction was killed" with scenarios {
  with_tool(() => {
    save_text("town append 1", "budget was approved")
    save_text("town append 2", "no quorum")
    monday = files_in("town")
    save_text(each("town correct 2", "town append 3"), "adjourned")
    tuesday = bytes_of("town/log")

    monday.write_to("town")
    save_text("town correct 1", "the budget was sent back to committee")
    put_checkpoint_back("town", monday.counts)
    write_file("town/log", tuesday)
    for command in usual_reads { expect_fails("town {command}", 4, counts_advice) }
  })
}

test "the sound original is refused in the folder of a salvage that was killed" with scenarios {
  with_tool(() => {
    append_and_correct()
    sound = bytes_of("town/log")
    flip_bits("town", [text_offsets[2]])
    expect run_command("town salvage rescued").exit_code == 4
    put_checkpoint_back("rescued", [u8(0); layout.tip_size])
    write_file("rescued/log", sound)
    for command in usual_reads { expect_fails("rescued {command}", 4, counts_advice) }
  })
}
