import system { FakeDisk }
import ./layout

with Fs, Disk, FileInfo, FileControl = FakeDisk.new()

// Makes a log with a meeting for each text, and returns where each header is.
fn write_log(texts: [Text]) -> List<Int> {
  change_log.create(".")
  var log = change_log.open("log"), offsets = List<Int>()
  for i, text in texts {
    offsets.push(log.append(i + 1, 0, :append(0), text).text_at - header_size)
  }

  offsets
}

// Returns the meeting and the word count of each entry that's found.
fn Remains.summary(self) -> List<(Int, Int?)> {
  @find_entries().map(found => (Int(found.header.entry.meeting), found.words.map(n => Int(n))))
}

test "damage to any byte of an entry costs only that entry" {
  offsets = write_log(["aye", "no quorum", ""])
  for at in offsets[1]..offsets[2] {
    Fs.files["log"][at] ^= 1
    if at < offsets[1] + header_size {
      expect open("log").summary() == [(1, 1), (3, 0)]
    } else {
      expect open("log").summary() == [(1, 1), (2, none), (3, 0)]
    }

    Fs.files["log"][at] ^= 1
  }
}

test "the search finds a header wherever one of its reads ends" {
  size = each(search_step - 2 * header_size - 1..=search_step + 1)
  _ = write_log(["x".repeat(size), ""])
  Fs.files["log"][first_entry_at] ^= 1
  expect open("log").summary() == [(2, 0)]
}

test "a log that's cut anywhere keeps the entries before the cut" {
  offsets = write_log(["aye", "no quorum"])
  for size in reverse offsets[1]..Fs.files["log"].size {
    Fs.files["log"].truncate(size)
    if size < offsets[1] + header_size {
      expect open("log").summary() == [(1, 1)]
    } else {
      expect open("log").summary() == [(1, 1), (2, none)]
    }
  }
}

test "the tip is the newest copy that can be read" {
  _ = write_log(["aye"])
  (older, newer) = each(layout.tip_pairs)
  Tip {}.write(io.open_to_write("log"), older)
  expect open("log").tip?.position == 1
  Fs.files["log"][newer] ^= 1
  expect open("log").tip == Tip {}
  Fs.files["log"][older] ^= 1
  expect open("log").tip is none
}

test "a sector that can't be read is damage, unless a second try reads it" {
  _ = write_log(["aye ".repeat(300), "no quorum"])
  log = open("log")
  Disk.read_at.answer_next(:failed(:other))
  expect log.summary() == [(1, 300), (2, 2)]

  for _ in 0..2 { Disk.read_at.answer_next(:failed(:other)) }
  expect log.summary() == [(2, 2)]

  // The rest of a read is kept.
  for _ in 0..2 { Disk.read_at.answer_next(:failed(:other)) }
  expect read_past_faults(log.file, 8700, 600)
    == concat([[unreadable; 4], Fs.files["log"][8704..9300]])
}
