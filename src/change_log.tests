import system { FakeDisk }

with Fs, Disk, FileInfo, FileControl = FakeDisk.new()

// Makes a log with one meeting and a correction of it, and returns the two entries.
fn write_two_entries() -> List<Entry> {
  create("log")
  var log = open("log")
  [log.append(1, 2, :append(2), "all present"), log.append(1, 1, :correct(-1), "adjourned")]
}

fn saved_texts() -> List<Text> {
  log = open("log")
  log.entries_after(Tip {}).map(entry => log.text(entry.text_at))
}

fn damage(at: Int) { Fs.files["log"][at] ^= 1 }

test "entries and their texts read back" {
  written = write_two_entries()
  log = open("log")
  expect log.tip == Tip { position: 2, meetings: 1, end: Fs.files["log"].size }
  expect log.entries_after(Tip {}) == written
  expect log.entries_after(log.tip).is_empty()
  expect saved_texts() == ["all present", "adjourned"]
}

test "what an unfinished change left is ignored, and then cut off" {
  _ = write_two_entries()
  Fs.files["log"].grow_by(500, 'x')
  var log = open("log")
  _ = log.append(2, 1, :append(2), "quorum")
  expect saved_texts() == ["all present", "adjourned", "quorum"]
  expect Fs.files["log"].ends_with("quorum")
}

test "either copy of the tip is enough" {
  _ = write_two_entries()
  damage(each(0, 4096))
  expect saved_texts() == ["all present", "adjourned"]
}

test "a log with no good tip is refused" {
  _ = write_two_entries()
  for at in tip_offsets { damage(at) }
  expect open("log") fails Damaged { at: 0 }
}

test "damage to any byte of a saved entry is reported, even in the last one" {
  _ = write_two_entries()
  for at in first_entry_at..Fs.files["log"].size {
    damage(at)
    expect saved_texts() fails Damaged { .. }
    damage(at)
  }
}

test "a log that has lost its end is refused, even if it ends between two entries" {
  written = write_two_entries()
  size = written[1].text_at - each(0, header_size)
  Fs.files["log"].truncate(size)
  expect open("log") fails Damaged { .. }
}

test "a power cut keeps all of an entry or none, and all if it was reported as saved" {
  _ = write_two_entries()
  damaged_tip = each(-1, 0, 4096)
  if damaged_tip >= 0 {
    file = io.open_to_write("log")
    file.write_at(damaged_tip, "torn")
    file.sync()
  }

  text = "moved and seconded ".repeat(300)
  Disk.garbles_torn_writes = true
  changes = each(0..=9)
  Disk.power_loss_after = changes
  is_saved = {
    var log = open("log")
    _ = log.append(2, 900, :append(901), text)
    true
  } catch _ {
    false
  }

  if changes == 9 { expect is_saved }  // So no step was left out.
  Disk.restart(each(0..8))
  texts = saved_texts()
  expect texts == ["all present", "adjourned", text]
    or (not is_saved and texts == ["all present", "adjourned"])
}
