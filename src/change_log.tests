import system { FakeDisk }
import ./layout

with Fs, Disk, FileInfo, FileControl = FakeDisk.new()

// Makes a log with one meeting and a correction of it, and returns the two entries.
fn write_two_entries() -> List<Entry> {
  create(".")
  var log = open("log")
  [log.append(1, 2, :append(2), "all present"), log.append(1, 1, :correct(-1), "adjourned")]
}

fn saved_texts() -> List<Text> {
  log = open("log")
  log.entries_after(Tip {}).map(entry => log.text(entry.text_at))
}

fn damage(at: Int) { Fs.files["log"][at] ^= 1 }

test "entries and their texts read back" {
  written = write_two_entries()
  log = open("log")
  expect log.tip == Tip { position: 2, meetings: 1, end: Fs.files["log"].size }
  expect log.entries_after(Tip {}) == written
  expect log.entries_after(log.tip).is_empty()
  _ = take log
  expect saved_texts() == ["all present", "adjourned"]
}

test "each kind of entry has the code that existing logs have, and reads back" {
  (code, change, is_undo, is_lost) = each(
    (1, Change.append(7), false, false),
    (2, Change.correct(7), false, false),
    (3, Change.append(7), false, true),
    (4, Change.correct(7), false, true),
    (5, Change.correct(7), true, false),
    (6, Change.correct(7), true, true),
  )

  at = layout.first_entry
  entry = Entry {
    position: 11,
    meeting: 12,
    words: 13,
    change,
    text_at: at + layout.header_size,
    is_undo,
    is_lost,
    doubted_through: 100,
  }

  header = Header { entry, text_size: 14, text_checksum: 15 }
  expect header.numbers() == [11, 12, 13, 800 + code, 7, 14, 15]
  expect Header.decode(at, blocks.encode(at, header.numbers())) == header
}

test "an undo reads back as one" {
  var written = write_two_entries()
  written.push(open("log").append(1, 2, :correct(1), "all present", is_undo: true))
  expect written.map(entry => entry.is_undo) == [false, false, true]
  expect open("log").entries_after(Tip {}) == written
}

test "a text is only replaced by a later entry for its own meeting" {
  create(".")
  var log = open("log")
  written = [
    log.append(1, 1, :append(1), "aye"),
    log.append(2, 0, :append(1), ""),
    log.append(1, 1, :correct(0), "nay"),
  ]

  expect written.map(entry => log.is_replaced(entry.text_at)) == [true, false, false]
  damage(written[1].text_at - 1)  // The search can't get past this header.
  expect not log.is_replaced(written[0].text_at)
}

test "what an unfinished change left is ignored, and then cut off" {
  _ = write_two_entries()
  Fs.files["log"].grow_by(500, 'x')
  _ = open("log").append(2, 1, :append(2), "quorum")
  expect saved_texts() == ["all present", "adjourned", "quorum"]
  expect Fs.files["log"].ends_with("quorum")
}

test "either copy of the tip is enough" {
  _ = write_two_entries()
  damage(each(layout.tips))
  expect saved_texts() == ["all present", "adjourned"]
}

test "a log with no good tip is refused" {
  _ = write_two_entries()
  for at in tip_offsets { damage(at) }
  expect open("log") fails Damage.log(0)
}

test "damage to any byte of a saved entry is reported, even in the last one" {
  _ = write_two_entries()
  for at in first_entry_at..Fs.files["log"].size {
    damage(at)
    expect saved_texts() fails Damage.log(_)
    damage(at)
  }
}

test "a log that has lost its end is refused, even if it ends between two entries" {
  written = write_two_entries()
  size = written[1].text_at - each(0, header_size)
  Fs.files["log"].truncate(size)
  expect open("log") fails Damage.log(_)
}

test "a power cut keeps all of an entry or none, and all if it was reported as saved" {
  _ = write_two_entries()
  damaged_tip = each([-1] + layout.tips[..])
  if damaged_tip >= 0 {
    file = io.open_to_write("log")
    file.write_at(damaged_tip, "torn")
    file.sync()
  }

  text = "moved and seconded ".repeat(300)
  Disk.garbles_torn_writes = true
  changes = each(0..=9)
  Disk.power_loss_after = changes
  is_saved = {
    var log = open("log")
    _ = log.append(2, 900, :append(901), text)
    true
  } catch _ {
    false
  }

  if changes == 9 { expect is_saved }  // So no step was left out.
  Disk.restart(each(0..8))
  texts = saved_texts()
  expect texts == ["all present", "adjourned", text]
    or (not is_saved and texts == ["all present", "adjourned"])
}

// Changes one number in a block, and gives the block a good checksum again.
fn rewrite(at: Size, count: Size, index: Size, number: Int) {
  var numbers = blocks.read(io.open("log"), at, count) else panic("there's no block here")
  numbers[index] = number
  blocks.write(io.open_to_write("log"), at, numbers)
}

table BadHeader     | index: Size | number: Int {
  repeats_position  | 0           | 1
  skips_position    | 0           | 3
  corrects_unknown  | 1           | 2
  negative_words    | 2           | -1
  appends_again     | 3           | 1
  lost_append_again | 3           | 3
  unknown_kind      | 3           | 7
  negative_doubt    | 3           | -6
  runs_past_tip     | 5           | 1 << 50
}

test "an entry that can't be right is reported, even with a good checksum" {
  written = write_two_entries()
  bad = each(BadHeader.all)
  rewrite(written[1].text_at - header_size, header_numbers, bad.index, bad.number)
  expect open("log").entries_after(Tip {}) fails Damage.log(_)
  if bad == :runs_past_tip {
    expect open("log").text(written[1].text_at) fails Damage.log(_)
  }
}

test "a copy of the tip that can't be right is ignored, even with a good checksum" {
  _ = write_two_entries()
  tip = open("log").tip
  (index, number) = each((1, 3), (2, first_entry_at - 1))  // too many meetings, or too early an end
  rewrite(each(layout.tips), 3, index, number)
  expect open("log").tip == tip
}

test "the newer copy of the tip wins, whichever it is" {
  _ = write_two_entries()
  Tip {}.write(io.open_to_write("log"), each(layout.tips))
  expect saved_texts() == ["all present", "adjourned"]
}

test "the only good copy of the tip is written last" {
  _ = write_two_entries()
  (bad, good) = each(layout.tip_pairs)
  if each(true, false) { damage(bad) } else { Tip {}.write(io.open_to_write("log"), bad) }
  var log = open("log")
  if each(true, false) { log.confirm_tip() } else { _ = log.append(2, 1, :append(2), "quorum") }
  expect Disk.write_at.calls.last_items(2).map(call => call.args.at) == [bad, good]
}

test "a kill, and then a power cut during the recovery, leave a good copy of the tip" {
  _ = write_two_entries()
  Disk.snapshot_at = 5  // The kill comes between the first copy's write and its sync.
  _ = open("log").append(2, 1, :append(2), "quorum")

  // It takes this many cuts, as only about 1 in 300 garbles two unsynced writes at once.
  changes = each(1, 2)
  for seed in 0..1000 {
    with Fs, Disk, FileInfo, FileControl = Disk.at_snapshot() {
      expect tip_offsets.map(at => Tip.read(io.open("log"), at)?.position) == [2, 3]
      Disk.garbles_torn_writes = true
      Disk.power_loss_after = changes
      open("log").confirm_tip() catch _ {}
      Disk.restart(seed)
      expect saved_texts()[..2] == ["all present", "adjourned"]
    }
  }
}
