import crc
import file_details
import system { FakeDisk }
import ./blocks
import ./layout
import ./salvage_report
import ./store

with Fs, Disk, FileInfo, FileControl = FakeDisk.new()

data Saved { meeting: Int, text: Text }

const changes: List<Saved> = [
  Saved { meeting: 1, text: "all present" },
  Saved { meeting: 2, text: "no quorum" },
  Saved { meeting: 1, text: "adjourned" },
]

fn make_record(folder: Path, saved: [Saved]) {
  var record = store.open(folder, may_create: true)
  for change in saved {
    if change.meeting > record.meetings() {
      _ = record.append(change.meeting, change.text)
    } else {
      _ = record.correct(change.meeting, change.text)
    }
  }

  record.save_counts()
}

fn changes_in(folder: Path) -> List<Saved> {
  log = change_log.open("{folder}/log")
  log.entries_after(Tip {})
    .map(entry => Saved { meeting: entry.meeting, text: log.text(entry.text_at) })
}

fn expect_refused(new: Path, expected: UnfitFolder) {
  files = copy Fs.files
  failure: UnfitFolder? = {
    _ = make_log("town", new)
    none
  } catch UnfitFolder(reason) {
    reason
  }

  expect failure == expected and Fs.files == files
}

test "a sound log is copied exactly, without a change that never finished" {
  make_record("town", changes)
  sound = copy Fs.files["town/log"]
  make_record("town", [Saved { meeting: 3, text: "unfinished" }])
  Fs.files["town/log"][..first_entry_at].copy_from(sound[..first_entry_at])
  _ = make_log("town", "new")
  expect Fs.files["new/log"] == sound
}

type Harm = flip(at: u16) | wipe(at: u16, size: u8) | cut(size: u8) | lose_tip(is_first: Bool)
type Harms = List<Harm> where it.size <= 4
type Picks = List<(u8, u8)> where 1 <= it.size <= 10

fn Harm.apply(self, edit log: List<u8>) {
  room = log.size - first_entry_at
  if room <= 0 { return }
  match self {
    :flip(at) => log[first_entry_at + at % room] ^= 1
    :wipe(at, size) => {
      from = first_entry_at + at % room
      log[from..min(from + size, log.size)].fill(0)
    }
    :cut(size) => log.truncate(log.size - size)
    :lose_tip(is_first) =>
      log[layout.tips[if is_first { 0 } else { 1 }]..][..layout.tip_size].fill(0)
  }
}

test "whatever the damage, the new record has the changes that it missed, and passes check" (
  picks: Picks,
  harms: Harms,
) {
  var saved = List<Saved>(), meetings = 0
  for i, (pick, words) in picks {
    saved.push(Saved {
      meeting: meetings + 1 - pick % (meetings + 1),
      text: "{i}" + " aye".repeat(words % 30),
    })

    meetings = max(meetings, saved[i].meeting)
  }

  make_record("town", saved)
  sound = copy Fs.files["town/log"]
  var log = copy sound
  for harm in harms { harm.apply(edit log) }
  io.save("town/log", log)

  var whole = List<Saved>(), at = first_entry_at
  for change in saved {
    end = at + header_size + change.text.size
    if end <= log.size and log[at..end] == sound[at..end] { whole.push(change) }
    at = end
  }

  files = copy Fs.files
  if whole.is_empty() {
    expect make_log("town", "new") fails Damage.nothing_left
    expect Fs.files == files and not io.exists("new")
    return
  }

  plan = make_log("town", "new")
  expect changes_in("new").filter(change => change.text != "") == whole
  _ = store.open("new").check()
  if plan.is_end_known { expect store.open("new").meetings() == meetings }
  expect make_log("town", "new") == plan
  expect store.open("new").history(none).count(version => not version.entry.is_lost) == whole.size

  // A second salvage keeps the lost versions, and has nothing to report.
  expect salvage_report.warnings(make_log("new", "newer")).is_empty()
  expect Fs.files["newer/log"] == Fs.files["new/log"]
  for name, bytes in files { expect Fs.files[name] == bytes }
}

test "the new folder can't be the old one, or be inside it, by any name" {
  make_record("town", changes)
  file_details.make_symlink("town", "alias")
  names: List<Path> = ["town", "./town/", "town/new", "alias", "alias/new/newer"]
  for new in names { expect_refused(new, :not_separate) }
  expect not io.exists("town/new")
}

test "the new folder can't share a file with the old one" {
  make_record("town", changes)
  make_record("new", changes)
  name = each("log", "counts")
  io.remove("new/{name}")
  file_details.make_hard_link("town/{each("log", "counts")}", "new/{name}")
  expect_refused("new", :not_separate)
}

test "any other record in the new folder is left alone" {
  make_record("town", changes)
  var other = copy changes
  match each(0..4) {
    0 => _ = other.pop()
    1 => other.push(Saved { meeting: 3, text: "" })
    2 => other[0].text = "one present"  // Only a text that was replaced is different.
    else => other.swap(1, 2)
  }

  make_record("new", other)
  expect_refused("new", :has_other_record)
  io.save("new/log", "potholes")
  expect_refused("new", :has_other_record)
  io.remove("new/log")
  expect_refused("new", :has_other_record)
}

fn expect_no_record() {
  files = copy Fs.files
  expect make_log("town", "new") fails Refusal.no_record
  expect Fs.files == files
}

test "a folder with no minutes is refused" {
  expect_no_record()
  io.make_folders("town")
  expect_no_record()
  make_record("town", [])
  expect_no_record()
  expect not io.exists("new")
}

test "a text that goes bad before it's copied leaves no record" {
  make_record("town", changes)
  source = remains.open("town/log")
  plan = rescue.plan(source.find_entries(), source.tip)
  io.open_to_write("town/log").write_at(source.size - 1, "?")
  io.make_folders("new")
  expect put_log("new", plan, source) fails io.Error { reason: :other, .. }
  expect io.list_names("new").is_empty()
}

// Returns a text for this offset that reads as a whole entry, which corrects meeting 1.
fn imitation(at: Size, position: Int) -> Text {
  var attempt = 0
  loop {
    text = "forged {attempt}"
    header = blocks.encode(at, [position, 1, 2, 2, 0, text.size, Int(crc.crc32c(0, text))])
    if concat([header, text]).into_text() is some(valid) { return valid }
    attempt += 1
  }
}

test "minutes that imitate an entry don't become another meeting's text" {
  make_record("town", changes[..1])
  header_at = Fs.files["town/log"].size
  text = "aye " + imitation(header_at + header_size + 4, each(1..=4)) + each("", " nay")
  last = Saved { meeting: 3, text: "carried" }
  make_record("town", [Saved { meeting: 2, text }, last])
  damaged_at = header_at + each(0, header_size)
  Fs.files["town/log"][damaged_at] ^= 1
  if each(true, false) { Fs.files["town/log"][..first_entry_at].fill(0) }
  _ = make_log("town", "new")
  expect changes_in("new") == [changes[0], Saved { meeting: 2, text: "" }, last]
}

test "counts that can't even be looked up don't stop a salvage or its repeat" {
  make_record("town", changes)
  Fs.denied = ["town/counts"]
  for _ in 0..2 {
    _ = make_log("town", "new")
    store.open("new").save_counts()
  }

  expect changes_in("new") == changes
}

test "an undo is still one after two salvages, even if its text is lost" {
  io.make_folders("town")
  change_log.create("town")
  var log = change_log.open("town/log")
  _ = log.append(1, 1, :append(1), "aye")
  _ = log.append(1, 1, :correct(0), "nay")
  undo = log.append(1, 1, :correct(0), "aye", is_undo: true)
  _ = take log
  is_lost = each(true, false)
  if is_lost { Fs.files["town/log"][undo.text_at] ^= 1 }
  _ = make_log("town", "new")
  _ = make_log("new", "newer")
  saved = change_log.open("newer/log").entries_after(Tip {})
  expect saved.map(entry => entry.is_undo) == [false, false, true]
  expect saved[2] == Entry { ..undo, is_lost }
}

type Act = append | correct | undo

// The clerk makes some changes. Then some entries lose their headers or texts, and she salvages.
data Round { acts: Acts, lost_headers: Losses, lost_texts: Losses, loses_tips: u8 }
type Acts = List<(Act, u8)> where it.size <= 6
type Losses = List<u8> where it.size <= 2
type Rounds = List<Round> where 1 <= it.size <= 3

fn Round.spoil(self, folder: Path) {
  saved = change_log.open("{folder}/log").entries_after(Tip {})
  file = io.open_to_write("{folder}/log")
  for pick in @lost_headers { file.write_at(saved[pick % saved.size].text_at - 8, "?") }
  for pick in @lost_texts {
    entry = saved[pick % saved.size]
    if not entry.is_lost { file.write_at(entry.text_at, "?") }
  }

  if @loses_tips % 8 == 7 { file.write_at(0, [u8(0); first_entry_at]) }
}

// What the clerk knows of a meeting, whatever the record has lost.
data Known { before_correction: Text? = none }

// An undo may be refused, but has to be right if it isn't.
fn expect_right_undo(edit record: store.Store, meeting: Int, known: Known) {
  changes_before = record.history(none).size
  _ = record.undo(meeting) catch failure {
    expect record.history(none).size == changes_before
    if failure is Refusal(_) { expect known.before_correction is none }
    return
  }

  expect known.before_correction == record.text(meeting)
}

test "whatever salvages lose, an undo gives no text but the one from before the last correction" (
  rounds: Rounds,
) {
  make_record("0", changes)
  var known: List<Known> = [Known { before_correction: changes[0].text }, Known {}]
  for i, round in rounds {
    var record = store.open("./{i}")
    for j, (act, pick) in round.acts {
      meeting = pick % known.size + 1
      match act {
        :append => {
          known.push(Known {})
          _ = record.append(known.size, "text {i}.{j}")
        }
        :correct => {
          known[meeting - 1].before_correction = record.text(meeting)
          _ = record.correct(meeting, "text {i}.{j}")
        }
        :undo => expect_right_undo(edit record, meeting, known[meeting - 1])
      }
    }

    _ = take record
    round.spoil("./{i}")
    plan = make_log("./{i}", "./{i + 1}") catch Damage.nothing_left { return }
    known.truncate(plan.meetings.size)  // With no tip, the last ones may be missing.
  }

  var record = store.open("./{rounds.size}")
  for i, meeting in known { expect_right_undo(edit record, i + 1, meeting) }
}
