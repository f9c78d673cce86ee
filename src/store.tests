import system { FakeDisk }

with Fs, Disk, FileInfo, FileControl = FakeDisk.new()

fn text_of(count: Int) -> Text { "aye ".repeat(count) }

// Makes a record of this many meetings, and returns a plain list of their word counts.
fn make_record(meetings: Size) -> List<Int> {
  counts = List.filled_by(meetings, i => i % 7)
  var store = open("town", may_create: true)
  for i, count in counts { _ = store.append(i + 1, text_of(count)) }
  store.save_counts()
  counts
}

fn expect_record(counts: [Int]) {
  var store = open("town")
  expect store.meetings() == counts.size
  for i, count in counts {
    expect store.total(i + 1) == counts[..=i].sum()
    expect store.text(i + 1) == text_of(count)
  }

  store.save_counts()
}

fn correct_and_save(meeting: Number, count: Int) {
  var store = open("town")
  _ = store.correct(meeting, text_of(count))
  store.save_counts()
}

test "a repeated append or correction adds nothing to the log" {
  var store = open("town", may_create: true)
  expect store.append(1, "all in favor") == Receipt { is_new: true, words: 3 }
  expect not store.append(1, "all in favor").is_new
  expect store.correct(1, "all opposed") == Receipt { is_new: true, words: 2, words_before: 3 }
  expect not store.correct(1, "all opposed").is_new
  expect store.log.tip.position == 2 and store.total(1) == 2
}

test "a request that doesn't fit the record is refused" {
  expect open("town") fails Refusal.no_record
  _ = make_record(2)
  var store = open("town")
  expect store.append(4, "") fails Refusal.not_next(4, 2)
  expect store.append(2, "other") fails Refusal.has_other_text(2)
  expect store.correct(3, "") fails Refusal.no_such_meeting(3, 2)
  expect store.total(3) fails Refusal.no_such_meeting(3, 2)
  expect store.text(3) fails Refusal.no_such_meeting(3, 2)
}

type Written = not_at_all | first_half | second_half | fully

// Meeting 2 is in slots 2, 4 and so on up to 128, and so in each of the three pages.
test "a correction counts once, whichever of its pages were written or half written" {
  var counts = make_record(128)
  before = copy Fs.files["town/counts"]
  correct_and_save(2, 40)
  counts[1] = 40
  after = copy Fs.files["town/counts"]
  for mix in 0..64 {
    var left = copy before
    for page in 0..3 {
      at = 1024 * (page + 1)
      expect before[at..at + 1024] != after[at..at + 1024]
      (from, to) = match Written.all[(mix >> (2 * page)) % 4] {
        :not_at_all => (at, at)
        :first_half => (at, at + 512)
        :second_half => (at + 512, at + 1024)
        :fully => (at, at + 1024)
      }

      left[from..to].copy_from(after[from..to])
    }

    io.save("town/counts", left)
    expect_record(counts)
    expect Fs.files["town/counts"] == after
  }
}

test "a counts file that's ahead of the log is refused, and nothing is changed" {
  _ = make_record(3)
  older_log = copy Fs.files["town/log"]
  correct_and_save(2, 40)
  if each(true, false) { io.save("town/log", older_log) } else { io.remove("town/log") }
  if each(true, false) { Fs.files["town/counts"][0] ^= 1 }  // Then only the page shows it.
  files = copy Fs.files
  expect open("town", may_create: true) fails CountsMismatch {}
  expect Fs.files == files
}

test "a damaged text is reported, and a correction replaces it" {
  var counts = make_record(3)
  end = Fs.files["town/log"].size
  Fs.files["town/log"][end - 1] ^= 1
  expect open("town").text(3) fails DamagedText { meeting: 3 }
  expect open("town").check() fails DamagedText { meeting: 3 }
  correct_and_save(3, 2)
  expect_record(counts)
  expect open("town").check() == counts.sum()
}

// No crash leaves this, but a disk that lies about its syncs can.
test "check finds a page that has a good checksum, but missed a correction" {
  _ = make_record(70)
  stale = copy Fs.files["town/counts"][2048..]
  correct_and_save(2, 40)
  Fs.files["town/counts"][2048..].copy_from(stale)
  expect open("town").check() fails CountsMismatch {}
}

test "a wrong change in the log is found by check, and is gone once the counts are removed" {
  var counts = make_record(70)
  var log = change_log.open("town/log")
  if each(true, false) {
    _ = log.append(64, 2, :correct(6), text_of(2))
    counts[63] = 2
  } else {
    _ = log.append(71, 2, :append(9), text_of(2))
    counts.push(2)
  }

  expect open("town").check() fails CountsMismatch {}
  io.remove("town/counts")
  expect_record(counts)
  expect open("town").check() == counts.sum()

  Fs.files["town/counts"][2048] ^= 1  // Nor does it come back when that one page is rebuilt.
  expect_record(counts)
}

type Step =
  | append(words: u8)
  | correct(meeting: u8, words: u8)
  | damage_counts(at: u16)
  | cut_counts(at: u16)
  | remove_counts

// After a step, the run ends normally, or is killed before it writes its pages, or the power fails
// after a few of its writes to them.
type Ending = normal | killed | power_cut(changes: u8, seed: u8)
type Steps = List<(Step, Ending)> where it.size <= 12

test "the record agrees with a plain list, through crashes and damage" (steps: Steps) {
  var counts = make_record(126)  // The next meeting starts a third page.
  for (step, ending) in steps {
    saved = io.read("town/counts") catch io.Error { reason: :missing, .. } { [] }
    match step {
      :damage_counts(at) => if not saved.is_empty() {
        Fs.files["town/counts"][at % saved.size] ^= 4
      }
      :cut_counts(at) => io.save("town/counts", saved.first_items(at % 4096))
      :remove_counts => io.remove("town/counts")
      :append(_) | :correct(_, _) => {}
    }

    var store = open("town")
    if step is :append(count) {
      counts.push(count)
      _ = store.append(counts.size, text_of(count))
    }

    if step is :correct(pick, count) {
      counts[pick % counts.size] = count
      _ = store.correct(pick % counts.size + 1, text_of(count))
    }

    expect store.total(counts.size) == counts.sum()
    match ending {
      :normal => store.save_counts()
      :killed => {}
      :power_cut(changes, seed) => {
        Disk.power_loss_after = changes % 8
        store.save_counts() catch _ {}
        _ = take store
        Disk.restart(seed)
      }
    }
  }

  expect_record(counts)
}
