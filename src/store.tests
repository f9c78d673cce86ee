import system { FakeDisk }
import ./blocks
import ./held_file { Replaced }
import ./layout

with Fs, Disk, FileInfo, FileControl = FakeDisk.new()

fn text_of(count: Int) -> Text { "aye ".repeat(count) }

// Makes a record of this many meetings, and returns a plain list of their word counts.
fn make_record(meetings: Size) -> List<Int> {
  counts = List.filled_by(meetings, i => i % 7)
  var store = open("town", may_create: true)
  for i, count in counts { _ = store.append(i + 1, text_of(count)) }
  store.save_counts()
  counts
}

fn expect_record(counts: [Int]) {
  run_request((edit store) => {
    expect store.meetings() == counts.size
    for i, count in counts {
      expect store.total(i + 1) == counts[..=i].sum()
      expect store.text(i + 1) == text_of(count)
    }
  })
}

fn open_counts() -> CountsFile {
  log = change_log.open("town/log").identity()
  counts_file.open("town/counts", log)
}

fn total_through(meeting: Number) -> Int { open("town").total(meeting) }

fn Store.set_text(edit self, meeting: Number, text: Str) {
  _ = if meeting > @meetings() { @append(meeting, text) } else { @save_correction(meeting, text) }
}

// Does what a command does: opens the record, makes a request, and writes the counts.
fn run_request<T, E>(request: fn(edit Store) -> T fails E) -> T {
  var store = open("town")
  answer = request(edit store)
  store.save_counts()
  answer
}

fn correct_and_save(meeting: Number, text: Str) {
  _ = run_request((edit store) => store.correct(meeting, text))
}

// Corrects a meeting, and then puts these bytes of the counts back as they were.
fn correct_and_lose(meeting: Number, text: Str, at: Size, size: Size) {
  stale = copy Fs.files["town/counts"][at..at + size]
  correct_and_save(meeting, text)
  Fs.files["town/counts"][at..at + size].copy_from(stale)
}

// No crash leaves such a stale page, but a disk that loses a synced write can.
fn correct_and_lose_page(meeting: Number, text: Str, page: Size) {
  correct_and_lose(meeting, text, layout.page(page), layout.page_size)
}

// Leaves the counts as a kill just before their last write does.
fn correct_and_lose_checkpoint(meeting: Number, text: Str) {
  correct_and_lose(meeting, text, layout.checkpoint, layout.tip_size)
}

// A power cut or a disk error comes after a few changes to the disk, and may come too late to stop
// anything.
type Mishap = power_cut(PowerCut) | disk_error(changes: u8)
data PowerCut { changes: u8, seed: u8 }

// In `save_counts`, the smallest draws come just after a page is written.
fn changes_before_fault(draw: u8, limit: Int) -> Int { (Int(draw) + 4) % limit }

// Has the power fail after fewer than this many changes from now. The test then restarts the disk.
fn PowerCut.schedule(self, limit: Int) {
  Disk.power_loss_after = changes_before_fault(@changes, limit)
}

fn Store.save_counts_until(take self, mishap: Mishap) {
  match mishap {
    :power_cut(cut) => cut.schedule(10)
    :disk_error(changes) => Fs.failing_changes = [changes_before_fault(changes, 10)]
  }

  @save_counts() catch _ {}
  _ = take self
  if mishap is :power_cut(cut) { Disk.restart(cut.seed) } else { Fs.failing_changes = [] }
}

test "a repeated append or correction adds nothing to the log" {
  var store = open("town", may_create: true)
  expect store.append(1, "all in favor") == Receipt { is_new: true, words: 3 }
  expect not store.append(1, "all in favor").is_new
  expect store.save_correction(1, "all opposed")
    == Receipt { is_new: true, words: 2, words_before: 3 }
  expect not store.save_correction(1, "all opposed").is_new
  expect store.log.tip.position == 2 and store.total(1) == 2
}

test "a correction that keeps the count, or goes back to an earlier text, is still a change" {
  _ = make_record(3)
  for text in ["nay ", text_of(1), "nay "] {
    expect open("town").save_correction(2, text)
      == Receipt { is_new: true, words: 1, words_before: 1 }
    if each(true, false) { open("town").save_counts() }
    expect open("town").text(2) == text
    expect not open("town").save_correction(2, text).is_new
  }

  expect open("town").append(2, text_of(1)) fails Refusal.has_other_text(2)
}

test "a request that doesn't fit the record is refused" {
  expect open("town") fails Refusal.no_record
  _ = make_record(2)
  var store = open("town")
  expect store.append(4, "") fails Refusal.not_next(4, 2)
  expect store.append(2, "other") fails Refusal.has_other_text(2)
  expect store.save_correction(3, "") fails Refusal.no_such_meeting(3, 2)
  expect store.total(3) fails Refusal.no_such_meeting(3, 2)
  expect store.text(3) fails Refusal.no_such_meeting(3, 2)
}

data Traffic { read: Int, written: Int }

fn traffic_so_far() -> Traffic {
  Traffic {
    read: Disk.read_at.calls.sum(call => if call.result is some(:ok(size)) { size } else { 0 }),
    written: Disk.write_at.calls.sum(call => call.args.data.size),
  }
}

// Returns the bytes that a whole run reads and writes, in both files.
fn traffic_of<E>(request: fn(edit Store) fails E) -> Traffic {
  before = traffic_so_far()
  run_request(request)
  after = traffic_so_far()
  Traffic { read: after.read - before.read, written: after.written - before.written }
}

// The record has 17 pages, and its log's headers would fill 64 more.
test "a request touches only the pages that it needs, and doesn't scan the log" {
  _ = make_record(1024)
  tips = 4 * layout.tip_size  // two in the log, the checkpoint and the reach
  for (meeting, page_count) in [(1, 1), (63, 1), (1024, 1), (768, 2), (1023, 5)] {
    expect traffic_of((edit store) => _ = store.total(meeting))
      == Traffic { read: tips + layout.page_size * page_count, written: 0 }
  }

  expect traffic_of((edit store) => _ = store.text(2))
    == Traffic { read: tips + layout.page_size + layout.header_size + "aye ".size, written: 0 }

  // This shifts slots 513, 514, 516 and so on up to 1,024, and reads the totals just before them.
  correction = traffic_of((edit store) => _ = store.correct(513, "nay nay"))
  expect correction.written / layout.page_size == 5 and correction.read / layout.page_size == 8

  // Its repeat only has to look at the end of the log.
  repeat = traffic_of((edit store) => _ = store.correct(513, "nay nay"))
  expect repeat.written == 0 and repeat.read / layout.page_size == 8

  append = traffic_of((edit store) => _ = store.append(1025, "nay"))
  expect append.written / layout.page_size == 1 and append.read / layout.page_size == 5
}

type Written = not_at_all | first_half | second_half | fully

// Meeting 2 is in slots 2, 4 and so on up to 128, and so in each of the three pages.
test "a correction counts once, whichever of its pages were written or half written" {
  var counts = make_record(128)
  before = copy Fs.files["town/counts"]
  correct_and_save(2, text_of(40))
  counts[1] = 40
  after = copy Fs.files["town/counts"]
  for mix in 0..64 {
    var left = copy before
    for page in 0..3 {
      (at, end) = (layout.page(page), layout.page(page + 1))
      expect before[at..end] != after[at..end]
      (from, to) = match Written.all[(mix >> (2 * page)) % 4] {
        :not_at_all => (at, at)
        :first_half => (at, at + layout.sector_size)
        :second_half => (at + layout.sector_size, end)
        :fully => (at, end)
      }

      left[from..to].copy_from(after[from..to])
    }

    io.save("town/counts", left)
    expect_record(counts)
    expect Fs.files["town/counts"] == after
  }
}

test "a repaired page is saved, so that the next run needn't read the whole log" {
  counts = make_record(70)
  whole = copy Fs.files["town/counts"]
  at = layout.page(each(0, 1))
  Fs.files["town/counts"][at] ^= 1
  expect_record(counts)
  expect Fs.files["town/counts"] == whole
}

test "a counts file that's ahead of the log is refused, and nothing is changed" {
  _ = make_record(3)
  older_log = copy Fs.files["town/log"]
  correct_and_save(2, text_of(40))
  if each(true, false) { io.save("town/log", older_log) } else { io.remove("town/log") }

  // Without the checkpoint and the reach, only the page shows it.
  for at in [layout.checkpoint, layout.reach] {
    if each(true, false) { Fs.files["town/counts"][at] ^= 1 }
  }

  files = copy Fs.files
  expect open("town", may_create: true) fails Damage.counts_mismatch
  expect Fs.files == files
}

test "an older log is refused after a kill that left a page ahead of the checkpoint" {
  _ = make_record(200)
  older_log = copy Fs.files["town/log"]
  correct_and_lose_checkpoint(190, text_of(40))
  io.save("town/log", older_log)

  // This correction doesn't read meeting 190's page, and would bring the log level with it.
  files = copy Fs.files
  expect correct_and_save(2, text_of(5)) fails Damage.counts_mismatch
  expect Fs.files == files
}

// In a record of 200 meetings, these changes reach different pages, and the last is an append.
const spread_meetings: [Number] = [2, 64, 190, 201]

test "whatever a change left in the counts, an older log gets its own totals or is refused" {
  set_time_limit(120s)
  counts = make_record(200)
  older_log = copy Fs.files["town/log"]
  var store = open("town")
  store.set_text(each(spread_meetings), text_of(40))
  steps = each(0..=9)
  Disk.power_loss_after = steps
  is_finished = {
    store.save_counts()
    true
  } catch _ {
    false
  }

  if steps == 9 { expect is_finished }  // So no step was left out.
  _ = take store
  Disk.restart(each(0..4))
  io.save("town/log", older_log)

  // Either half of what comes before the pages may be gone too.
  for wiped_at in [-1, layout.checkpoint, layout.reach] {
    for next in spread_meetings {
      with Fs, Disk, FileInfo, FileControl = Disk.at_snapshot() {
        if wiped_at >= 0 {
          io.open_to_write("town/counts").write_at(wiped_at, [u8(0); layout.sector_size])
        }

        files = copy Fs.files
        open("town").set_text(next, text_of(9)) catch Damage.counts_mismatch {
          expect Fs.files == files
          continue
        }

        expect open("town").check() == counts.sum() - (counts.get(next - 1) else 0) + 9
      }
    }
  }
}

test "a damaged text is reported, and a correction replaces it" {
  var counts = make_record(3)
  end = Fs.files["town/log"].size
  Fs.files["town/log"][end - 1] ^= 1
  expect open("town").text(3) fails Damage.latest_text(3)
  expect open("town").check() fails Damage.latest_text(3)
  correct_and_save(3, text_of(2))
  expect_record(counts)
  expect open("town").check() fails Damage.replaced_texts(_, has_wrong_counts: false)
}

test "check finds a page that has a good checksum, but missed a correction" {
  _ = make_record(70)
  correct_and_lose_page(2, text_of(40), page: 1)
  expect open("town").check() fails Damage.counts_mismatch
}

test "check finds a page whose sums are right, but that has a replaced text" {
  counts = make_record(3)
  correct_and_lose_page(2, "nay", page: 0)
  for i in 0..3 { expect open("town").total(i + 1) == counts[..=i].sum() }
  expect open("town").check() fails Damage.counts_mismatch
}

test "check finds a stale page, even while it rebuilds a damaged one" {
  _ = make_record(71)
  correct_and_lose_page(2, "", page: 0)
  _ = open("town").append(72, "")
  correct_and_lose_page(65, "", page: 1)  // That page now lacks a slot, so it counts as damaged.
  expect open("town").check() fails Damage.counts_mismatch
}

test "a damaged text that was replaced doesn't hide a stale page from check" {
  _ = make_record(3)
  correct_and_lose_page(2, "nay nay", page: 0)
  text_at = open("town").history(2)[0].entry.text_at
  Fs.files["town/log"][text_at] ^= 1
  expect open("town").check() fails Damage.replaced_texts(_, has_wrong_counts: true)
}

fn last_change() -> entries.Change? {
  change_log.open("town/log").entries_after(Tip {}).last()?.change
}

test "a stale page is rebuilt before a correction is worked out from it" {
  var store = open("town", may_create: true)
  for meeting in 1..=70 { _ = store.append(meeting, text_of(3)) }
  store.save_counts()
  _ = take store
  correct_and_lose_page(2, text_of(10), page: 1)

  expect run_request((edit record) => record.save_correction(64, text_of(2)))
    == Receipt { is_new: true, words: 2, words_before: 3 }
  expect last_change() == :correct(-1)
  expect open("town").check() == 216
  io.remove("town/counts")
  expect open("town").total(70) == 216
}

test "a later page shows that a meeting's own page is stale" {
  var counts = make_record(70)
  correct_and_lose_page(2, text_of(10), page: 0)

  // The stale page takes a text of 1 word to be saved already.
  counts[1] = each(1, 4)
  correct_and_save(2, text_of(counts[1]))
  expect last_change() == :correct(counts[1] - 10)
  expect_record(counts)
}

test "a correction back to the text that a stale page has is saved" {
  counts = make_record(3)
  correct_and_lose_page(2, text_of(10), page: 0)
  expect open("town").save_correction(2, text_of(1))
    == Receipt { is_new: true, words: 1, words_before: 10 }
  io.remove("town/counts")
  expect_record(counts)
}

test "a stale page is rebuilt before an append builds on it" {
  var counts = make_record(127)
  correct_and_lose_page(2, text_of(10), page: 1)
  counts[1] = 10
  counts.push(5)

  _ = run_request((edit store) => store.append(128, text_of(5)))
  expect last_change() == :append(counts.sum())
  expect_record(counts)
}

test "a rebuild doesn't write over a page that's ahead of the log" {
  _ = make_record(127)
  correct_and_lose_page(2, text_of(10), page: 1)
  var counts = open_counts()
  page = counts.read_page(2) else panic("there's no third page")
  counts.save([Page { ..page, position: 129 }], counts.checkpoint)
  _ = take counts
  files = copy Fs.files
  expect open("town").save_correction(64, "nay") fails Damage.counts_mismatch
  expect Fs.files == files
}

test "a damaged header stops check and a rebuild, and is blamed on the log" {
  _ = make_record(3)
  Fs.files["town/log"][layout.first_entry] ^= 1
  expect open("town").check() fails Damage.log(layout.first_entry)
  if each(true, false) {
    io.remove("town/counts")
  } else {
    Fs.files["town/counts"][layout.page(0)] ^= 1
  }

  files = copy Fs.files
  expect total_through(3) fails Damage.log(layout.first_entry)
  expect correct_and_save(3, text_of(5)) fails Damage.log(layout.first_entry)
  expect Fs.files == files
}

test "a damaged header doesn't stop a correction or an append" {
  var counts = make_record(3)
  text_at = change_log.open("town/log").entries_after(Tip {})[2].text_at
  Fs.files["town/log"][text_at - 1] ^= 1
  _ = open("town").append(4, text_of(6))
  correct_and_save(3, text_of(5))
  counts[2] = 5
  expect_record(counts + [6])
}

// Few enough that two changes often meet, and on both sides of a page's edge.
const picked_meetings: [Number] = [2, 63, 64, 65, 71]

data LossyChange { is_append: Bool, pick: u8, words: u8, lost_page: u8 }
type LossyChanges = List<LossyChange> where it.size <= 6

test "no run of lost page writes gets past check, or outlives the counts file" (
  changes: LossyChanges,
) {
  var counts = make_record(71)
  for change in changes {
    if change.is_append {
      counts.push(change.words)
      _ = open("town").append(counts.size, text_of(change.words))
    } else {
      meeting = picked_meetings[change.pick % picked_meetings.size]
      counts[meeting - 1] = change.words
      correct_and_lose_page(meeting, text_of(change.words), change.lost_page % 2)
    }
  }

  is_mismatch = {
    _ = open("town").check()
    false
  } catch Damage.counts_mismatch {
    true
  }

  if is_mismatch or each(true, false) { io.remove("town/counts") }
  var store = open("town")
  for i in 0..counts.size { expect store.total(i + 1) == counts[..=i].sum() }
  expect store.check() == counts.sum()
}

// Meeting 2 is in both pages, and meeting 65 only in the second. The first text is the one that
// they start with, and the second has as many words.
test "whichever page writes are lost, the log has the text of the last correction" {
  _ = make_record(70)
  (meeting, page) = each((2, 0), (2, 1), (65, 1))
  texts: List<Text> = [text_of(1), "nay ", text_of(2)]
  var latest = copy texts[0]
  for _ in 0..3 {
    latest = each(texts)
    if each(true, false) {
      correct_and_lose_page(meeting, latest, page)
    } else {
      correct_and_save(meeting, latest)
    }
  }

  io.remove("town/counts")
  expect open("town").text(meeting) == latest
}

test "a wrong change in the log is found by check, and is gone once the counts are removed" {
  var counts = make_record(70)
  var log = change_log.open("town/log")
  if each(true, false) {
    _ = log.append(64, 2, :correct(6), text_of(2))
    counts[63] = 2
  } else {
    _ = log.append(71, 2, :append(9), text_of(2))
    counts.push(2)
  }

  _ = take log
  expect open("town").check() fails Damage.counts_mismatch
  io.remove("town/counts")
  expect_record(counts)
  expect open("town").check() == counts.sum()

  // Nor does it come back when that one page is rebuilt.
  Fs.files["town/counts"][layout.page(1)] ^= 1
  expect_record(counts)
}

// Checks the files for what the store's claims assume of them, in store_model.stet.
fn expect_files_as_assumed() {
  log = change_log.open("town/log").entries_after(Tip {})
  counts = open_counts()
  passed = log[..counts.checkpoint.position]
  expect log == entries.with_right_changes(log)
  expect counts.checkpoint.meetings == passed.count(entry => entry.change is :append(_))
  for number in 0..3 {
    page = counts.read_page(number) else continue
    var latest = Map<Number, Entry>()
    for entry in log[..page.position] { latest[entry.meeting] = entry }
    meetings = latest.values()
    expect page.slots.size == (meetings.size - 63 * number).clamp(0, 63)
    missed = passed.filter(entry => entry.position > page.position)
    expect missed.all(entry => (entry.meeting - 1) / 63 != number)
    for i, slot in page.slots {
      last = 63 * number + i + 1
      skipped = last & (last - 1)
      expect slot.sum == meetings[skipped..last].sum(entry => Int(entry.words))
      expect slot.text_at == meetings[last - 1].text_at
      expect not missed.any(entry => skipped < entry.meeting <= last)
    }
  }
}

type Step =
  | append(words: u8)
  | correct(meeting: u8, words: u8)
  | damage_counts(at: u16)
  | cut_counts(at: u16)
  | remove_counts

// After a step, the run ends normally, or is killed before it writes its pages, or the power fails
// as it writes them.
type Ending = normal | killed | power_cut(PowerCut)
type Steps = List<(Step, Ending)> where it.size <= 12

test "the record agrees with a plain list, through crashes and damage" (steps: Steps) {
  var counts = make_record(126)  // The next meeting starts a third page.
  for (step, ending) in steps {
    saved = io.read("town/counts") catch io.Error { reason: :missing, .. } { [] }
    match step {
      :damage_counts(at) => if not saved.is_empty() {
        Fs.files["town/counts"][at % saved.size] ^= 4
      }
      :cut_counts(at) => io.save("town/counts", saved.first_items(at % layout.page(3)))
      :remove_counts => io.remove("town/counts")
      :append(_) | :correct(_, _) => {}
    }

    expect_files_as_assumed()
    var store = open("town")
    if step is :append(count) {
      counts.push(count)
      _ = store.append(counts.size, text_of(count))
    }

    if step is :correct(pick, count) {
      counts[pick % counts.size] = count
      _ = store.correct(pick % counts.size + 1, text_of(count))
    }

    expect store.total(counts.size) == counts.sum()
    if ending == :normal { store.save_counts() }
    if ending is :power_cut(cut) {
      store.save_counts_until(:power_cut(cut))
    } else {
      _ = take store
    }

    expect_files_as_assumed()
  }

  expect_record(counts)
}

data Edit { meeting: u8, words: u8, replaces: u8?, loses_counts: Bool, cut: PowerCut }
type Edits = List<Edit> where it.size <= 10

// A plain list of the changes that were saved, each a meeting and its word count.
type Past = List<(Number, Int)>

fn versions_in(past: [(Number, Int)], meeting: Int) -> List<Int> {
  past.filter(change => change.0 == meeting).map(change => change.1)
}

fn expect_past(past: Past) {
  store = open("town")
  listed = store.history(none)
  expect listed.size == past.size
  var latest = Map<Number, Int>()
  for i, (meeting, count) in past {
    earlier = versions_in(past[..i], meeting)
    entry = listed[i].entry
    expect entry.position == i + 1 and entry.meeting == meeting and entry.words == count
    expect listed[i].number == earlier.size + 1 and listed[i].words_before == earlier.last()
    expect store.history(meeting)[earlier.size] == listed[i]
    expect store.version_text(meeting, earlier.size + 1) == text_of(count)
    latest[meeting] = count
    counts = latest.values()
    expect store.total_as_of(i + 1, none) == Total { words: counts.sum(), through: counts.size }
    expect store.total_as_of(i + 1, meeting).words == counts[..meeting].sum()
  }
}

test "the past agrees with a plain list, through corrections, power cuts and rebuilds" (
  edits: Edits,
) {
  var past: Past = []
  for i, count in make_record(2) { past.push((i + 1, count)) }
  for change in edits {
    meeting: Number = change.meeting % 2 + 1
    count: Int = change.words % 3
    replaces: Ordinal? = change.replaces.map(n => Ordinal(n % 3 + 1))
    if change.loses_counts { io.remove("town/counts") }
    change.cut.schedule(32)  // That covers a whole run, and not just its counts.
    var is_answered = false
    run_request((edit store) => {
      _ = store.correct(meeting, text_of(count), replaces)
      is_answered = true
    }) catch _ {}

    Disk.restart(change.cut.seed)
    own = versions_in(past, meeting)
    is_due = own.last() != count and (replaces is none or replaces == own.size)
    if is_due and (is_answered or open("town").log.tip.position > past.size) {
      past.push((meeting, count))
    }

    expect_past(past)
  }
}

// Makes a record in which meeting 1 has lost its second version, and meeting 2 its only one.
fn make_record_with_losses() {
  texts: List<Text> = ["all present", "", ""]
  log = [
    Entry { position: 1, meeting: 1, words: 2, change: :append(2), text_at: 8256 },
    Entry { position: 2, meeting: 2, words: 0, change: :append(2), text_at: 8331, is_lost: true },
    Entry { position: 3, meeting: 1, words: 2, change: :correct(0), text_at: 8395, is_lost: true },
  ]

  io.make_folders("town")
  headers = log.map(entry => change_log.Header.of(entry, texts[entry.position - 1]))
  change_log.create_with("town", headers, i => copy texts[i])
  open("town").save_counts()
}

test "a lost version can't be read, and leaves its meeting's text as it was" {
  make_record_with_losses()
  var store = open("town")
  expect store.version_text(1, 2) fails Damage.lost_version(1, 2)
  expect store.version_text(2, 1) fails Damage.lost_version(2, 1)
  expect store.text(1) == "all present" and store.text(2) == ""
  expect store.total(2) == 2 and store.total_as_of(3, none).words == 2 and store.check() == 2
  expect not store.save_correction(1, "all present").is_new
  expect store.unsaved.is_empty()  // So the pages weren't taken to be stale.
}

test "a lost version counts for --replaces, but doesn't pass for any text" {
  make_record_with_losses()
  var store = open("town")
  for text in ["", "all present"] {
    expect store.correct(1, text, 1) fails Refusal.not_last_version(1, 1, 2)
  }

  expect store.correct(1, "", 2) == :made(Receipt { is_new: true, words: 0, words_before: 2 })
  expect store.version_text(1, 3) == ""
}

// What the clerk remembers of a meeting: all its texts, and the one before her last correction.
data Remembered { texts: List<Text>, before_correction: Text? = none }

// A correction to one of `few_texts`, or else an undo.
data Amendment { meeting: u8, text: u8?, writes_counts: Bool }
type Amendments = List<Amendment> where it.size <= 12

const few_texts: [Text] = ["", "aye ", "\u{feff}aye\r\n", "all opposed"]

fn expect_remembered(meetings: [Remembered]) {
  var store = open("town"), total = 0
  for i, meeting in meetings {
    expect store.history(i + 1).size == meeting.texts.size
    for at, text in meeting.texts { expect store.version_text(i + 1, at + 1) == text }
    latest = store.text(i + 1)
    total += words.count(latest)
    expect meeting.texts.last() == latest and store.total(i + 1) == total
  }
}

test "undos agree with what the clerk remembers" (amendments: Amendments) {
  var meetings = make_record(2).map(count => Remembered { texts: [text_of(count)] })
  for amendment in amendments {
    number: Number = amendment.meeting % 2 + 1
    edit meeting = meetings[number - 1]
    var store = open("town")
    if amendment.text is some(pick) {
      text = few_texts[pick % few_texts.size]
      _ = store.correct(number, text)
      if meeting.texts.last() != text {
        meeting.before_correction = meeting.texts.last()
        meeting.texts.push(text)
      }
    } else if meeting.before_correction is some(text) {
      is_new = meeting.texts.last() != text
      expect store.undo(number).is_new == is_new
      if is_new { meeting.texts.push(text) }
    } else {
      expect store.undo(number) fails Refusal.nothing_to_undo(_)
    }

    if amendment.writes_counts { store.save_counts() }
    _ = take store
    expect_remembered(meetings)
  }
}

// Meeting 65 is only in the second page, and 0 stands for an append, which soon starts a third.
const forked_meetings = [0, 2, 65, 125]

// Makes a change, and keeps a plain list of the word counts up to date.
fn Store.change_one(edit self, edit counts: List<Int>, pick: u8, count: Int) {
  meeting = forked_meetings[pick % forked_meetings.size]
  if meeting == 0 { counts.push(count) } else { counts[meeting - 1] = count }
  @set_text(if meeting == 0 { counts.size } else { meeting }, text_of(count))
}

// `old_reach` isn't damage, but the reach as an earlier build saved it.
type FrontDamage = nothing | checkpoint | reach | both | old_reach

fn FrontDamage.apply(self) {
  file = io.open_to_write("town/counts")
  if self is :checkpoint | :both {
    file.write_at(layout.checkpoint, [u8(0); layout.sector_size])
  }

  if self is :reach | :both { file.write_at(layout.reach, [u8(0); layout.sector_size]) }
  if self is :old_reach and Tip.read(file, layout.reach) is some(reach) {
    blocks.write(file, layout.reach, [Int(reach.position)])
  }

  file.sync()
}

type Picks = List<u8> where it.size <= 4
type Mishaps = List<(u8, Mishap)> where 1 <= it.size <= 3

// All of one history's texts are longer than the other's, so the two never have the same sizes.
test "whatever another history left in the counts, a backup gets its own answers or is refused" (
  backed_up: Picks,
  interrupted: Mishaps,
  is_backup_longer: Bool,
  recovery: Mishap,
) {
  set_time_limit(120s)
  at_fork = make_record(125)
  (log, counts) = (copy Fs.files["town/log"], copy Fs.files["town/counts"])
  var expected = copy at_fork
  for i, pick in backed_up {
    open("town").change_one(edit expected, pick, i + if is_backup_longer { 20 } else { 10 })
  }

  backup = copy Fs.files["town/log"]
  io.save("town/log", log)
  io.save("town/counts", counts)
  var other = copy at_fork
  for i, (pick, mishap) in interrupted {
    var store = open("town")
    store.change_one(edit other, pick, i + if is_backup_longer { 10 } else { 20 })
    store.save_counts_until(mishap)
  }

  each(FrontDamage.all).apply()
  io.save("town/log", backup)
  files = copy Fs.files
  store = open("town") catch Damage.counts_mismatch {
    expect Fs.files == files
    return
  }

  store.save_counts_until(recovery)
  expect_record(expected)
}

test "whatever a log's own changes left in the counts, it isn't refused" (interrupted: Mishaps) {
  set_time_limit(120s)
  var counts = make_record(125)
  for i, (pick, mishap) in interrupted {
    var store = open("town")
    store.change_one(edit counts, pick, 10 + i)
    store.save_counts_until(mishap)
  }

  each(FrontDamage.all).apply()
  expect_record(counts)
}

test "recovering a page that's past the checkpoint doesn't scan the log" {
  _ = make_record(1024)
  correct_and_lose_checkpoint(1024, text_of(40))
  expect traffic_of((edit store) => _ = store.total(1024)).read / layout.page_size == 1
}

test "a log that's moved in during an undo keeps all that it had" {
  _ = make_record(2)
  correct_and_save(1, text_of(5))
  for name in ["log", "counts"] { Fs.files["copy/{name}"] = copy Fs.files["town/{name}"] }
  longer: Path = if each(true, false) { "copy" } else { "town" }
  _ = open(longer).append(3, "carried")
  moved = copy Fs.files["copy/log"]

  var store = open("town")
  if each(true, false) {
    io.rename("copy/log", "town/log")
  } else {
    io.rename("town", "old")
    io.rename("copy", "town")
  }

  expect store.undo(1) fails Replaced {}
  expect Fs.files["town/log"] == moved
}
