import file_details
import system { FakeDisk }
import ./damage { Damage }
import ./layout

with Fs, Disk, FileInfo, FileControl = FakeDisk.new()

const tip = Tip { position: 80, meetings: 70, end: 20_000 }

// The two pages of a record with 70 meetings.
fn sample_page(number: Size, position: Size = 80) -> Page {
  slots =
    List.filled_by(pages.slot_count(number, 70), i => Slot { sum: i * position, text_at: i + 1 })
  Page { number, position, slots }
}

fn open_counts() -> CountsFile { open("counts", held_file.create("log").identity) }

fn save_samples() {
  var counts = open_counts()
  counts.save([sample_page(0), sample_page(1)], tip)
}

test "a missing file has no pages, and its checkpoint is the start of the log" {
  counts = open_counts()
  expect counts.checkpoint == Tip {} and counts.read_page(0) is none
}

test "pages and the checkpoint read back" {
  save_samples()
  counts = open_counts()
  expect Fs.files["counts"].size == 3 * layout.page_size
  expect counts.checkpoint == tip
  expect counts.read_page(0) == sample_page(0) and counts.read_page(1) == sample_page(1)
  expect counts.read_page(2) is none
}

test "a half-written page is refused, and its neighbor isn't" {
  save_samples()
  half_at = layout.page(0) + layout.sector_size
  old_half = copy Fs.files["counts"][half_at..layout.page(1)]
  var counts = open_counts()
  counts.save([sample_page(0, position: 81)], Tip { ..tip, position: 81 })
  Fs.files["counts"][half_at..layout.page(1)].copy_from(old_half)
  expect counts.read_page(0) is none and counts.read_page(1) == sample_page(1)
}

test "a page that lacks slots which it had at the checkpoint is refused" {
  var counts = open_counts()
  counts.save([sample_page(0), sample_page(1)], Tip { ..tip, meetings: 71 })
  expect counts.read_page(0) == sample_page(0) and counts.read_page(1) is none
}

test "a damaged checkpoint counts as the start of the log, and the pages are kept" {
  save_samples()
  Fs.files["counts"][3] ^= 1
  counts = open_counts()
  expect counts.checkpoint == Tip {} and counts.read_page(0) == sample_page(0)
}

test "the reach is the last tip that was saved, unless it's damaged" {
  expect open_counts().reach() == Tip {}
  save_samples()
  expect open_counts().reach() == tip
  Fs.files["counts"][reach_at] ^= 1
  expect open_counts().reach() is none
}

test "an earlier build's reach is only known if it's at the checkpoint" {
  save_samples()
  for (position, reach) in [(80, some(tip)), (81, none)] {
    blocks.write(io.open_to_write("counts"), reach_at, [position])
    expect open_counts().reach() == reach
  }
}

test "the pages that are past the checkpoint can be found" {
  expect open_counts().pages_past_checkpoint().is_empty()
  open_counts().save([sample_page(0), sample_page(1, position: 81)], tip)
  expect open_counts().pages_past_checkpoint() == [sample_page(1, position: 81)]
}

test "counts that have become a link to the log are refused, and not waited for" {
  log = held_file.create("log")
  log.file.lock()
  file_details.make_hard_link("log", "counts")
  expect open("counts", log.identity) fails Damage.same_file
}
