// The file that has the Fenwick tree's pages.
//
//     0                the checkpoint: a point in the log up to which every page is up to date
//     512              the reach: a point in the log that no page is beyond
//     1024 * (n + 1)   page n: its position in the log, and then its slots
import io
import ./blocks
import ./change_log { Tip, tip_offsets }
import ./fenwick { Number }
import ./held_file { HeldFile, Identity }
import ./pages { Page, Slot, slots_per_page }

const reach_at = 512
const page_numbers = 1 + 2 * slots_per_page
const page_size = blocks.size_for(page_numbers)

// The counts file is a log, by a link or as a copy, so pages would be written over its minutes.
pub data IsALog {}

pub type CountsFile {
  path: Path,
  held: HeldFile?,  // none if there's no file yet
  log: Identity,    // the log that these counts go with
  pub readonly checkpoint: Tip,
}

pub fn path_in(folder: Path) -> Path { "{folder}/counts" }

fn offset_of(page: Size) -> Size { (page + 1) * page_size }

// A missing file or a half-written checkpoint only means that replay starts at the log's start.
pub fn open(path: Path, log: Identity) -> CountsFile {
  held = held_file.open(path, already_held: log)
  log.check_in_place()  // Or this file may be from another folder, which has taken the log's place.
  checkpoint = if held is some(found) { Tip.read(found.file, 0) else Tip {} } else { Tip {} }
  CountsFile { path, held, log, checkpoint }
}

// Returns none if the page is missing, half written or damaged.
pub fn CountsFile.read_page(self, number: Size) -> Page? {
  claim if succeeds and result is some(page) { page.number == number }

  some(held) = @held else return none
  numbers = try blocks.read(held.file, offset_of(number), page_numbers)
  var slots = List<Slot>()
  for pair in numbers[1..].chunks(2) {
    text_at = Number.of(pair[1]) else break  // An unused slot is all zeros.
    slots.push(Slot { sum: pair[0], text_at })
  }

  if slots.size < pages.slot_count(number, @checkpoint.meetings) { return none }
  Page { number, position: try Size.of(numbers[0]), slots }
}

// Returns the tip that the log had when pages were last written. After a crash, it can be past the
// checkpoint. Returns none if it wasn't saved or is damaged.
pub fn CountsFile.reach(self) -> Tip? {
  some(held) = @held else return Tip {}
  if Tip.read(held.file, reach_at) is some(point) { return point }

  // An earlier build saved only its position, which isn't enough to tell two logs apart.
  [position] = try blocks.read(held.file, reach_at, 1) else return none
  if position == @checkpoint.position { @checkpoint } else { none }
}

// Reads every page, and returns those that have absorbed an entry since the checkpoint.
pub fn CountsFile.pages_past_checkpoint(self) -> List<Page> {
  some(held) = @held else return []
  var found = List<Page>()
  for number in 0..held.file.size() / page_size - 1 {
    page = @read_page(number) else continue
    if page.position > @checkpoint.position { found.push(page) }
  }

  found
}

fn write_reach(file: io.File, tip: Tip) { blocks.write(file, reach_at, tip.numbers()) }

fn write_page(file: io.File, page: Page) {
  require page.slots.size <= slots_per_page

  var numbers: List<Int> = [page.position]
  for slot in page.slots { numbers.extend([slot.sum, Int(slot.text_at)]) }
  numbers.grow_to(page_numbers, 0)
  blocks.write(file, offset_of(page.number), numbers)
}

// Writes these pages, and then moves the checkpoint to `tip`. They have to include every page that
// an entry since the last checkpoint has changed.
pub fn CountsFile.save(edit self, changed: [Page], tip: Tip) {
  // No page is written until the reach has moved to the tip, and that has been synced.
  claim before write_page(_, _) {
    write_reach(_, tip) returned _
      and after write_reach(_, _) returned _ { io.File.sync returned _ }
  }

  // The checkpoint only moves once the pages that were written have been synced.
  claim before Tip.write(_, _, _) {
    after io.File.write_at(_, _, _) returned _ { io.File.sync returned _ }
  }

  // And by then, none of them has been left out.
  claim before Tip.write(written, _, _) {
    written == tip and every page in changed { write_page(_, page) returned _ }
  }

  claim @checkpoint == if succeeds { tip } else { old @checkpoint }

  // The name needn't be synced, since a lost file is rebuilt.
  if @held is none { @held = held_file.create(@path) }
  some(held) = @held else panic("the file was just made")
  held.check_writable()
  @log.check_in_place()
  file = held.file

  // A log's first tip looks just like a checkpoint, but no page looks like its second.
  if Tip.read(file, tip_offsets[1]) is not none { fail IsALog {} }

  // What the file has gained since the checkpoint is cut off before it's written again, because
  // space that was gained before a failed sync can go on losing writes. With no checkpoint, that's
  // the whole file.
  kept_pages = pages.page_count(@checkpoint.meetings)
  file.resize(if kept_pages == 0 { 0 } else { offset_of(kept_pages) })
  write_reach(file, tip)
  file.sync()

  for page in changed { write_page(file, page) }
  file.sync()

  tip.write(file, 0)
  file.sync()
  @checkpoint = tip
}
