// Reads what's left of a log that may be damaged anywhere. Nothing here writes.
import io
import ./change_log { Header, Tip, mark_size, first_entry_at, header_size, tip_offsets, tip_size }
import ./doubt { Mark }
import ./held_file { expecting_in_place }
import ./words

const sector_size = 512
const search_step = 4096

// What stands in for a byte that can't be read. No text has it, since it's never valid in UTF-8.
const unreadable: u8 = 0xff

pub type Remains {
  file: io.File,
  pub readonly size: Size,
  pub readonly tip: Tip?,            // none if both copies are lost
  pub readonly greatest_mark: Mark,  // of any entry, even one that's lost
}

// An entry whose header is sound.
pub data Found {
  header: Header,
  words: Size?,  // counted again from its text, or none if that's damaged
}

// Keeps changes away from the log until `unlock`. The caller has seen that it's there.
pub fn open(path: Path) -> Remains {
  file = expecting_in_place(() => io.open(path))
  file.lock(shared: true)
  copies = tip_offsets.filter_map(at => Tip.decode(at, try read_past_faults(file, at, tip_size)))
  marks = tip_offsets.filter_map(tip_at => {
    at = tip_at + tip_size
    change_log.decode_mark(at, try read_past_faults(file, at, mark_size))
  })

  Remains {
    size: file.size(),
    file,
    tip: copies.max_by(tip => tip.position),
    greatest_mark: marks.max() else 0,
  }
}

pub fn Remains.unlock(self) { @file.unlock() }

// Returns every entry with a sound header, in the file's order. That includes any past the tip, and
// any imitation of one in the text of a damaged entry.
pub fn Remains.find_entries(self) -> List<Found> {
  var found = List<Found>(), at: Size = first_entry_at
  while @next_header(at) is some(header) {
    count = @text(header).map(text => words.count(text))
    found.push(Found { header, words: count })

    // Only a whole text is passed over, or an imitation could hide the entries after it.
    at = header.entry.text_at + if count is none { 0 } else { header.text_size }
  }

  found
}

// Returns none if the text is damaged or cut off.
pub fn Remains.text(self, header: Header) -> Text? {
  at = header.entry.text_at
  if header.text_size > @size - at { return none }
  header.verify_text(try read_past_faults(@file, at, header.text_size))
}

// Returns a text that was found whole. If it no longer is, the disk is failing as it's being read.
pub fn Remains.text_again(self, header: Header) -> Text {
  @text(header) else fail @file.error(:other)
}

// Returns the first sound header at or after this offset.
fn Remains.next_header(self, from: Size) -> Header? {
  var at: Int = from, offsets = 1  // It's usually right here, so the first read is only for that.
  while at + header_size <= @size {
    bytes = try read_past_faults(@file, at, min(offsets - 1 + header_size, @size - at))
    for i in 0..=bytes.size - header_size {
      if Header.decode(at + i, bytes[i..i + header_size]) is some(header) { return header }
    }

    at += offsets
    offsets = search_step
  }

  none
}

// Like `read_exact`, but if the disk fails, each sector is tried again by itself. Those that still
// fail come back as damage.
fn read_past_faults(file: io.File, at: Size, size: Size) -> List<u8>? {
  file.read_exact(at, size) catch io.Error { reason: :other, .. } {
    var bytes = List<u8>()
    while bytes.size < size {
      next = at + bytes.size
      count = min(sector_size - next % sector_size, size - bytes.size)
      sector = file.read_exact(next, count) catch io.Error { reason: :other, .. } {
        List.filled(count, unreadable)
      }

      bytes.append(try sector)
    }

    bytes
  }
}
