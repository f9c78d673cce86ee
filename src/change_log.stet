// The log: every change ever saved, with its text. Everything else can be rebuilt from it.
//
//     0      the tip, which says where the saved entries end
//     32     the greatest mark of any entry, if a salvage has marked some (doubt.stet)
//     4096   a second copy of both
//     8192   the entries, each a header and then its text
//
// All but the texts are blocks of numbers (blocks.stet). A tip's numbers are its position, meetings
// and end. A header has these seven:
//
//     position        1 for the first entry, 2 for the second, and so on
//     meeting
//     words           in the meeting's text after this change
//     kind and mark   the code of its `Kind` in the low three bits, and its mark in the rest
//     amount          an append's partial sum, or a correction's difference
//     text size       in bytes
//     text checksum   a CRC-32C
//
// An entry is saved once the tip includes it, and the tip only moves after the entry is on the
// disk. So bytes past the tip are a change that never finished, and a bad checksum before it is
// real damage. Nothing has to guess which of the two it has found.
import crc
import file_changes { SaveOptions }
import io
import ./blocks
import ./damage { Damage }
import ./doubt { Mark }
import ./entries { Change, Entry, counts_after, is_in_order }
import ./fenwick { Number }
import ./held_file { HeldFile, Identity }

// Each copy of the tip has a disk block to itself, so that one bad write can't spoil both.
pub const tip_offsets = [0, 4096]
pub const tip_size = blocks.size_for(3)
pub const mark_size = blocks.size_for(1)
pub const first_entry_at = 8192
const header_numbers = 7
pub const header_size = blocks.size_for(header_numbers)
const kind_bits = 3

// The kinds of entry. Their codes are on the disk, so they can't change.
table Kind        | code: Int | is_append: Bool | is_undo: Bool | is_lost: Bool {
  append          | 1         | true            | false         | false
  correction      | 2         | false           | false         | false
  lost_append     | 3         | true            | false         | true
  lost_correction | 4         | false           | false         | true
  undo            | 5         | false           | true          | false
  lost_undo       | 6         | false           | true          | true
}

// A point in the log, between two entries. The default is its start.
pub data Tip {
  position: Size = 0,          // of the entry just before it
  meetings: Size = 0,          // in the record at that point
  end: Size = first_entry_at,  // its offset in the file
}

// The disk failed while the tip was moving, so the entry may or may not have been saved.
pub data Unconfirmed { cause: io.Error }

// The log can't be written, as in a backup, so there's no making sure of its tip.
pub data ReadOnly { cause: io.Error }

pub type ChangeLog {
  held: HeldFile,
  pub readonly tip: Tip,
  // The copy that `tip` came from is written last, as it may be the only good one.
  tip_write_order: [Int; 2],
}
  claim every at in tip_offsets { @tip_write_order.has(at) }

// The entries that could be read in a row, and what stopped that short of the tip.
pub data Scan { entries: List<Entry>, damage: Damage? }

pub data Header { entry: Entry, text_size: Size, text_checksum: u32 }

pub fn Tip.write(self, file: io.File, at: Size) { blocks.write(file, at, @numbers()) }

pub fn Tip.numbers(self) -> [Int; 3] { [@position, @meetings, @end] }

pub fn Tip.read(file: io.File, at: Size) -> Tip? {
  Tip.decode(at, try file.read_exact(at, tip_size))
}

pub fn Tip.decode(at: Size, bytes: [u8]) -> Tip? {
  [position, meetings, end] = try blocks.decode(at, bytes) else return none
  if not (0 <= meetings <= position and end >= first_entry_at) { return none }
  Tip { position: try Size.of(position), meetings: try Size.of(meetings), end: try Size.of(end) }
}

// Returns the tip after this entry, or none if the entry can't come next.
fn Tip.after(self, header: Header) -> Tip? {
  entry = header.entry
  is_in_order = match entry.change {
    :append(_) => entry.meeting == @meetings + 1
    :correct(_) => entry.meeting <= @meetings
  }

  if not is_in_order or entry.position != @position + 1 { return none }
  Tip {
    position: entry.position,
    meetings: max(@meetings, entry.meeting),
    end: try Size.of(entry.text_at + header.text_size),
  }
}

pub fn Header.of(entry: Entry, text: Str) -> Header {
  Header { entry, text_size: text.size, text_checksum: crc.crc32c(0, text) }
}

table kind_of(change: Change, is_undo: Bool, is_lost: Bool) -> Kind {
  :append(_)  | _     | false => :append
  :append(_)  | _     | true  => :lost_append
  :correct(_) | false | false => :correction
  :correct(_) | false | true  => :lost_correction
  :correct(_) | true  | false => :undo
  :correct(_) | true  | true  => :lost_undo
}

fn Header.numbers(self) -> [Int; header_numbers] {
  entry = @entry
  kind = kind_of(entry.change, entry.is_undo, entry.is_lost)
  kind_and_mark = kind.code + (entry.doubted_through << kind_bits)
  amount = match entry.change {
    :append(partial_sum) => partial_sum
    :correct(difference) => difference
  }

  [
    entry.position,
    entry.meeting,
    entry.words,
    kind_and_mark,
    amount,
    @text_size,
    Int(@text_checksum),
  ]
}

fn Header.read(file: io.File, at: Size) -> Header? {
  Header.decode(at, try file.read_exact(at, header_size))
}

pub fn Header.decode(at: Size, bytes: [u8]) -> Header? {
  numbers = try blocks.decode(at, bytes)
  [position, meeting, words, kind_and_mark, amount, size, checksum] = numbers else return none
  code = kind_and_mark & ((1 << kind_bits) - 1)
  kind = try Kind.all.first_where(known => known.code == code)
  entry = Entry {
    position: try Number.of(position),
    meeting: try Number.of(meeting),
    words: try Size.of(words),
    change: if kind.is_append { :append(amount) } else { :correct(amount) },
    text_at: try Number.of(at + header_size),
    is_lost: kind.is_lost,
    is_undo: kind.is_undo,
    doubted_through: try Size.of(kind_and_mark >> kind_bits),
  }

  Header { entry, text_size: try Size.of(size), text_checksum: try u32.of(checksum) }
}

// Returns these bytes as the entry's text, or none if they aren't what was saved.
pub fn Header.verify_text(self, take bytes: List<u8>) -> Text? {
  if crc.crc32c(0, bytes) != @text_checksum { return none }
  bytes.into_text()
}

// Whether nothing is waiting to reach the disk, from this run or from one that was killed. Only
// then may a copy of the tip be written, or one power cut could tear both.
spec fn is_all_synced() -> Bool {
  io.File.sync returned _ and after io.File.write_at(_, _, _) returned _ { io.File.sync returned _ }
}

// This and `create_with` each spell out the name, since a path treats a constant as untrusted data.
pub fn path_in(folder: Path) -> Path { "{folder}/log" }

// Gives the folder a log with no entries. It appears whole or not at all.
pub fn create(folder: Path) { io.save_new(path_in(folder), front_for(Tip {}, 0)) }

// Gives the folder a log with these entries, and asks for each one's text by its index. It appears
// whole or not at all, and never in place of another file.
pub fn create_with(folder: Path, headers: [Header], text_of: fn(Size) -> Text fails io.Error) {
  claim before file_changes.SaveBatch.stage(_, _, name) { name == "log" }

  var tip = Tip {}, greatest_mark: Mark = 0
  for header in headers {
    tip = tip.after(header) else panic("an entry was added out of order")
    greatest_mark = max(greatest_mark, header.entry.doubted_through)
  }

  // `io.save_with` would replace a log that's moved in while this one is being written.
  options = SaveOptions { mode: 0o666, overwrite: :nothing }
  place = io.Folder.open_to_edit(folder)
  file_changes.save_many((edit batch) => batch.stage(place, "log", options, add => {
    add(front_for(tip, greatest_mark))
    for i, header in headers {
      add(blocks.encode(header.entry.text_at - header_size, header.numbers()))
      add(text_of(i))
    }
  }))
}

// Returns all that comes before the first entry.
fn front_for(tip: Tip, greatest_mark: Mark) -> List<u8> {
  var bytes = List<u8>()
  for at in tip_offsets {
    bytes.grow_to(at, 0)
    bytes.append(blocks.encode(at, tip.numbers()))
    if greatest_mark > 0 { bytes.append(blocks.encode(at + tip_size, [greatest_mark])) }
  }

  bytes.grow_to(first_entry_at, 0)
  bytes
}

// Reads what follows a copy of the tip. Only a salvage needs it, for entries that it can't read.
pub fn decode_mark(at: Size, bytes: [u8]) -> Mark? {
  [greatest_mark] = try blocks.decode(at, bytes) else return none
  Size.of(greatest_mark)
}

// Keeps other runs away from the log for as long as it's open. The caller has seen that it's there.
pub fn open(path: Path) -> ChangeLog {
  held = held_file.open_seen(path)
  copies = tip_offsets.filter_map(at => (try Tip.read(held.file, at), at))
  (tip, newest_at) = copies.max_by(((each, _)) => each.position) else fail Damage.log(0)
  size = held.file.size()
  if size < tip.end { fail Damage.log(size) }
  [first, second] = tip_offsets
  tip_write_order = if newest_at == first { [second, first] } else { [first, second] }
  ChangeLog { held, tip, tip_write_order }
}

pub fn ChangeLog.identity(self) -> Identity { @held.identity }

// Adds an entry, which survives a power cut once this has returned. After a failure, open the log
// again before you add another.
pub fn ChangeLog.append(
  edit self,
  meeting: Number,
  words: Size,
  change: Change,
  text: Str,
  is_undo: Bool = false,
) -> Entry {
  // The tip only moves once all that was written has been synced.
  claim before Tip.write(_, _, _) { is_all_synced() }

  // An entry only counts as saved once the tip has moved, and that has been synced too.
  claim if succeeds {
    ChangeLog.write_tip returned _ and @tip.position == old @tip.position + 1
  }

  claim if succeeds {
    after io.File.write_at(_, _, _) returned _ { io.File.sync returned _ }
  }

  // No saved entry is cut off or written over.
  claim before io.File.resize(_, size) { size >= old @tip.end }
  claim before io.File.write_at(_, at, bytes) {
    at >= old @tip.end or at + bytes.size <= first_entry_at
  }

  // Those offsets are in the very file that the tip was read from, whatever has its name by now.
  claim before io.File.resize(written, _) { identical(written, old @held.file) }
  claim before io.File.write_at(written, _, _) { identical(written, old @held.file) }

  // The entry is the one that was asked for, and its text goes after all that's saved.
  claim if succeeds {
    result == Entry { ..result, meeting, words, change, is_undo }
      and result.position == @tip.position
      and @tip.meetings == max(old @tip.meetings, meeting)
      and old @tip.end < result.text_at
      and @tip.end == result.text_at + text.size
      and io.File.write_at(_, result.text_at, text) returned _
  }

  entry = Entry {
    position: @tip.position + 1,
    meeting,
    words,
    change,
    text_at: @tip.end + header_size,
    is_undo,
  }

  header = Header.of(entry, text)
  tip = @tip.after(header) else panic("an entry was added out of order")

  @held.check_writable()
  @held.identity.check_in_place()

  // Whoever created the log may have been killed before its name was on the disk.
  if @tip.position == 0 { @held.sync_name() }

  // What an unfinished change left is cut off, and not just written over, because space that a file
  // gained before a failed sync can go on losing writes.
  @held.file.resize(@tip.end)
  blocks.write(@held.file, @tip.end, header.numbers())
  @held.file.write_at(entry.text_at, text)
  @held.sync()

  @write_tip(tip) catch io.Error(cause) { fail Unconfirmed { cause } }
  @tip = tip
  entry
}

// Makes sure that the tip is on the disk, in case the run that moved it was interrupted. It's
// written again because a sync alone doesn't save what an earlier, failed sync lost.
pub fn ChangeLog.confirm_tip(self) {
  claim before Tip.write(_, _, _) { is_all_synced() }
  claim before io.File.write_at(written, _, _) { identical(written, @held.file) }

  if @held.write_failure is some(cause) {
    if cause.reason is not (:denied | :read_only) { fail cause }

    // This is the most that can be done. Some read-only disks, such as CDs, refuse even this.
    @held.sync() catch _ {}
    fail ReadOnly { cause }
  }

  @held.sync_name()  // A salvage may have been killed before this log's name was on the disk.
  @held.sync()       // That run may have written a copy, and been killed before it synced.
  @write_tip(@tip)
}

fn ChangeLog.write_tip(self, tip: Tip) {
  claim if succeeds {
    every at in tip_offsets { Tip.write(tip, _, at) returned _ }
  }

  claim before io.File.write_at(_, at, bytes) { at + bytes.size <= first_entry_at }

  // One copy is synced before the other is touched, so a power cut can't tear both.
  claim before Tip.write(_, _, _) {
    after io.File.write_at(_, _, _) returned _ { io.File.sync returned _ }
  }

  for at in @tip_write_order {
    tip.write(@held.file, at)
    @held.sync()
  }
}

// Returns the saved entries that come after this point, without reading their texts.
pub fn ChangeLog.entries_after(self, start: Tip) -> List<Entry> {
  // Whatever the file holds, no entry is left out, repeated or out of order.
  claim if succeeds { start.position + result.size == @tip.position }
  claim if succeeds and start == Tip {} {
    is_in_order(result) and counts_after(result).size == @tip.meetings
  }

  found = @scan(start)
  if found.damage is some(damage) { fail damage }
  found.entries
}

// Like `entries_after`, but if it meets damage, it still gives the entries before that.
pub fn ChangeLog.scan(self, start: Tip) -> Scan {
  claim if succeeds and start == Tip {} { is_in_order(result.entries) }
  claim if succeeds and result.damage is none {
    start.position + result.entries.size == @tip.position
      and if start == Tip {} { counts_after(result.entries).size == @tip.meetings }
  }

  var found = List<Entry>(), reached = start
  while reached.end < @tip.end {
    invariant if start == Tip {} {
      is_in_order(found) and counts_after(found).size == reached.meetings
    }

    header = Header.read(@held.file, reached.end) else break
    reached = reached.after(header) else break
    found.push(header.entry)
  }

  if reached == @tip { return Scan { entries: found, damage: none } }
  Scan { entries: found, damage: Damage.log(min(reached.end, @tip.end)) }
}

// Returns the text that an entry's `text_at` refers to. Damage is only reported at that offset if
// the header before it is sound.
pub fn ChangeLog.text(self, at: Number) -> Text {
  bad_header = Damage.log(max(at - header_size, 0))
  header = @header_before(at) else fail bad_header
  if header.text_size > @tip.end - at { fail bad_header }
  bytes = @held.file.read_exact(at, header.text_size) else fail Damage.log(@tip.end)
  header.verify_text(bytes) else fail Damage.log(at)
}

// Returns the word count that was saved with that text, or none if its header is damaged.
pub fn ChangeLog.words(self, at: Number) -> Size? { (try @header_before(at)).entry.words }

// Whether a later text is found for that text's meeting. This reads each header from there to the
// tip, or to one that's damaged.
pub fn ChangeLog.is_replaced(self, text_at: Number) -> Bool {
  own = @header_before(text_at) else return false
  var at = text_at + own.text_size
  while at < @tip.end {
    later = Header.read(@held.file, at) else return false
    if later.entry.meeting == own.entry.meeting and not later.entry.is_lost { return true }
    at = later.entry.text_at + later.text_size
  }

  false
}

fn ChangeLog.header_before(self, text_at: Number) -> Header? {
  Header.read(@held.file, try Size.of(text_at - header_size))
}
