import ./change_log { Header }
import ./entries { Entry }

// The log in these tests has seven entries of 1,000 bytes.
const tip = Tip { position: 7, meetings: 7, end: first_entry_at + 7000 }

fn offset_of(position: Int) -> Int { first_entry_at + 1000 * (position - 1) }

fn entry_from(at: Int, end: Int, position: Int) -> Found {
  entry = Entry {
    position,
    meeting: position,
    words: 0,
    change: :append(0),
    text_at: at + header_size,
  }

  Found { header: Header { entry, text_size: end - entry.text_at, text_checksum: 0 }, words: 0 }
}

fn own(positions: [Int]) -> List<Found> {
  positions.map(position => entry_from(offset_of(position), offset_of(position + 1), position))
}

// Tries each position for an imitation in this entry's text. It ends within that text, with it, or
// within the next.
fn imitation_in(position: Int) -> Found {
  entry_from(offset_of(position) + 200, offset_of(position) + each(500, 1000, 1500), each(1..=9))
}

fn sifted(found: [Found], known_tip: Tip?) -> List<Found> {
  own_entries(found.sorted_by(entry => entry.header.entry.text_at), known_tip, tip.end)
}

test "the log's own entries are all kept, whichever others are lost" {
  found = own([1, 2, 3, 4, 5, 6, 7].filter(_ => each(true, false)))
  expect sifted(found, tip) == found and sifted(found, none) == found
}

test "a change past the tip is only kept if the tip is lost" {
  expect own_entries(own([1, 7, 8]), tip, offset_of(9)) == own([1, 7])
  expect own_entries(own([1, 7, 8]), none, offset_of(9)) == own([1, 7, 8])
}

test "an imitation behind a damaged header is dropped" {
  damaged = each(1..=7)
  found = own([1, 2, 3, 4, 5, 6, 7].filter(position => position != damaged))
  imitation = imitation_in(damaged)
  expect sifted(found + [imitation], tip) == found
  if damaged < 7 { expect sifted(found + [imitation], none) == found }
}

test "an imitation in a damaged text is dropped, on either side of a damaged header" {
  found = own([1, 2, 3, 5, 6, 7])
  imitation = imitation_in(each(1, 3, 5, 7))
  expect sifted(found + [imitation], tip) == found and sifted(found + [imitation], none) == found
}

test "between two gaps, an imitation is dropped, and costs only entries that it contradicts" {
  found = own([1, 3, 4, 5, 7])
  imitation = imitation_in(each(2, 4, 6))
  kept = sifted(found + [imitation], tip)
  expect kept.all(entry => found.has(entry)) and kept.has(found[0])
  expect found.all(entry => kept.has(entry) or not agree(entry, imitation))
}

test "an entry between two gaps is kept if nothing contradicts it" {
  imitation = entry_from(offset_of(2) + 200, offset_of(3), position: 3)
  expect sifted(own([1, 3, 4, 5, 7]) + [imitation], tip) == own([1, 5, 7])
}
