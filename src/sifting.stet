// Tells a damaged log's own entries from others that have a good checksum: a change past the tip,
// or minutes that imitate an entry.
//
// The log's own entries never contradict each other about which position is where in the file.
// Those that are linked without a gap to the log's start are believed. So are those linked to its
// end, if that leaves just one missing. If two others contradict each other, neither is believed.
import ./change_log { Tip, first_entry_at, header_size }
import ./remains { Found }

// A place between two entries: how many come before it, and its offset.
data Point { position: Int, at: Int }

fn start_of(found: Found) -> Point {
  entry = found.header.entry
  Point { position: entry.position - 1, at: entry.text_at - header_size }
}

fn end_of(found: Found) -> Point {
  entry = found.header.entry
  Point { position: entry.position, at: entry.text_at + found.header.text_size }
}

// Whether the two are the same, or have some entries between them and room for those.
fn Point.can_precede(self, later: Point) -> Bool {
  between = later.position - @position
  self == later or (between > 0 and later.at - @at >= between * header_size)
}

// Returns the log's own entries, in order. `found` is in the file's order.
pub fn own_entries(found: [Found], tip: Tip?, file_size: Size) -> List<Found> {
  end = tip.map(known => Point { position: known.position, at: known.end })
  within = found.filter(entry => end.map(point => end_of(entry).can_precede(point)) else true)

  var head = List<Found>(), reached = Point { position: 0, at: first_entry_at }
  for entry in within {
    if start_of(entry) != reached { continue }
    head.push(entry)
    reached = end_of(entry)
  }

  file_end = within.map(entry => end_of(entry)).first_where(point => point.at == file_size)
  tail = if (end else file_end) is some(point) { linked_to(point, within) } else { [] }
  if tail.first() is some(next)
      and start_of(next).position == reached.position + 1
      and reached.can_precede(start_of(next)) {
    return head + tail
  }

  head + undisputed(within.filter(entry => reached.can_precede(start_of(entry))))
}

// Returns the entries that lead up to this point without a gap.
fn linked_to(end: Point, found: [Found]) -> List<Found> {
  var by_end = Map<Point, Found>()
  for entry in reverse found { by_end[end_of(entry)] = entry }  // One inside another gives way.
  var linked = List<Found>(), reached = end
  while by_end.get(reached) is some(entry) {
    linked.push(entry)
    reached = start_of(entry)
  }

  linked.reversed()
}

fn agree(one: Found, other: Found) -> Bool {
  one == other or comes_before(one, other) or comes_before(other, one)
}

fn comes_before(first: Found, second: Found) -> Bool { end_of(first).can_precede(start_of(second)) }

// Returns the entries that agree with all the others. An entry that contradicts any also
// contradicts one of two neighbors that disagree, so only those have to be tried, and there are
// usually none.
fn undisputed(found: [Found]) -> List<Found> {
  var suspects = List<Found>()
  for i in 1..found.size {
    if not agree(found[i - 1], found[i]) { suspects.extend(found[i - 1..=i]) }
  }

  found.filter(entry => suspects.all(suspect => agree(entry, suspect)))
}
