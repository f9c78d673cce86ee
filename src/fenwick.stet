// The arithmetic of a Fenwick tree: which slots a total reads, and which ones a correction changes.
//
// Slots and meetings are both numbered from 1. Slot n holds the words of meeting n and of some just
// before it, as many in all as the lowest set bit of n. So slot 12 (binary 1100) holds 9 to 12.

// The number of a meeting, or of its slot.
pub type Number = Size where it >= 1

// Returns how many meetings come before those that this slot holds.
pub fn skipped_by(slot: Number) -> Size {
  claim result < slot
  claim result.count_ones() == slot.count_ones() - 1 by bits

  slot & (slot - 1)
}

// Whether this slot holds the meeting's words.
pub fn covers(slot: Number, meeting: Int) -> Bool { skipped_by(slot) < meeting <= slot }

// What a slot should hold, if `counts` has the words of each meeting.
pub spec fn partial_sum(counts: [Int], slot: Int) -> Int {
  if 1 <= slot <= min(counts.size, 1 << 56) { counts[skipped_by(slot)..slot].sum() } else { 0 }
}

// Returns the slots that add up to the total of the first `meetings` meetings.
pub fn slots_to_add(meetings: Size) -> List<Number> {
  claim result.size <= meetings.bit_width()
  claim every slot in result { slot <= meetings }
  claim every counts: List<Int> {
    if meetings <= counts.size {
      result.sum(slot => partial_sum(counts, slot)) == counts[..meetings].sum()
    }
  }

  var slots = List<Number>(), left = meetings
  while left > 0 {
    invariant slots.size + left.count_ones() == meetings.count_ones()
    invariant every counts: List<Int> {
      if meetings <= counts.size {
        slots.sum(slot => partial_sum(counts, slot)) == counts[left..meetings].sum()
      }
    }

    slots.push(left)
    left = skipped_by(left)
  }

  slots
}

// Returns the slots that hold this meeting's words, in a tree of `size` slots.
pub fn slots_covering(meeting: Number, size: Size) -> List<Number> {
  // None is left out, and none comes twice.
  claim every slot: Number { result.has(slot) == (slot <= size and covers(slot, meeting)) }
  claim every j in 0..result.size {
    every i in 0..j { result[i] < result[j] }
  }

  var slots = List<Number>(), next: Int = meeting
  while next <= size {
    invariant if next <= size { covers(next, meeting) }

    // Going from a slot to its parent never passes over one that covers the meeting.
    invariant every slot: Number {
      slots.has(slot) == (slot < next and slot <= size and covers(slot, meeting))
    }

    slots.push(next)
    next = parent(next)
  }

  slots
}

// Returns the next slot that holds all that this one does.
fn parent(slot: Number) -> Int {
  claim result > slot
  claim if result <= 1 << 56 { skipped_by(result) <= skipped_by(slot) } by bits
  claim every other: Number {
    if slot < other < result { skipped_by(other) >= slot }
  } by bits

  (slot | (slot - 1)) + 1
}
