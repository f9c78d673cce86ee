// One page of the Fenwick tree, and how it absorbs a log entry.
import ./entries { Entry, counts_after, is_right_change, texts_after, with_meeting, with_text }
import ./fenwick { Number }

pub const slots_per_page = 63

pub data Slot {
  sum: Int,
  text_at: Number,  // where the log has the latest text of the meeting with this slot's number
}

pub data Page {
  number: Size,            // from 0
  position: Size = 0,      // of the last log entry that it absorbed
  slots: List<Slot> = [],  // one for each of its meetings so far
}

// Returns the number of the page that has this slot.
pub fn page_of(slot: Number) -> Size { (slot - 1) / slots_per_page }

// Returns where this slot is among those of its page.
pub fn index_of(slot: Number) -> Size { (slot - 1) % slots_per_page }

// Returns how many pages a record of this many meetings has.
pub fn page_count(meetings: Size) -> Size { meetings.ceil_div(slots_per_page) }

// Returns how many slots a page has when the record has this many meetings.
pub fn slot_count(page: Size, meetings: Size) -> Size {
  (meetings - page * slots_per_page).clamp(0, slots_per_page)
}

// Whether the page has just the slots and the sums that it should, for these word counts.
pub spec fn matches(page: Page, counts: [Int]) -> Bool {
  skipped = page.number * slots_per_page
  page.slots.size == min(max(counts.size - skipped, 0), slots_per_page)
    and every i in 0..page.slots.size {
      page.slots[i].sum == fenwick.partial_sum(counts, skipped + i + 1)
    }
}

// Whether each of the page's slots says where its own meeting's text is.
pub spec fn points_to(page: Page, texts: [Int]) -> Bool {
  every i in 0..page.slots.size {
    texts.get(page.number * slots_per_page + i) == page.slots[i].text_at
  }
}

// Whether the page has the sums and the texts that it should, after these entries.
pub spec fn is_right_after(page: Page, log: [Entry]) -> Bool {
  matches(page, counts_after(log)) and points_to(page, texts_after(log))
}

// Whether `now` is the page `was` with the entry in it exactly once.
pub spec fn has_absorbed(was: Page, now: Page, entry: Entry) -> Bool {
  if entry.position <= was.position { return now == was }
  now.number == was.number and now.position == entry.position and every counts: List<Int> {
    if matches(was, counts) and is_right_change(counts, entry.meeting, entry.words, entry.change) {
      matches(now, with_meeting(counts, entry.meeting, entry.words)) and every texts: List<Int> {
        if texts.size == counts.size and points_to(was, texts) {
          points_to(now, with_text(texts, entry))
        }
      }
    }
  }
}

// Applies the entry, unless the page has already absorbed it.
pub fn Page.absorb(edit self, entry: Entry) {
  claim has_absorbed(old self, self, entry)

  if entry.position <= @position { return }
  @position = entry.position
  is_here = page_of(entry.meeting) == @number
  match entry.change {
    :append(sum) => if is_here { @slots.push(Slot { sum, text_at: entry.text_at }) }
    :correct(difference) => {
      if is_here and not entry.is_lost { @slots[index_of(entry.meeting)].text_at = entry.text_at }
      @shift(entry.meeting, difference)
    }
  }
}

fn Page.shift(edit self, meeting: Number, difference: Int) {
  for i in 0..@slots.size {
    if fenwick.covers(@number * slots_per_page + i + 1, meeting) { @slots[i].sum += difference }
  }
}
