// Works out what a salvaged record gets from the entries that were found, and what it has lost.
// Every position here is in the old log. Only `marks` and `shifted_from` are about the new one.
import ./change_log { Tip }
import ./doubt { Mark, Unplaced }
import ./fenwick { Number }
import ./remains { Found }

// One entry of the new log.
pub data Step {
  old_position: Size,
  meeting: Number,
  words: Size,     // that the meeting has after it
  source: Found?,  // none for a lost version
  is_undo: Bool,
}

pub data Meeting {
  text_position: Size = 0,        // of its latest whole text, or 0 if there's none
  words: Size = 0,                // in that text
  has_lost_latest: Bool = false,  // whether the old record had a later text than that
  versions: Size = 0,
  // its lost versions, but for those that a salvage had marked already
  newly_lost: List<Size> = [],
}

pub type Rescue {
  pub readonly steps: List<Step> = [],
  pub readonly marks: List<Mark> = [],  // one for each step
  pub readonly meetings: List<Meeting> = [],
  pub readonly is_end_known: Bool,
  pub readonly shifted_from: Size? = none,  // the first change that may not have kept its numbers
  position: Size = 0,                       // how far it has got
  unexplained: Deque<Size> = Deque(),       // the lost changes that may yet turn out to be appends
  explained: Size = 0,                      // how far it had got when there were last none of those
  unplaced: Unplaced = Unplaced.new(),      // the lost changes that weren't shown to be appends
}

// Whether each step is a lost version, or has a whole text that was found for its meeting.
spec fn has_only_own_texts(steps: [Step], found: [Found]) -> Bool {
  every step in steps {
    if step.source is some(source) {
      found.has(source)
        and source.words is not none
        and source.header.entry.meeting == step.meeting
        and not source.header.entry.is_lost
    }
  }
}

// `found` is the log's own entries, in order. `greatest_mark` is from the front of that log.
pub fn plan(found: [Found], tip: Tip?, greatest_mark: Mark = 0) -> Rescue {
  claim has_only_own_texts(result.steps, found)

  var rescue = Rescue { is_end_known: tip is not none }
  for i, source in found {
    invariant has_only_own_texts(rescue.steps, found)

    entry = source.header.entry
    rescue.lose_through(entry.position - 1)
    is_append = entry.change is :append(_)
    if not rescue.can_come_next(entry.meeting, is_append) { continue }
    rescue.add_lost_meetings(if is_append { entry.meeting - 1 } else { entry.meeting })
    if is_append { rescue.rule_out_more_appends() }

    // With no tip and nothing after it, this may be a change that never finished.
    if tip is none and i == found.size - 1 and source.words is none { break }
    rescue.add(source)
  }

  if tip is some(end) {
    rescue.lose_through(end.position)
    rescue.add_lost_meetings(end.meetings)
  }

  rescue.rule_out_more_appends()
  rescue.steps.sort_by(step => step.old_position)  // A lost append only comes to light afterward.
  rescue.marks = rescue.new_marks(found, greatest_mark)
  rescue
}

// Returns each step's mark in the new log, as doubt.stet describes.
fn Rescue.new_marks(self, found: [Found], greatest_mark: Mark) -> List<Mark> {
  if not @is_end_known { return List.filled(@steps.size, @steps.size) }
  old_marks = Map.of(found, source => {
    (Size(source.header.entry.position), source.header.entry.doubted_through)
  })

  @steps.map(step => @unplaced.new_mark(old_marks.get(step.old_position) else greatest_mark))
}

// Returns the meetings whose text may have been replaced by an unplaced change.
pub fn Rescue.meetings_in_doubt(self) -> List<Number> {
  var in_doubt = List<Number>()
  for i, meeting in @meetings {
    if @unplaced.may_have_replaced(i + 1, meeting.text_position) { in_doubt.push(i + 1) }
  }

  in_doubt
}

// An entry whose meeting can't be right counts as lost, even though its checksum is good.
fn Rescue.can_come_next(self, meeting: Number, is_append: Bool) -> Bool {
  most = @meetings.size + @unexplained.size
  if is_append { @meetings.size < meeting <= most + 1 } else { meeting <= most }
}

fn Rescue.lose_through(edit self, position: Size) {
  claim every found: List<Found> {
    if has_only_own_texts(old @steps, found) { has_only_own_texts(@steps, found) }
  }

  while @position < position {
    if @unexplained.is_empty() { @explained = @position }
    @position += 1
    @unexplained.push_back(@position)
    if @position == 1 { @add_lost_meetings(1) }  // There was nothing to correct yet.
  }
}

// Takes the earliest unexplained changes for the appends that made this many meetings. That's the
// worst case, since a later correction could be for more meetings.
fn Rescue.add_lost_meetings(edit self, count: Size) {
  claim every found: List<Found> {
    if has_only_own_texts(old @steps, found) { has_only_own_texts(@steps, found) }
  }

  while @meetings.size < count and @unexplained.pop_front() is some(position) {
    @meetings.push(Meeting {})
    @lose_version(position, @meetings.size, is_undo: false)
  }
}

fn Rescue.rule_out_more_appends(edit self) {
  if @unexplained.is_empty() { return }
  for position in @unexplained { @unplaced.add(position, @meetings.size) }
  @unexplained.clear()

  // Any of the changes that were taken for appends since then could be the correction instead.
  if @shifted_from is none { @shifted_from = @explained + 1 }
}

fn Rescue.add(edit self, source: Found) {
  entry = source.header.entry
  @position = entry.position
  if entry.meeting > @meetings.size { @meetings.push(Meeting {}) }
  if entry.is_lost {
    @add_version(entry.position, entry.meeting, none, entry.is_undo)
  } else if source.words is some(words) {
    edit meeting = @meetings[entry.meeting - 1]
    meeting.text_position = entry.position
    meeting.words = words
    meeting.has_lost_latest = false
    @add_version(entry.position, entry.meeting, source, entry.is_undo)
  } else {
    @lose_version(entry.position, entry.meeting, entry.is_undo)
  }
}

fn Rescue.add_version(edit self, position: Size, meeting: Number, source: Found?, is_undo: Bool) {
  @meetings[meeting - 1].versions += 1
  @steps.push(Step {
    old_position: position,
    meeting,
    words: @meetings[meeting - 1].words,
    source,
    is_undo,
  })
}

fn Rescue.lose_version(edit self, position: Size, number: Number, is_undo: Bool) {
  @add_version(position, number, none, is_undo)
  edit meeting = @meetings[number - 1]
  meeting.has_lost_latest = true
  meeting.newly_lost.push(meeting.versions)
}
