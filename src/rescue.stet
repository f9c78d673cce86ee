// Works out what a salvaged record gets from the entries that were found, and what it has lost.
import ./change_log { Tip }
import ./fenwick { Number }
import ./remains { Found }

// One entry of the new log.
pub data Step {
  position: Size,  // in the old log
  meeting: Number,
  words: Size,     // that the meeting has after it
  source: Found?,  // none for a lost version
  is_undo: Bool,
  doubted_through: Size = 0,  // as in an `Entry`, so it's a position in the new log
}

pub data Meeting {
  text_position: Size = 0,        // in the old log, of its latest whole text, or 0 if there's none
  words: Size = 0,                // in that text
  has_lost_latest: Bool = false,  // whether the old record had a later text than that
  versions: Size = 0,
  // its lost versions, but for those that a salvage had marked already
  newly_lost: List<Size> = [],
}

// The last change that may have been a correction to an unknown meeting.
data Doubt { position: Size = 0, meetings: Size = 0 }

pub type Rescue {
  pub readonly steps: List<Step> = [],
  pub readonly meetings: List<Meeting> = [],
  pub readonly is_end_known: Bool,
  pub readonly shifted_from: Size? = none,  // the first change that may not have kept its numbers
  position: Size = 0,                       // how far it has got in the old log
  unexplained: Deque<Size> = Deque(),       // the lost changes that may yet turn out to be appends
  explained: Size = 0,                      // how far it had got when there were last none of those
  doubt: Doubt = Doubt {},
}

// Whether each step is a lost version, or has a whole text that was found for its meeting.
spec fn has_only_own_texts(steps: [Step], found: [Found]) -> Bool {
  every step in steps {
    if step.source is some(source) {
      found.has(source)
        and source.words is not none
        and source.header.entry.meeting == step.meeting
        and not source.header.entry.is_lost
    }
  }
}

// `found` is the log's own entries, in order. `doubted_through` is for those with lost headers.
pub fn plan(found: [Found], tip: Tip?, doubted_through: Size = 0) -> Rescue {
  claim has_only_own_texts(result.steps, found)

  var rescue = Rescue { is_end_known: tip is not none }
  for i, source in found {
    invariant has_only_own_texts(rescue.steps, found)

    entry = source.header.entry
    rescue.lose_through(entry.position - 1)
    is_append = entry.change is :append(_)
    if not rescue.can_come_next(entry.meeting, is_append) { continue }
    rescue.add_lost_meetings(if is_append { entry.meeting - 1 } else { entry.meeting })
    if is_append { rescue.rule_out_more_appends() }

    // With no tip and nothing after it, this may be a change that never finished.
    if tip is none and i == found.size - 1 and source.words is none { break }
    rescue.add(source)
  }

  if tip is some(end) {
    rescue.lose_through(end.position)
    rescue.add_lost_meetings(end.meetings)
  }

  rescue.rule_out_more_appends()
  rescue.steps.sort_by(step => step.position)  // A lost append only comes to light afterward.
  rescue.mark_doubts(found, doubted_through)
  rescue
}

// Marks each step with how late a change that couldn't be placed may have come, in this salvage or
// in any other since the step was saved. With no tip, changes may be missing from the very end.
fn Rescue.mark_doubts(edit self, found: [Found], for_lost_headers: Size) {
  earlier = Map.of(found, source => {
    (Size(source.header.entry.position), source.header.entry.doubted_through)
  })

  kept = @steps.size
  left_out = @position - kept  // None of these comes after `@doubt`.
  for edit step in @steps {
    through = max(earlier.get(step.position) else for_lost_headers, @doubt.position)
    step.doubted_through = if @is_end_known { through - left_out } else { kept }
  }
}

// An entry whose meeting can't be right counts as lost, even though its checksum is good.
fn Rescue.can_come_next(self, meeting: Number, is_append: Bool) -> Bool {
  most = @meetings.size + @unexplained.size
  if is_append { @meetings.size < meeting <= most + 1 } else { meeting <= most }
}

fn Rescue.lose_through(edit self, position: Size) {
  claim every found: List<Found> {
    if has_only_own_texts(old @steps, found) { has_only_own_texts(@steps, found) }
  }

  while @position < position {
    if @unexplained.is_empty() { @explained = @position }
    @position += 1
    @unexplained.push_back(@position)
    if @position == 1 { @add_lost_meetings(1) }  // There was nothing to correct yet.
  }
}

// Takes the earliest unexplained changes for the appends that made this many meetings. That's the
// worst case, since a later correction could be for more meetings.
fn Rescue.add_lost_meetings(edit self, count: Size) {
  claim every found: List<Found> {
    if has_only_own_texts(old @steps, found) { has_only_own_texts(@steps, found) }
  }

  while @meetings.size < count and @unexplained.pop_front() is some(position) {
    @meetings.push(Meeting {})
    @lose_version(position, @meetings.size, is_undo: false)
  }
}

fn Rescue.rule_out_more_appends(edit self) {
  position = @unexplained.last() else return
  @doubt = Doubt { position, meetings: @meetings.size }
  @unexplained.clear()

  // Any of the changes that were taken for appends since then could be the correction instead.
  if @shifted_from is none { @shifted_from = @explained + 1 }
}

fn Rescue.add(edit self, source: Found) {
  entry = source.header.entry
  @position = entry.position
  if entry.meeting > @meetings.size { @meetings.push(Meeting {}) }
  if entry.is_lost {
    @add_version(entry.position, entry.meeting, none, entry.is_undo)
  } else if source.words is some(words) {
    edit meeting = @meetings[entry.meeting - 1]
    meeting.text_position = entry.position
    meeting.words = words
    meeting.has_lost_latest = false
    @add_version(entry.position, entry.meeting, source, entry.is_undo)
  } else {
    @lose_version(entry.position, entry.meeting, entry.is_undo)
  }
}

fn Rescue.add_version(edit self, position: Size, meeting: Number, source: Found?, is_undo: Bool) {
  @meetings[meeting - 1].versions += 1
  @steps.push(Step { position, meeting, words: @meetings[meeting - 1].words, source, is_undo })
}

fn Rescue.lose_version(edit self, position: Size, number: Number, is_undo: Bool) {
  @add_version(position, number, none, is_undo)
  edit meeting = @meetings[number - 1]
  meeting.has_lost_latest = true
  meeting.newly_lost.push(meeting.versions)
}

// Returns the meetings whose text may have been replaced by a lost correction.
pub fn Rescue.doubtful_meetings(self) -> List<Number> {
  var doubtful = List<Number>()
  for i, meeting in @meetings[..@doubt.meetings] {
    if meeting.text_position < @doubt.position { doubtful.push(i + 1) }
  }

  doubtful
}
