// Works out what a salvaged record gets from the entries that were found, and what it has lost.
import ./change_log { Tip }
import ./fenwick { Number }
import ./remains { Found }

// One entry of the new log.
pub data Step {
  meeting: Number,
  source: Found?,  // none if it only holds the place of a meeting whose first text is lost
}

pub data Meeting {
  text_position: Size = 0,  // in the old log, of its latest whole text, or 0 if there's none
  words: Size = 0,          // in that text
  has_lost_latest: Bool = true,
}

// The last change that may have been a correction to an unknown meeting.
data Doubt { position: Size = 0, meetings: Size = 0 }

pub type Rescue {
  pub readonly steps: List<Step> = [],
  pub readonly meetings: List<Meeting> = [],
  pub readonly is_end_known: Bool,
  position: Size = 0,     // how far it has got in the old log
  unexplained: Size = 0,  // lost changes that may yet turn out to be appends
  last_lost: Size = 0,    // the position of the last lost change
  doubt: Doubt = Doubt {},
}

// Whether each step gives its meeting an empty text, or a whole one that was found for that
// meeting.
spec fn has_only_own_texts(steps: [Step], found: [Found]) -> Bool {
  every step in steps {
    if step.source is some(source) {
      found.has(source) and source.words is not none and source.header.entry.meeting == step.meeting
    }
  }
}

// `found` is the log's own entries, in order.
pub fn plan(found: [Found], tip: Tip?) -> Rescue {
  claim has_only_own_texts(result.steps, found)

  var rescue = Rescue { is_end_known: tip is not none }
  for i, source in found {
    entry = source.header.entry
    rescue.lose_through(entry.position - 1)
    is_append = entry.change is :append(_)
    if not rescue.can_come_next(entry.meeting, is_append) { continue }
    rescue.add_lost_meetings(if is_append { entry.meeting - 1 } else { entry.meeting })
    if is_append { rescue.rule_out_more_appends() }

    // With no tip and nothing after it, this may be a change that never finished.
    if tip is none and i == found.size - 1 and source.words is none { break }
    rescue.add(source)
  }

  if tip is some(end) {
    rescue.lose_through(end.position)
    rescue.add_lost_meetings(end.meetings)
  }

  rescue.rule_out_more_appends()
  rescue
}

// An entry whose meeting can't be right counts as lost, even though its checksum is good.
fn Rescue.can_come_next(self, meeting: Number, is_append: Bool) -> Bool {
  most = @meetings.size + @unexplained
  if is_append { @meetings.size < meeting <= most + 1 } else { meeting <= most }
}

fn Rescue.lose_through(edit self, position: Size) {
  if position <= @position { return }
  @unexplained += position - @position
  @last_lost = position
  @position = position
}

// Takes the earliest unexplained changes for the appends that made this many meetings. That's the
// worst case, since a later correction could be for more meetings.
fn Rescue.add_lost_meetings(edit self, count: Size) {
  while @meetings.size < count and @unexplained > 0 {
    @meetings.push(Meeting {})
    @steps.push(Step { meeting: @meetings.size, source: none })
    @unexplained -= 1
  }
}

fn Rescue.rule_out_more_appends(edit self) {
  if @unexplained > 0 {
    @doubt = Doubt { position: @last_lost, meetings: @meetings.size }
  }

  @unexplained = 0
}

fn Rescue.add(edit self, source: Found) {
  entry = source.header.entry
  @position = entry.position
  is_new = entry.meeting > @meetings.size
  if is_new { @meetings.push(Meeting {}) }
  if source.words is some(words) {
    @meetings[entry.meeting - 1] = Meeting {
      text_position: entry.position,
      words,
      has_lost_latest: false,
    }

    @steps.push(Step { meeting: entry.meeting, source })
  } else {
    @meetings[entry.meeting - 1].has_lost_latest = true
    if is_new { @steps.push(Step { meeting: entry.meeting, source: none }) }
  }
}

// Returns the meetings whose text may have been replaced by a lost correction.
pub fn Rescue.doubtful_meetings(self) -> List<Number> {
  var doubtful = List<Number>()
  for i, meeting in @meetings[..@doubt.meetings] {
    if meeting.text_position < @doubt.position { doubtful.push(i + 1) }
  }

  doubtful
}
