import ./change_log { Header }
import ./entries { Change, Entry }

type Harm = whole | text | header

// A history is the meeting of each change that was saved. This returns all those of one length.
fn histories(length: Size) -> List<List<Int>> {
  if length == 0 { return [[]] }
  histories(length - 1).flat_map(past => List.filled_by(meetings_in(past) + 1, i => past + [i + 1]))
}

fn meetings_in(history: [Int]) -> Int { history.max() else 0 }

fn tip_of(history: [Int]) -> Tip {
  Tip { position: history.size, meetings: meetings_in(history) }
}

fn found_in(history: [Int], harms: [Harm]) -> List<Found> {
  var found = List<Found>()
  for i, meeting in history {
    if harms[i] == :header { continue }
    change: Change = if history[..i].has(meeting) { :correct(0) } else { :append(0) }
    entry = Entry { position: i + 1, meeting, words: 1, change, text_at: i + 1 }
    found.push(Found {
      header: Header { entry, text_size: 0, text_checksum: 0 },
      words: if harms[i] == :whole { 1 } else { none },
    })
  }

  found
}

// Returns the position of a meeting's last whole change, or 0.
fn last_whole(history: [Int], harms: [Harm], meeting: Int) -> Int {
  for i in reverse 0..history.size {
    if history[i] == meeting and harms[i] == :whole { return i + 1 }
  }

  0
}

fn is_out_of_date(history: [Int], harms: [Harm], meeting: Int) -> Bool {
  history[last_whole(history, harms, meeting)..].has(meeting)
}

fn Step.source_position(self) -> Int {
  @source.map(found => Int(found.header.entry.position)) else 0
}

fn every_harm(length: Size) -> List<Harm> { List.filled_by(length, _ => each(Harm.all)) }

test "every whole change is kept, and a meeting has its latest text or there's a warning" {
  harms = every_harm(6)
  whole = [1, 2, 3, 4, 5, 6].filter(position => harms[position - 1] == :whole)
  has_tip = each(true, false)
  for history in histories(6) {
    rescue = plan(found_in(history, harms), if has_tip { tip_of(history) } else { none })
    expect rescue.steps.map(step => step.source_position()).filter(position => position > 0)
      == whole
    expect rescue.is_end_known == has_tip and rescue.meetings.size <= meetings_in(history)
    if has_tip { expect rescue.meetings.size == meetings_in(history) }

    var latest = Map<Int, Int>()
    for step in rescue.steps {
      if step.source is none and latest.has(step.meeting) { continue }
      latest[step.meeting] = step.source_position()
    }

    expect latest.keys() == List.filled_by(rescue.meetings.size, i => i + 1)
    for i, meeting in rescue.meetings {
      expect latest[i + 1] == last_whole(history, harms, i + 1)
      expect meeting.text_position == latest[i + 1]
      if not is_out_of_date(history, harms, i + 1) {
        expect not meeting.has_lost_latest
      } else if has_tip {
        expect meeting.has_lost_latest or rescue.meetings_in_doubt().has(i + 1)
      }
    }
  }
}

test "a meeting is only in doubt if some history that leaves the same entries has it out of date" {
  harms = every_harm(5)
  candidates = histories(5)
  for history in candidates {
    found = found_in(history, harms)
    alike = candidates.filter(
      other => tip_of(other) == tip_of(history) and found_in(other, harms) == found
    )
    for meeting in plan(found, tip_of(history)).meetings_in_doubt() {
      expect alike.any(other => is_out_of_date(other, harms, meeting))
    }
  }
}

test "with no tip, a last change that isn't whole only shows that those before it were saved" {
  rescue = plan(found_in([1, 2, 3], [:whole, :header, :text]), none)
  expect rescue.meetings == [
    Meeting { text_position: 1, words: 1, versions: 1 },
    Meeting { has_lost_latest: true, versions: 1, newly_lost: [1] },
  ]
  expect rescue.meetings_in_doubt().is_empty()
}

test "with no tip, a lost change that nothing shows to be an append may be a correction" {
  rescue = plan(found_in([1, 2, 3, 1], [:whole, :whole, :header, :whole]), none)
  expect rescue.meetings.size == 2 and rescue.meetings_in_doubt() == [2]
}

test "an entry whose meeting can't be right counts as lost" {
  history = [1, 2, 1, 3]
  (index, meeting) = each((1, 1), (1, 3), (2, 3), (3, 1 << 50))
  var harms = List.filled(4, Harm.whole)
  var found = found_in(history, harms)
  found[index].header.entry.meeting = meeting
  harms[index] = :header
  expect plan(found, tip_of(history)) == plan(found_in(history, harms), tip_of(history))
}

test "a lost append keeps its place, though only a later change shows what it was" {
  history = [1, 2, 1, 3]
  rescue = plan(found_in(history, [:whole, :header, :whole, :whole]), tip_of(history))
  expect rescue.steps.map(step => Int(step.meeting)) == history
}

test "no version is lost or renumbered without a warning" {
  harms = every_harm(6)
  for history in histories(6) {
    rescue = plan(found_in(history, harms), tip_of(history))
    expect (rescue.shifted_from is none) == (rescue.steps.size == history.size)
    for i, step in rescue.steps {
      is_warned = rescue.shifted_from is some(change) and change <= i + 1
      expect is_warned or (step.old_position == i + 1 and step.meeting == history[i])
      expect (step.source is none) == (harms[step.old_position - 1] != :whole)
      version = rescue.steps[..=i].count(other => other.meeting == step.meeting)
      expect rescue.meetings[step.meeting - 1].newly_lost.has(version) == (step.source is none)
    }

    for i, harm in harms {
      if harm != :header { expect rescue.steps.any(step => step.old_position == i + 1) }
    }
  }
}

test "numbers are only said to shift from a lost change that could have been a correction" {
  harms = every_harm(5)
  candidates = histories(5)
  for history in candidates {
    found = found_in(history, harms)
    change = plan(found, tip_of(history)).shifted_from else continue
    expect harms[change - 1] == :header
    expect candidates.any(other => {
      tip_of(other) == tip_of(history)
        and found_in(other, harms) == found
        and other[..change - 1].has(other[change - 1])
    })
  }
}

test "a step is doubted just if a lost change after it could have corrected its meeting" {
  harms = every_harm(5)
  candidates = histories(5)
  for history in candidates {
    found = found_in(history, harms)
    alike = candidates.filter(
      other => tip_of(other) == tip_of(history) and found_in(other, harms) == found
    )
    rescue = plan(found, tip_of(history))
    for i, step in rescue.steps {
      could_be_corrected = alike.any(other => {
        [1, 2, 3, 4].any(at => {
          at >= step.old_position
            and harms[at] == :header
            and other[at] == step.meeting
            and other[..at].has(step.meeting)
        })
      })

      expect (i + 1 <= rescue.marks[i]) == could_be_corrected
    }
  }
}
