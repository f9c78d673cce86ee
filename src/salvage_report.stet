// What a salvage tells the clerk.
import ./fenwick { Number }
import ./rescue { Rescue }

// Returns a line for each thing that was lost, or may have been.
pub fn warnings(rescue: Rescue) -> List<Text> {
  var lines = List<Text>()
  for i, meeting in rescue.meetings {
    for version in meeting.newly_lost {
      if version < meeting.versions {
        lines.push("meeting {i + 1}, version {version}: earlier text lost\n")
      }
    }

    if not meeting.has_lost_latest { continue }
    fate = if meeting.text_position == 0 {
      "lost, left empty"
    } else {
      "latest text lost, kept an earlier one"
    }

    lines.push("meeting {i + 1}: {fate}\n")
  }

  in_doubt = rescue.meetings_in_doubt()
  if not in_doubt.is_empty() {
    lines.push(
      "a lost change may have been a correction, so {name_meetings(in_doubt)} may be out of date\n"
    )
  }

  if rescue.shifted_from is some(change) {
    lines.push(
      "a lost change couldn't be placed, so change and version numbers may have shifted from change {change} on\n"
    )
  }

  if not rescue.is_end_known {
    lines.push(
      "there's no telling where the log ended, so later meetings and corrections may be missing\n"
    )
  }

  lines
}

pub fn summary(rescue: Rescue) -> Text {
  words = rescue.meetings.sum(meeting => Int(meeting.words))
  "salvaged {rescue.meetings.size.with_noun("meeting")}: {words.with_noun("word")}\n"
}

// The numbers are in order.
fn name_meetings(numbers: [Number]) -> Text {
  var runs = List<Text>(), start = 0
  for i, last in numbers {
    if numbers.get(i + 1) is some(next) and next == last + 1 { continue }
    runs.push(if start == i { "{last}" } else { "{numbers[start]} to {last}" })
    start = i + 1
  }

  "{if numbers.size == 1 { "meeting" } else { "meetings" }} {runs.join(", ")}"
}

test name_meetings {
  [4]                    => "meeting 4"
  [1, 2, 3]              => "meetings 1 to 3"
  [1, 3, 4, 5, 7, 9, 10] => "meetings 1, 3 to 5, 7, 9 to 10"
}
