// A log or a folder that's moved into place while a command is running.
import io
import sim
import server/scenarios { CommandResult, main_host, read_file_bytes, run_command, write_file }
import ./helpers { Files, append_two_meetings, bytes_of, files_in, save_text, with_tool }

fn rename(from: Path, to: Path) {
  main_host().run_function(() => io.rename(from, to) catch _ { panic("the move failed") })
}

// What `town` has as a command starts.
type Start = whole_record | just_the_log | nothing

// These commands write to `town` in each of the ways that there are.
table Writer    | start: Start  | arguments: Str {
  append        | :whole_record | "PLACE/town append 3 february"
  undo          | :whole_record | "PLACE/town undo 1"
  recovery      | :just_the_log | "PLACE/town total"
  first_append  | :nothing      | "PLACE/town append 1 february"
  salvage_to_it | :nothing      | "town salvage PLACE/town"
}

// How `copy` gets into `town`'s place. The last stops halfway through a swap.
type Move = log | folder | folder_away

// Each try has a place of its own, with a `town` and a `copy` in it.
fn Writer.prepare(self, place: Str, own: Files, moved: Files) {
  moved.write_to("{place}/copy")
  match @start {
    :whole_record => own.write_to("{place}/town")
    :just_the_log => write_file("{place}/town/log", own.log)
    :nothing => write_file("{place}/town/agenda", "")
  }
}

fn Writer.run_in(self, place: Str) -> CommandResult {
  run_command(@arguments.replace("PLACE", place))
}

fn Move.make_in(self, place: Str) {
  if self == :log { return rename("./{place}/copy/log", "./{place}/town/log") }
  rename("./{place}/town", "./{place}/old")
  if self == :folder { rename("./{place}/copy", "./{place}/town") }
}

data Outcome { exit_code: Int, stdout: Text, log: List<u8>? }

fn outcome_in(place: Str, answer: CommandResult) -> Outcome {
  Outcome {
    exit_code: answer.exit_code,
    stdout: answer.stdout,
    log: read_file_bytes("{place}/town/log"),
  }
}

// Each command gives what it does for a folder with just that log, or is refused.
fn expect_own_answers(place: Str) {
  write_file("{place}/alone/log", read_file_bytes("{place}/town/log") else return)
  for command in ["total", "show 1"] {
    answer = run_command("{place}/town {command}")
    expect answer.exit_code == 4 or answer == run_command("{place}/alone {command}")
  }
}

test "whenever a log is moved in, a command is refused or runs wholly before or after"
    with scenarios {
  set_time_limit(120s)
  with_tool(() => {
    append_two_meetings()
    older = files_in("town")
    save_text("town correct 1", "Called to order.")
    own = files_in("town")
    save_text("town append 3", "Carried.")
    (writer, move) = (each(Writer.all), each(Move.all))
    moved = if move == :folder_away or each(true, false) { older } else { files_in("town") }

    for place in ["before", "after"] { writer.prepare(place, own, moved) }
    answer_before = writer.run_in("before")
    for place in ["before", "after"] { move.make_in(place) }
    before = outcome_in("before", answer_before)
    after = outcome_in("after", writer.run_in("after"))
    for operation in 1..1000 {
      place = "at{operation}"
      writer.prepare(place, own, moved)
      (answer, was_moved) = sim.pause_at_file_operation(
        operation,
        1m,
        () => writer.run_in(place),
        _ => move.make_in(place),
      )

      if was_moved is none { return }  // So no operation was left out.
      outcome = outcome_in(place, answer)
      expect outcome == before
        or outcome == after
        or outcome == Outcome { ..before, exit_code: 4, stdout: "" }
      if move == :folder and outcome != after {
        expect bytes_of("./{place}/town/counts") == moved.counts
      }

      expect_own_answers(place)
    }

    panic("the command never ended")
  })
}
