// The tests in this folder run the real main on a simulated machine, with a file for each subject.
// This one has what they share.
import file_details
import io
import server/scenarios { CommandResult, main_host, run_command, write_file }
import ../layout
import ../main
import ../store

const files: [(Str, [u8])] = [
  ("january", "Called to order.\nBudget approved.\n"),
  ("february", "No quorum.\n"),
  ("fixed", "Called to order.\n"),
  ("scan.pdf", [0x25, 0xff, 0xfe]),
]

pub fn with_tool(scene: fn()) {
  scenarios.run(main.main, autostart: false, files: files, scene)
}

// Running commands

pub fn expect_prints(arguments: Str, output: Str) {
  expect run_command(arguments) == CommandResult { stdout: output }
}

pub fn expect_lines(arguments: Str, lines: [Str]) {
  expect_prints(arguments, lines.join("\n") + "\n")
}

pub fn expect_fails(arguments: Str, exit_code: Int, message: Str) {
  expect run_command(arguments) == CommandResult { exit_code, stderr: "minutes: {message}\n" }
}

pub fn save_text(arguments: Str, text: Str) {
  expect run_command("{arguments} -", input: text).exit_code == 0
}

// What to compare before and after a fault or a race.
pub const reads: [Text] = ["town total 1", "town total", "town show 1"]

// Making a record in `town`

pub fn append_two_meetings() {
  expect_prints("town append 1 january", "saved meeting 1: 5 words\n")
  expect_prints("town append 2 february", "saved meeting 2: 2 words\n")
}

pub fn append_and_correct() {
  append_two_meetings()
  expect_prints("town correct 1 fixed", "saved meeting 1: 3 words (was 5)\n")
}

// Where the log has the three headers and the three texts that `append_and_correct` saves.
pub const header_offsets = [8192, 8290, 8365]
pub const text_offsets = header_offsets.map(at => at + layout.header_size)

pub fn append_meetings(count: Size, text: Str) {
  main_host()
    .run_function(
      () => {
        var record = store.open("town", may_create: true)
        for meeting in 1..=count { _ = record.append(meeting, text) }
        record.save_counts()
      } catch _ {
        panic("the record couldn't be made")
      }
    )
}

// Reading and spoiling files

// Returns a file that has to be there. Unlike `read_file_bytes`, it follows links.
pub fn bytes_of(path: Path) -> List<u8> {
  main_host().run_function(() => io.read(path) catch cause { panic("couldn't read {cause}") })
}

pub data Files { log: List<u8>, counts: List<u8> }

pub fn files_in(folder: Path) -> Files {
  Files { log: bytes_of("{folder}/log"), counts: bytes_of("{folder}/counts") }
}

pub fn Files.write_to(self, folder: Str) {
  write_file("{folder}/log", @log)
  write_file("{folder}/counts", @counts)
}

// Damages these bytes of a folder's log.
pub fn flip_bits(folder: Str, offsets: [Int]) {
  var log = bytes_of("./{folder}/log")
  for at in offsets { log[at] ^= 1 }
  write_file("{folder}/log", log)
}

pub fn set_mode(path: Path, mode: Int) {
  main_host().run_function(() => file_details.chmod(path, mode) catch _ { panic("chmod failed") })
}

// Messages that come up in several subjects

pub const salvage_advice = "To copy what can still be read to a new folder, use salvage"

pub fn log_damage(at: Int) -> Text { "the log is damaged at byte {at}. {salvage_advice}" }

pub fn latest_damage(meeting: Int) -> Text {
  "the text of meeting {meeting} is damaged. To replace it, use correct. Then use salvage, as the damaged version stays in the log"
}

pub fn version_damage(meeting: Int, version: Int) -> Text {
  "the text of meeting {meeting}, version {version} is damaged. {salvage_advice}"
}

pub fn shift_warning(change: Int) -> Text {
  "a lost change couldn't be placed, so change and version numbers may have shifted from change {change} on"
}
