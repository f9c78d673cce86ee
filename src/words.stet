// What counts as a word. Counts are saved in the log, so a change here needs a new file format.
import unicode

// A word is a run of characters that aren't white space. A byte-order mark at the start, which some
// editors add, isn't one.
pub fn count(text: Str) -> Size { unicode.words(text.trim_prefix("\u{feff}")).size }

test count {
  ""                               => 0
  " \t\r\n"                        => 0
  "Motion carried, 5-2."           => 3
  "  the mayor's\r\n\r\nby-law \n" => 3
  "Item 4 - budget"                => 4
  "café\u{a0}Müller\u{2003}议会"   => 3
  "\u{feff}\nMinutes"              => 1
}
