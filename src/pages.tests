import ./entries { Change }

fn entry_at(position: Number, meeting: Number, change: Change) -> Entry {
  Entry { position, meeting, words: 0, change, text_at: 100 * position }
}

// The first page for four meetings of 10 words each.
fn first_page() -> Page {
  var page = Page { number: 0 }
  for i, sum in [10, 20, 10, 40] { page.absorb(entry_at(i + 1, i + 1, :append(sum))) }
  page
}

test "a correction shifts the slots that cover its meeting, and moves just that one's text" {
  var page = first_page()
  page.absorb(entry_at(5, 1, :correct(-3)))
  expect page.slots.map(slot => slot.sum) == [7, 17, 10, 37]
  expect page.slots.map(slot => Int(slot.text_at)) == [500, 200, 300, 400]
  expect page.position == 5
}

test "a page ignores the entries that it has already absorbed" {
  var page = first_page()
  page.absorb(entry_at(5, 1, :correct(-3)))
  once = copy page
  page.absorb(entry_at(4, 4, :append(40)))
  page.absorb(entry_at(5, 1, :correct(-3)))
  expect page == once
}

test "a correction reaches a later page, but only the slots that it had by then" {
  var page = Page { number: 1 }
  page.absorb(entry_at(64, 1, :correct(5)))
  page.absorb(entry_at(65, 64, :append(645)))
  page.absorb(entry_at(66, 65, :append(10)))
  page.absorb(entry_at(67, 1, :correct(2)))
  expect page.slots.map(slot => slot.sum) == [647, 10]
}
