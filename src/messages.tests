import ./entries { Entry }

test "in the history, only word counts take commas" {
  entry = Entry { position: 5000, meeting: 1213, words: 1187, change: :correct(-813), text_at: 1 }
  expect history_line(Version { entry, number: 1001, words_before: 2000 })
    == "change 5000: meeting 1213, version 1001: 1,187 words (was 2,000)\n"
}
