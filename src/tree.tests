import random

// A record in memory, beside a plain list of each meeting's words.
type Example { tree: Tree = Tree {}, log: List<Entry> = [], counts: List<Int> = [] }

// Copies just these pages, so that reading any other one panics.
fn Tree.only(self, numbers: [Size]) -> Tree {
  Tree { pages: Map.of(numbers, number => (number, copy @pages[number])) }
}

fn Example.set_words(edit self, meeting: Number, words: Size) {
  loaded = @tree.only(pages_for_change(meeting, @counts.size))
  change = loaded.change_for(meeting, words, @counts.size)
  entry = Entry { position: @log.size + 1, meeting, words, change, text_at: 100 + @log.size }
  if meeting > @counts.size { @counts.push(words) } else { @counts[meeting - 1] = words }
  _ = @tree.pages.get_or_insert(page_of(meeting), Page { number: page_of(meeting) })
  @tree.replay([entry], @counts.size)
  @log.push(entry)
}

// Appends a meeting, or about one time in three, corrects one.
fn Example.change_at_random(edit self, edit rng: random.Rng) {
  is_correction = not @counts.is_empty() and rng.below(3) == 0
  meeting = 1 + if is_correction { rng.below(@counts.size) } else { @counts.size }
  @set_words(meeting, rng.below(1000))
}

test "every total is that of a plain list" (seed: Int, steps: u8) {
  var example = Example {}, rng = random.new(seed)
  for _ in 0..2 * Int(steps) { example.change_at_random(edit rng) }
  for meetings in 0..=example.counts.size {
    total = example.tree.only(pages_for_total(meetings)).total(meetings)
    expect total == example.counts[..meetings].sum()
  }
}

test "replay gives the same pages, however far behind each one was left" (seed: Int, steps: u8) {
  var example = Example {}, rng = random.new(seed)
  for _ in 0..steps { example.change_at_random(edit rng) }
  checkpoint = example.log.size
  var on_disk = copy example.tree
  for _ in 0..steps {
    example.change_at_random(edit rng)
    for number, page in example.tree.pages {
      _ = on_disk.pages.get_or_insert(number, Page { number })
      if rng.below(40) == 0 { on_disk.pages[number] = page }
    }
  }

  for _ in 0..2 {
    on_disk.replay(example.log[checkpoint..], example.counts.size)
    for number, page in example.tree.pages { expect on_disk.pages[number].slots == page.slots }
  }
}
