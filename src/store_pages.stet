// The pages in memory: loading them, bringing them up to date, rebuilding them and saving them.
part of store

// Reads those of these pages that aren't in memory yet, and brings them up to date.
fn Store.load(edit self, numbers: [Size]) {
  claim CountsFile.read_page.calls.size <= numbers.size
  claim if succeeds {
    every number in numbers { @tree.pages.has(number) }
  }

  claim every number in old @unsaved { @unsaved.has(number) }
  claim every log: List<Entry> {
    if follows(old self, log) and reads_back(log) { follows(self, log) }
  }

  var sound = Tree {}, damaged = Tree {}
  for done, number in numbers {
    invariant CountsFile.read_page.calls.size <= done
    invariant every other in numbers[..done] {
      @tree.pages.has(other) or sound.pages.has(other) or damaged.pages.has(other)
    }

    invariant every other, page in damaged.pages { page == Page { number: other } }
    invariant every log: List<Entry> {
      if is_point_in(@counts.checkpoint, log) and is_valid_log(log) and reads_back(log) {
        tree.are_current(sound, log, @counts.checkpoint.position)
      }
    }

    if @tree.pages.has(number) or sound.pages.has(number) or damaged.pages.has(number) { continue }
    stored = @counts.read_page(number)
    if stored is some(page) and page.position > @log.tip.position { fail Damage.counts_mismatch }
    if stored is none and number < pages.page_count(@counts.checkpoint.meetings) {
      damaged.pages[number] = Page { number }
      continue
    }

    prove every log: List<Entry> {
      if is_point_in(@counts.checkpoint, log)
          and is_valid_log(log)
          and number >= pages.page_count(@counts.checkpoint.meetings) {
        tree.is_current(Page { number }, log, @counts.checkpoint.position)
      }
    } by {
      tree.later_page_starts_empty(number, log, @counts.checkpoint.position)
    }

    sound.pages[number] = stored else Page { number }
  }

  if not sound.pages.is_empty() { @catch_up(sound, @counts.checkpoint) }
  if damaged.pages.is_empty() { return }

  // A damaged page starts again from nothing, and absorbs the whole log. The others mustn't join
  // in, or a stale one would look right to `check` and stay wrong on the disk.
  repaired = damaged.pages.keys()
  @catch_up(damaged, Tip {})
  @unsaved.extend(repaired)
}

// Replays the log on these pages from this point, and keeps them in memory.
fn Store.catch_up(edit self, take loaded: Tree, start: Tip) {
  claim every number: Size {
    @tree.pages.has(number)
      == ((old @tree).pages.has(number) or (succeeds and (old loaded).pages.has(number)))
  }

  claim every log: List<Entry> {
    if follows(old self, log)
        and entries_read_back(log)
        and tree.are_current(old loaded, log, start.position) {
      follows(self, log)
    }
  }

  loaded.replay(entries_to_replay(@log, start), @meetings())
  for number, page in loaded.pages { @tree.pages[number] = page }
}

// A rebuild doesn't trust the saved changes, so that no wrong page can outlive the counts file.
fn entries_to_replay(file: ChangeLog, start: Tip) -> List<Entry> {
  claim every log: List<Entry> {
    if succeeds and is_valid_log(log) and entries_read_back(log) {
      start.position <= log.size and result == log[start.position..]
    }
  }

  saved = file.entries_after(start)
  if start.position == 0 { entries.with_right_changes(saved) } else { saved }
}

fn Store.rebuild(edit self) {
  claim every log: List<Entry> {
    if is_in_step(old self, log) and reads_back(log) { is_in_step(self, log) }
  }

  numbers = @page_numbers()
  @load(numbers)  // A page that's ahead of the log is still refused, and not written over.
  @catch_up(Tree { pages: Map.of(numbers, number => (number, Page { number })) }, Tip {})
  @unsaved.extend(numbers)
}

fn Store.page_numbers(self) -> List<Size> {
  List.filled_by(pages.page_count(@meetings()), number => Size(number))
}

// Writes the pages that were changed or repaired. Nothing is lost if this fails or isn't called.
pub fn Store.save_counts(edit self) {
  // The checkpoint never passes a change whose page isn't being written.
  claim before CountsFile.save(counts, written, tip) {
    every log: List<Entry> {
      if is_in_step(old self, log) {
        is_end_of(tip, log) and is_full_save(written, log, counts.checkpoint.position)
      }
    }
  }

  claim every log: List<Entry> {
    if is_in_step(old self, log) { is_in_step(self, log) }
  }

  claim if succeeds { @unsaved.is_empty() }
  claim if old @read_only is not none { CountsFile.save never called }

  if @unsaved.is_empty() { return }
  @check_tip_confirmed()
  @counts.save(@unsaved.keys().sorted().map(number => copy @tree.pages[number]), @log.tip)
  @unsaved.clear()
}
