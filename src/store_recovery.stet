// What `open` does about a run that was interrupted, or a log that was put back.
part of store

// Refuses counts with a page that may have absorbed an entry which this log doesn't have. Its
// position doesn't show that, since a backup can have another entry at the same one.
fn Store.check_reach(self) {
  some(reach) = @counts.reach() else return @check_pages_past_checkpoint()
  if reach.position > @log.tip.position { fail Damage.counts_mismatch }
  if reach == @counts.checkpoint { return }  // The recovery looks for that point in the log.
  if @log.scan(reach).damage is not none { fail @blame_log_or_counts() }
}

// Says why the log can't be read on from a point that the counts name. If it reads well from its
// start, that point must be from another log.
fn Store.blame_log_or_counts(self) -> Damage { @log.scan(Tip {}).damage else :counts_mismatch }

// With no reach, only working them out again shows that they came from this log.
fn Store.check_pages_past_checkpoint(self) {
  stored = @counts.pages_past_checkpoint()
  if stored.is_empty() { return }
  if stored.any(page => page.position > @log.tip.position)
      or not tree.came_from(stored, entries_to_replay(@log, Tip {}), @meetings()) {
    fail Damage.counts_mismatch
  }
}

// Loads every page that an entry since the checkpoint may have changed.
fn Store.recover(edit self) {
  claim if succeeds and @counts.checkpoint.position < @log.tip.position {
    ChangeLog.write_tip(_, @log.tip) returned _ or @read_only is not none
  }

  claim every log: List<Entry> {
    if succeeds and follows(old self, log) and reads_back(log) { is_in_step(self, log) }
  }

  tail = entries_to_replay(@log, @counts.checkpoint) catch Damage.log(_) {
    fail @blame_log_or_counts()
  }

  if tail.is_empty() { return }

  // These entries may not be reported as saved, or written to a page, while they could be lost.
  @log.confirm_tip() catch ReadOnly(reason) { @read_only = reason }

  var changed = Set<Size>()
  for done, entry in tail {
    invariant every i in 0..done {
      every number: Size {
        if tree.may_change(tail[i].meeting, tail[i].change, number, @meetings()) {
          changed.has(number)
        }
      }
    }

    changed.extend(tree.pages_changed_by(entry.meeting, entry.change, @meetings()))
  }

  prove every log: List<Entry> {
    if follows(self, log) and reads_back(log) {
      every number: Size {
        if has_changed_since(@counts.checkpoint.position, log, number) { changed.has(number) }
      }
    }
  } by {
    prove every at in 0..log.size { counts_after(log[..at]).size <= @meetings() } by {
      entries.meetings_only_grow(log, at)
    }
  }

  // Even a page that has absorbed them all is written again, as it may have met a failed sync.
  @load(changed.keys())
  @unsaved.add_all(changed)
}

fn Store.check_tip_confirmed(self) {
  if @read_only is some(reason) { fail reason }
}
