# Notes

## Rules that must always hold
1. Anything that I was told is saved is still there after a kill or a power cut. No command silently
   drops it or writes over it, even in a log that I move in while it's running. If the log is
   damaged, I'm told.
2. The total up to a meeting is the number of words in the latest text of that meeting and of all
   those before it. So a correction shifts my totals exactly once, whichever pages a crash left
   written, half written or damaged, and however often recovery is interrupted.
3. After any crash, `show` gives me a meeting's latest text, and only that text is "already saved".
4. A change that's interrupted happens completely or not at all, and running it again never records
   it twice.
5. Two commands at once act as if one ran after the other.
6. Even if the disk loses a page's synced write, `check` tells me of any wrong total or text, and
   removing `counts` makes them all right again.
7. A total or a change touches only a few pages, unless `counts` has to be recovered or rebuilt.
8. Whichever backup I put back, even after a crash, I get its totals and texts or a refusal, within
   README.md's limit on logs of the same sizes.
9. Within one record, no version is removed, and its numbers and text never change, whatever is
   corrected, restored, undone, interrupted or rebuilt later.
10. A total as of a change is the number of words that those meetings had just after it, unless a
    salvage has since lost a version that it rests on.
11. With `--replaces`, nothing is saved unless that's the meeting's last version.
12. An undo gives the meeting, byte for byte, the text that it had before the correction, and never
    an older text in place of one that was lost. It changes no other meeting.
13. Salvage never changes the record that it reads, or replaces another. Even if it's interrupted,
    it leaves in NEW a whole record that passes `check`, or none.
14. Salvage keeps every saved change that is whole, in order, and every meeting keeps its number. It
    gives a meeting only a text that was saved for that meeting, or an empty one.
15. Salvage tells me if a meeting doesn't get its latest text, and if a version is lost or
    renumbered. It never passes a lost version off as real.

## Other rules
Minutes and versions:
- A correction leaves the earlier text in the log, so it's no way to remove something confidential.
- A meeting's text is kept byte for byte. It has to fit in memory a few times over.
- Punctuation that stands alone, such as a dash, is a word. A byte-order mark at the start isn't.
- An append is refused if it skips a number, or if the meeting already has other text.
- A version or a change above 2^63 - 1 isn't taken for a number, and exits 2.

Files and disks:
- A command that only reads may still write, to finish a recovery or to repair a page.
- If a recovery can't write to the log, as in a read-only backup, the commands that only read warn,
  answer and write no counts. An append, correction, restore or undo fails there, even as a repeat.
- If `counts` can't be written, or is some other log, a command warns and still succeeds, since the
  log has the change. So does one that finds its log replaced with only the counts left to write,
  and its answer is for the old log.
- If `counts` and `log` are one file, every command but `salvage` exits 4 and changes nothing.
- Counts that may have a change which the log doesn't, as after a backup is put back, are refused
  until the right log is restored or `counts` is removed. So are counts with no log.
- If `counts` has no reach that can be used, as when an earlier build crashed while writing it, each
  command reads every page until the next change. Pages past the checkpoint are then worked out
  again from the log's start, so a damaged header stops it.
- If the disk fails just as a change is being saved, the command says that it may or may not be.

Damage:
- If a meeting's text is damaged, totals still work. A damaged header stops `check`, and needs
  `salvage` or a backup, so no message advises a correction for it.
- Versions are counted from the log's start. So any damaged header stops `history` and `--replaces`
  (exit 4), but it only stops `--as-of` for that change and later ones.
- `restore` and `undo` read their text first. So damage to it comes before whatever `--replaces`
  says, and both damage and "nothing to undo" come before "read-only".
- A repeated undo goes back to that undo's own version. It exits 4 if that text is damaged, or if a
  change that salvage couldn't place may have come after it.
- If a replaced text is damaged, `check` names the damaged latest texts along with it.
- `check` doesn't report one bad copy of the tip, which a power cut can leave. The next change
  writes both again.

Salvage:
- It takes a sector that can't be read for damage, where other commands report a failed disk. But if
  it reads a text and then can't read it again to copy it, that's a failed disk. It then makes no
  record, and can be run again.
- It refuses a NEW that's inside FOLDER or shares a file with it, or that has any other `log` or
  `counts`, even with no meetings. Other files in NEW are left alone.
- It goes by the newest copy of the tip that it can read. With neither, a last change that isn't
  whole may never have been saved, so it gets no meeting, number or line of its own.
- After a salvage that couldn't tell where the log ended, a meeting's `undo` is refused until its
  next correction or restore.
- A change with a damaged header is lost, even if its text looks whole. Salvage tells lost appends
  from the meeting numbers around them, and takes the meeting of any other to be unknown.
- A meeting that has a whole text from after a lost change isn't out of date. If that's true of all
  that the change could have been for, the report only says that numbers may have shifted.
- A lost append that could be any of several lost changes takes the earliest one's place. Numbers
  "may have shifted" from the first change that could have been a correction to an unknown meeting.
- A lost version can be a meeting's last, for `--replaces`. The text that it left in place is still
  the latest text: it's "already saved", and if a later salvage loses it, the report has the
  meeting's line as well as the version's.
- If the header that marks a lost version is itself damaged, salvage reports that as a new loss.
- Undoing a lost correction is "already saved". A lost undo took nothing back, so the next undo
  passes over it. Salvage keeps which versions are undos.
- An undo's refusal over a change that salvage couldn't place comes before any other about the
  meeting's versions.
