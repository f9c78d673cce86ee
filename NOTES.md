# Notes

## Open questions about the spec
- **Should `undo` be refused after a salvage that couldn't tell where the log ended?** The ticket
  speaks of "a change that salvage couldn't place". With both tips lost there may be none, but a
  last correction that was cut off would look just the same. So by rule 22, every meeting's undo is
  refused there until its next correction, as if such a change had come last.

## Rules that must always hold
1. Anything that I was told is saved is still there after a kill or a power cut.
2. The total up to a meeting is the number of words in the latest text of that meeting and of all
   those before it.
3. A correction shifts my totals exactly once, whichever pages a crash left written, and however
   often recovery is interrupted.
4. A change that's interrupted happens completely or not at all, and running it again never records
   it twice.
5. A half-written or damaged page never gives me a wrong total. It's rebuilt from the log.
6. If the log is damaged, I'm told. Nothing that was saved is silently dropped or written over.
7. Two commands at once act as if one ran after the other.
8. After any crash, `show` gives me a meeting's latest text, and only that text is "already saved".
9. Even if the disk loses a page's synced write, `check` tells me of any wrong total or text, and
   removing `counts` makes them all right again.
10. A total or a change touches only a few pages, unless `counts` has to be recovered or rebuilt.
11. Whichever backup I put back, even after a crash, I get its totals and texts or a refusal, within
    the settled limit on logs of the same sizes.
12. Salvage never changes the record that it reads, and what it makes passes `check`.
13. Salvage gives a meeting only a text that was saved for that meeting, or an empty one. If that
    isn't its latest text, the report warns me.
14. Salvage keeps every saved change that is whole, in order, and every meeting keeps its number.
15. An interrupted salvage leaves the whole record in NEW or none, and never replaces another.
16. Within one record, a version's numbers and text never change, whatever is corrected, restored,
    interrupted or rebuilt later.
17. A total as of a change is the number of words that those meetings had just after it, unless a
    salvage has since lost a version that it rests on.
18. Salvage never loses or renumbers a version without telling me, and never passes a lost one off
    as real.
19. With `--replaces`, nothing is saved unless that's the meeting's last version.
20. An undo gives the meeting, byte for byte, the text that it had before the correction, and my
    totals agree with that text.
21. An undo removes no version, and changes no other meeting.
22. An undo never saves an older text in place of one that was lost.
23. No command writes over a saved change, even in a log that I move in while it's running.

## Other rules
- Meetings are numbered from 1, with no dates. The clerk gives the number, so that a repeat is safe.
- The total "up to a meeting" includes that meeting.
- A correction leaves the earlier text in the log, so it's no way to remove something confidential.
- A meeting's text may be empty, and is kept byte for byte. It has to fit in memory a few times over.
- Punctuation that stands alone, such as a dash, is a word. A byte-order mark at the start isn't.
- An append is refused if it skips a number, or if the meeting already has other text.
- A command waits for any other that's using the same folder, or a link to one of its files.
- A command that finds its log moved or replaced exits 4. But if it has only the counts left to
  write, it warns, and answers for the old log.
- A command that only reads may still write, to finish a recovery or to repair a page.
- If a recovery can't write to the log, as in a read-only backup, the commands that only read warn,
  answer and write no counts. An append, correction, restore or undo fails there, even as a repeat.
- If `counts` can't be written, a command warns and still succeeds, since the log has the change.
- If `counts` and `log` are one file, every command but `salvage` exits 4 and changes nothing. If
  `counts` is some other log, it counts as a file that can't be written.
- If the disk fails just as a change is being saved, the command says that it may or may not be.
- Counts that may have a change which the log doesn't, as after a backup is put back, are refused
  until the right log is restored or `counts` is removed. So are counts with no log.
- If a meeting's text is damaged, totals still work, and a correction replaces the text. Damage to
  an entry's header stops `check` and any rebuilding of pages, and needs `salvage` or a backup.
  A correction is still saved, but no message advises one.
- Versions are counted from the log's start. So a damaged header stops `history`, `undo` and
  `--replaces` (exit 4), but only stops `show`, `restore` and `--as-of` for that change and later
  ones.
- `restore` reads its text first. If that's damaged or lost it exits 4, whatever `--replaces` says.
- `undo` reads its text first too, so "nothing to undo" and damage come before "read-only". A repeat
  reads the text that the undo saved, and exits 4 if that's damaged.
- A lost correction left the text as it was, so undoing it is "already saved". A lost undo took
  nothing back, so the next undo passes over it. Salvage keeps which versions are undos.
- A repeated undo goes back to that undo's own version, so only a change that salvage couldn't place
  after it stops the repeat. That refusal comes before any other about the meeting's versions.
- A version or a change above 2^63 - 1 isn't taken for a number, and exits 2.
- If a replaced text is damaged, `check` names the damaged latest texts along with it.
- `check` doesn't report one bad copy of the tip, which a power cut can leave. The next change
  writes both again.
- If `counts` has no reach that can be used, as when an earlier version crashed while writing it,
  each command reads every page until the next change. Pages past the checkpoint are then worked out
  again from the log's start, so a damaged header stops it.
- Only `check` has to notice a stale page, or counts from another log with the same sizes.
- Outside `salvage`, a sector that can't be read is a failed disk.
- Salvage goes by the newest copy of the tip that it can read. With neither, a last change that
  isn't whole may never have been saved, so it gets no meeting, number or line of its own.
- A change with a damaged header is lost, even if its text looks whole. Salvage tells lost appends
  from the meeting numbers around them, and takes the meeting of any other to be unknown.
- A meeting that has a whole text from after a lost change isn't out of date. If that's true of all
  that the change could have been for, the report only says that numbers may have shifted.
- A lost append that could be any of several lost changes takes the earliest one's place. Numbers
  "may have shifted" from the first change that could have been a correction to an unknown meeting.
- A lost version can be a meeting's last, for `--replaces`. The text that it left in place is still
  the latest text: it's "already saved", and if a later salvage loses it, the report has the
  meeting's line as well as the version's.
- If the header that marks a lost version is itself damaged, salvage reports that as a new loss.
- Salvage also refuses a NEW that's inside FOLDER or shares a file with it, or that has any other
  `log` or `counts`, even with no meetings. Other files in NEW are left alone.
- If salvage reads a text, and then can't read it again to copy it, that's a failed disk. It makes
  no record, and can be run again.
