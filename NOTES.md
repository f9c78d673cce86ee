# Notes

## Open questions about the spec
- **Must every command notice a page whose synced write the disk lost?** The spec only asks about
  crashes, so it's taken not to, and rule 9 limits the harm. To always notice, `counts` would need a
  second record of each page's position, or each command would have to scan the log.
- **Should there be a way to salvage a damaged log?** The spec doesn't ask, so there's only the
  backup. Every command is refused if the log has lost even its last byte, or both copies of its
  tip, or has one damaged header and no `counts`. The other minutes are still in the file.
- **Must the tip survive three faults in a row?** It's taken not to. If a power cut garbles one
  copy, the sync that repairs it fails, and a second cut garbles the other in the next run, both are
  lost. To prevent that, the log would have to record which copy was written last.
- **Must counts from a different log always be refused?** They pass if that log has an entry that
  ends at the same place, with the same position and number of meetings. Totals and texts can then
  be wrong until `check` is run. To always tell, the log would need a checksum of its history.
- **Should a read-only backup of just the log be readable?** It isn't, since a recovery writes the
  tip again. It has to be copied to a folder that can be written.
- **Should a sector that can't be read count as damage?** It's reported as a failed disk, even where
  the other copy of the tip or a rebuild of the page would do.

## Rules that must always hold
1. Anything that I was told is saved is still there after a kill or a power cut.
2. The total up to a meeting is the number of words in the latest text of that meeting and of all
   those before it.
3. A correction shifts my totals exactly once, whichever pages a crash left written, and however
   often recovery is interrupted.
4. A change that's interrupted happens completely or not at all, and running it again never records
   it twice.
5. A half-written or damaged page never gives me a wrong total. It's rebuilt from the log.
6. If the log is damaged, I'm told. Nothing that was saved is silently dropped or written over.
7. Two commands at once act as if one ran after the other.
8. After any crash, `show` gives me a meeting's latest text, and only that text is "already saved".
9. Even if the disk loses a page's synced write, `check` tells me of any wrong total or text, and
   removing `counts` makes them all right again.
10. A total or a change touches only a few pages, unless `counts` has to be recovered or rebuilt.
11. If I put back an older log, I get that log's totals and texts or a refusal, even after a crash.

## Other rules
- Meetings are numbered from 1, with no dates. The clerk gives the number, so that a repeat is safe.
- The total "up to a meeting" includes that meeting.
- A correction leaves the earlier text in the log, so it's no way to remove something confidential.
- A meeting's text may be empty, and is kept byte for byte. It has to fit in memory a few times over.
- Punctuation that stands alone, such as a dash, is a word. A byte-order mark at the start isn't.
- An append is refused if it skips a number, or if the meeting already has other text.
- A command waits for any other that's using the same folder.
- A command that only reads may still write, to finish a recovery or to repair a page.
- If `counts` can't be written, a command warns and still succeeds, since the log has the change.
- If the disk fails just as a change is being saved, the command says that it may or may not be.
- Counts that are ahead of the log, as after an older log is put back, are refused until the right
  log is restored or `counts` is removed. So are counts with no log.
- If a meeting's text is damaged, totals still work, and a correction replaces the text. Damage to
  an entry's header stops `check` and any rebuilding of pages, and needs a backup of the log.
- `check` doesn't verify texts that a correction has replaced. Nor does it report one bad copy of
  the tip, which a power cut can leave. The next change writes both again.
- If `counts` has no reach, as when an earlier version wrote it, each command reads every page
  until the next change.
