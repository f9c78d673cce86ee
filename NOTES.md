# Notes

## Open questions about the spec
- **How is a meeting named?** The spec doesn't say. Meetings are numbered from 1 in the order that
  they're appended, and the clerk gives the number when she appends. That makes it safe to run a
  command again when a crash hid whether it had finished. There are no dates.
- **Does "up to a meeting" include that meeting?** It's taken to.
- **Should a correction erase the earlier text?** It doesn't. No command shows that text, but it
  stays in the log, so a correction is no way to remove something confidential.

## Rules that must always hold
1. Anything that I was told is saved is still there after a kill or a power cut.
2. The total up to a meeting is the number of words in the latest text of that meeting and of all
   those before it.
3. A correction shifts my totals exactly once, whichever pages a crash left written, and however
   often recovery is interrupted.
4. A change that's interrupted happens completely or not at all, and running it again never records
   it twice.
5. A half-written or damaged page never gives me a wrong total. It's rebuilt from the log.
6. If the log is damaged, I'm told. Nothing that was saved is silently dropped or written over.
7. Two commands at once act as if one ran after the other.
