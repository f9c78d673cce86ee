# Reviews

Each review describes the program as it was that day. Bugs 1 to 5 have since been fixed, and the
owner has settled the gaps as built. README.md gives their limits.

## 2027-01-06, after `undo`

Two bugs. Neither shows on a record that has never been damaged or had its files replaced.

### Bug 1: after a salvage, `undo` skips a lost text and saves an older one

    printf 'draft' | minutes town append 1 -
    printf 'other' | minutes town append 2 -
    printf 'approved text' | minutes town correct 1 -
    printf 'the wrong minutes' | minutes town correct 1 -
    printf '?' | dd of=town/log bs=1 seek=8330 conv=notrunc    # the header of change 3
    minutes town undo 1                                        # exits 4, and advises salvage
    minutes town salvage rescued
    minutes rescued undo 1

- **Right:** exit 4, and save nothing. The text before the correction was `approved text`. Rule 20
  allows no other, and the ticket says that if it's lost, `undo` "never tries an older version".
  That's what happens if the byte is in the change's text, and not its header.
- **Seen:** `saved meeting 1: 1 word (was 3)` and exit 0, and `show 1` gives `draft`. The salvage
  said that numbers may have shifted, but named only meeting 2 as possibly out of date.
- If it's the slip's own header that is damaged, the salvage leaves `approved text` in place, with a
  warning. `undo` then replaces that good text with `draft`, and exits 0.

README.md does say that `undo` "goes by the versions that are left", so this was deliberate. But the
owner only accepted a limit for records salvaged before there were versions, and rule 20 stands.

### Bug 2: replacing the log during a change silently erases saved meetings

Take `town` with 100,000 meetings, of which meeting 1 has been corrected. The size only makes the
window wide enough to hit, at about 40 ms. With the program held by strace, two meetings do.

    cp -r town copy
    printf 'a b c' | minutes copy append 100001 -
    minutes town undo 1 &
    sleep 0.015; mv copy/log town/log; wait    # or: mv town old; mv copy town

- **Right:** a refusal, or else meeting 100001 is still there. It was reported as saved, and rule 6
  says that nothing saved is silently dropped or written over.
- **Seen:** `saved meeting 1: 2 words (was 1)` and exit 0. Then `show 100001` says that there's no
  such meeting, and `check` says `ok: 200,000 words in 100,000 meetings`.
- The other way round, with the append made in `town` so that an older log is put back, the undo
  says "saved" and leaves that sound log damaged. `total` exits 0 and still counts meeting 100001,
  against rule 11. `check` exits 4.

### Known gaps that could hurt, for the owner to decide

Each was tried, and is as README.md or NOTES.md says.

- An `undo` that's run again after someone has corrected that meeting takes back the newer
  correction. `restore` brings it back.
- After a salvage, `show` of a meeting whose only text was lost prints nothing and exits 0, just as
  for empty minutes. `history` does mark it. But only the salvage's report says which meetings may
  be out of date, and the new record doesn't.
- With meeting 1's header damaged, a slip in meeting 2 is still saved with no warning. `undo`,
  `restore` and showing the old version then all exit 4, until a salvage.
- With a stale page, or counts from another log of the same sizes, `total` is wrong and exits 0.
  With a stale page, `show` gives the old text too. `check` found both. The owner has settled these.
- With both tips and the header around it lost, a crafted text replaced another meeting's in a
  salvage, which exited 4. The owner has settled that too.

### Also noticed

- `minutes town show 9 | minutes town correct 2 -`, with no meeting 9, saves an empty meeting 2.
  `undo` brings the text back.
- A `log` that's a symbolic link out of its folder exits 3, even for `salvage`, with advice about
  package.stet that a clerk can't use. A link to the folder works.
- With 100,000 meetings of 1,969 words, a log of 1.2 GB, `undo` takes 0.1 s. With the log out of the
  system's cache, it took 0.5 to 0.8 s in six runs, but 3.6 to 7.7 s in three others. So the
  ticket's "under a second" depends on the disk.

### Tried, with nothing found

- About 58,000 random steps on 500 records, against a separate model: appends, corrections,
  restores, undos, past totals and 4,100 salvages, with odd white space, NULs and byte-order marks,
  and with `counts` torn, cut short or removed in between.
- A kill and three kinds of error at each open, lock, read, write and sync of an undo, and then a
  repeat. Twelve undos at once. A log that can't be opened for writing. Power cuts weren't tried.
- Damaging a small log, and cutting it short, at every byte of its tips and entries.
- Bad arguments, missing records, piping the program into itself, closed and full streams, a wait
  of 70 s for input, output and the lock, and salvaging through a link or into the record itself.
- Appending, correcting, undoing and showing a text of 2.2 GB.

### What's called proved

In a scratch copy, all the claims were still proved with three slips: an append wrote the old tip in
place of the new one, the minutes were trimmed as they were read, and the `undo` command saved a
made-up text for one meeting. README.md now says that those parts are only tested.

## 2027-01-06, a second review

It looked where the first didn't: power cuts, a backup put back after a crash, and links between the
files. It found three more bugs, worst first. Each needs a log that was put back or linked by hand.
The code hasn't changed, so bugs 1 and 2 are still open.

### Bug 3: a backup put back after a crash gives another meeting's text, a wrong total or a panic

The clerk goes back to Monday's backup, is interrupted in a correction, and then goes to Tuesday's.
Unlike bug 2, no command is running when the log is replaced.

    printf 'budget was approved' | minutes town append 1 -
    printf 'no quorum' | minutes town append 2 -
    cp town/log monday
    printf 'adjourned' | minutes town correct 2 -
    cp town/log tuesday
    cp monday town/log; rm town/counts; minutes town total
    printf 'the budget was sent back to committee' > fix.txt
    # This kills it just before its last write.
    strace -o /dev/null -e inject=pwrite64:signal=KILL:when=7 minutes town correct 1 fix.txt
    cp tuesday town/log
    minutes town show 1; minutes town show 2; minutes town total

- **Right:** `budget was approved`, `adjourned` and 4 words, or else exit 4. Rule 11 promises "that
  log's totals and texts or a refusal, even after a crash". Without the kill, all three exit 4.
- **Seen:** `show 1` prints `adjourned`, which is meeting 2's text. `show 2` prints the replaced
  `no quorum`, and `total` says 9 words. All three exit 0, with no warning. `check` exits 4, and
  removing `counts` mends it.
- With `append 3` in place of `correct 2`, and `total` run first, it panics: `The index is out of
  range`, at src/tree.stet:235, and exit 101.
- A disk error in place of the kill (`error=EIO` for `signal=KILL`) gives the same wrong answers.
  Killing a salvage just before its last write, and then putting a sound backup of the original log
  into NEW, also gives a wrong total and an old text.

README.md advises removing `counts` when a log is put back, but rule 11 doesn't depend on that. The
owner only excused counts from another log "with the same sizes", and these logs' sizes differ.

### Bug 4: two folders that share a log by a hard link lose a saved correction

Take `town` with two meetings of one word each, and files `x` and `y` of two words each.

    cp -al town linked
    minutes town correct 1 x & minutes linked correct 2 y; wait
    minutes town history; minutes town check

- **Right:** both corrections are on record, or one is refused, by rules 6 and 7.
- **Seen:** both said "saved" in all ten tries, but in nine the log had only one of them. `check`
  said `ok: 3 words in 2 meetings` in six of those, and exited 4 in three. Two loops of such
  corrections left the log damaged.

### Bug 5: if `counts` is a link to `log`, `total` erases the record

This takes an unlikely slip, but nothing survives it.

    printf 'a b c' | minutes town append 1 -
    ln -sf log town/counts
    minutes town total

- **Right:** an answer or a refusal, with the minutes still there, by rule 6.
- **Seen:** `3 words through meeting 1` and exit 0, with no warning. The log is then 2,048 bytes
  long, and `salvage` says that no text in it can be read.

### More gaps that could hurt, for the owner to decide

Each was tried, and the first two are as README.md or NOTES.md says.

- After a salvage, a past total that rests on a lost version changes, and exits 0 with no warning.
  With change 3 lost, `total --as-of 3` said 5 words where the record had had 12. The change keeps
  its number, so a total that was cited looks wrong. Rule 17 names no such exception.
- If both tips go back to an older state, as when a log is only partly copied over another, salvage
  drops the later changes and exits 0. It kept 1 meeting of 4, though all were whole in the file.
- Salvaging a private record (modes 700 and 600) makes one that anyone can read (755 and 644).
- UTF-16 with no byte-order mark can pass for UTF-8. Five words on two lines were saved as 10 words.
- If a log is copied into a folder that has an unrelated file named `counts`, `total` writes over
  that file without a word.

### Tried, with nothing found

- About 17,900 power cuts and 9,500 kills, in chains of up to 150, on 183 records of up to about 500
  meetings. They were simulated from the built program's traced writes and syncs, with each unsynced
  write kept, lost, torn or garbled. History, totals and texts were compared with a separate model
  after each. Losing a file's name wasn't simulated.
- Putting back an earlier state of the same log after about 8,200 of those steps.
- About 18,600 salvages with whole sectors zeroed, garbled or copied from elsewhere, both tips lost,
  or the log cut short. Each was checked for the changes kept, their numbers and the warnings.
- 200,000 versions of one meeting, and 100,000 meetings with 100,000 corrections. Each command took
  under a second, as did salvaging with every other header damaged, or past a lost text of 100 MB.
- Odd folder names, `..` and dangling links in NEW, minutes from links and from slow, named or
  non-blocking pipes, huge numbers, and repeated or misplaced options.
