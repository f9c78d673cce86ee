# Reviews

## 2027-01-06, after `undo`

Two bugs. Neither shows on a record that has never been damaged or had its files replaced.

### Bug 1: after a salvage, `undo` skips a lost text and saves an older one

    printf 'draft' | minutes town append 1 -
    printf 'other' | minutes town append 2 -
    printf 'approved text' | minutes town correct 1 -
    printf 'the wrong minutes' | minutes town correct 1 -
    printf '?' | dd of=town/log bs=1 seek=8330 conv=notrunc    # the header of change 3
    minutes town undo 1                                        # exits 4, and advises salvage
    minutes town salvage rescued
    minutes rescued undo 1

- **Right:** exit 4, and save nothing. The text before the correction was `approved text`. Rule 20
  allows no other, and the ticket says that if it's lost, `undo` "never tries an older version".
  That's what happens if the byte is in the change's text, and not its header.
- **Seen:** `saved meeting 1: 1 word (was 3)` and exit 0, and `show 1` gives `draft`. The salvage
  said that numbers may have shifted, but named only meeting 2 as possibly out of date.
- If it's the slip's own header that is damaged, the salvage leaves `approved text` in place, with a
  warning. `undo` then replaces that good text with `draft`, and exits 0.

README.md does say that `undo` "goes by the versions that are left", so this was deliberate. But the
owner only accepted a limit for records salvaged before there were versions, and rule 20 stands.

### Bug 2: replacing the log during a change silently erases saved meetings

Take `town` with 100,000 meetings, of which meeting 1 has been corrected. The size only makes the
window wide enough to hit, at about 40 ms. With the program held by strace, two meetings do.

    cp -r town copy
    printf 'a b c' | minutes copy append 100001 -
    minutes town undo 1 &
    sleep 0.015; mv copy/log town/log; wait    # or: mv town old; mv copy town

- **Right:** a refusal, or else meeting 100001 is still there. It was reported as saved, and rule 6
  says that nothing saved is silently dropped or written over.
- **Seen:** `saved meeting 1: 2 words (was 1)` and exit 0. Then `show 100001` says that there's no
  such meeting, and `check` says `ok: 200,000 words in 100,000 meetings`.
- The other way round, with the append made in `town` so that an older log is put back, the undo
  says "saved" and leaves that sound log damaged. `total` exits 0 and still counts meeting 100001,
  against rule 11. `check` exits 4.

### Known gaps that could hurt, for the owner to decide

Each was tried, and is as README.md or NOTES.md says.

- An `undo` that's run again after someone has corrected that meeting takes back the newer
  correction. `restore` brings it back.
- After a salvage, `show` of a meeting whose only text was lost prints nothing and exits 0, just as
  for empty minutes. `history` does mark it. But only the salvage's report says which meetings may
  be out of date, and the new record doesn't.
- With meeting 1's header damaged, a slip in meeting 2 is still saved with no warning. `undo`,
  `restore` and showing the old version then all exit 4, until a salvage.
- With a stale page, or counts from another log of the same sizes, `total` is wrong and exits 0.
  With a stale page, `show` gives the old text too. `check` found both. The owner has settled these.
- With both tips and the header around it lost, a crafted text replaced another meeting's in a
  salvage, which exited 4. The owner has settled that too.

### Also noticed

- `minutes town show 9 | minutes town correct 2 -`, with no meeting 9, saves an empty meeting 2.
  `undo` brings the text back.
- A `log` that's a symbolic link out of its folder exits 3, even for `salvage`, with advice about
  package.stet that a clerk can't use. A link to the folder works.
- With 100,000 meetings of 1,969 words, a log of 1.2 GB, `undo` takes 0.1 s. With the log out of the
  system's cache, it took 0.5 to 0.8 s in six runs, but 3.6 to 7.7 s in three others. So the
  ticket's "under a second" depends on the disk.

### Tried, with nothing found

- About 58,000 random steps on 500 records, against a separate model: appends, corrections,
  restores, undos, past totals and 4,100 salvages, with odd white space, NULs and byte-order marks,
  and with `counts` torn, cut short or removed in between.
- A kill and three kinds of error at each open, lock, read, write and sync of an undo, and then a
  repeat. Twelve undos at once. A log that can't be opened for writing. Power cuts weren't tried.
- Damaging a small log, and cutting it short, at every byte of its tips and entries.
- Bad arguments, missing records, piping the program into itself, closed and full streams, a wait
  of 70 s for input, output and the lock, and salvaging through a link or into the record itself.
- Appending, correcting, undoing and showing a text of 2.2 GB.

### What's called proved

In a scratch copy, all the claims were still proved with three slips: an append wrote the old tip in
place of the new one, the minutes were trimmed as they were read, and the `undo` command saved a
made-up text for one meeting. README.md now says that those parts are only tested.
