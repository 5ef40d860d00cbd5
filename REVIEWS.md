# Reviews

## 2027-01-06, at 3ff2e0b
I ran the built program on a real disk. A horizon that was renamed ahead stood in for a clock rollback. I didn't try a power cut or a full disk.

These gave no wrong answer:
- `history --as-of` and the three reports, against a model of my own on 150 random stores, with ties, repeated loads and expired events.
- 320 loads, four at once, killed at random between purges.
- Odd times, retentions and paths, links, a store inside another, one replaced while an add waited, closed streams, and piping the program into itself.
- A million bays (1 s for a report), a 50 MB name, and 61,320 buckets (27 s to load, 0.5 s to look up).

### Bug 1: a catalog that lacks an acknowledged add is accepted, and the event is lost with no warning
An operator restores a backup to undo a wrong event, adds the right one, and sends the next event again. Later a backup from before that restore is copied over the store.

    baystore garage init
    baystore garage add A1 filled 100y --at 2027-01-05T06:10:00Z
    flock garage cp -a garage early
    baystore garage add B1 filled 100y --at 2027-01-05T08:00:00Z
    baystore garage add A1 emptied 100y --at 2027-01-05T06:40:00Z
    flock garage cp -a garage late
    cp -a early/. garage
    baystore garage restored
    baystore garage add C7 filled 100y --at 2027-01-05T09:00:00Z
    baystore garage add A1 emptied 100y --at 2027-01-05T06:40:00Z
    cp -a late/. garage          # or just: cp late/catalog garage/
    baystore garage history C7
    baystore garage bays
    baystore garage purge

**The right answer:** the last three commands exit with 4, say that the catalog lacks events, and change nothing. C7's event was acknowledged, and hasn't expired or been given up (rules 4, 7 and 8 in NOTES.md). They do just that if the last add's time is 06:41. README.md's warning about two copies doesn't apply, since `late` has no more events and fewer restores.

**What it did:** all three exit with 0 and no warning. `history C7` prints nothing, `bays` lists the B1 that was given up and no C7, and `purge` cuts C7's bucket to 0 bytes. `restored` says "nothing to accept".

This isn't the chance of one in forty million that README.md gave. It happened on each run, and with other events in two separate stores. Those had the same first add, one different add each, and then the same two adds. One accepted the other's catalog, though NOTES.md says that "another store's catalog counts as older", and a purge then erased its own event.

### Bug 2 (minor): a loaded bay can't be looked up by its name, and another name finds it
    printf '\364\217\273\277 filled 1d\n' | baystore garage load    # U+10FEFF, which is valid UTF-8
    baystore garage history "$(printf '\364\217\273\277')"
    baystore garage history "$(printf '\377')"

**The right answer:** the first lookup prints the event and the second prints nothing, since NOTES.md says that a name "is matched exactly".

**What it did:** the reverse, both with exit code 0. It's a private-use character, so few would meet it. But it's also how the reports print a name that isn't UTF-8, so such a name can't be copied from a report to `history`.

### For the owner to decide
I saw each of these happen. All but the last are named in README.md or NOTES.md, and each could hurt a user.
1. **`--as-of` a past time loses lines with no warning.** With `filled 30d` and then `emptied 2s`, the same question got both lines, and two seconds later just `filled`. In a dispute, that reads as if the car had still been there. This is the open question in NOTES.md.
2. **The reports are wrong in the same case.** `bays` called that bay filled. Only equal retentions prevent it, and nothing checks for them.
3. **A name in the old form, `horizon.NUMBER`, is believed even in a new store,** with no leap check. After `touch garage/horizon.2799236431122470`, a lookup warned that the clock was behind, exited with 0 and expired everything for good. README.md's recovery has the operator make such a name by hand. Cutting the real name back to that form also let an older catalog in.
4. **One changed byte hides its whole bucket,** for every bay. Every lookup then exits with 4 until that hour has passed, which may be years. Neither `restored` nor removing the file ends that.
5. **While the clock is behind, events with no time all get the same one.** A `filled`, and an `emptied` a second later, left no stay in `stays`. The commands warn only about the clock.
6. **A backup that's copied to an empty folder** opens with no warning, and lacks the later adds.
7. **A copy made by hard links damages the original.** A purge in the copy cut off the original's latest add, which made that whole bucket unreadable.
8. **A name with an invisible character is another bay.** `A1` with a zero-width space is listed as a second `A1`, and `history A1` leaves its events out.
9. **README.md's backup command only works once.** If `backup` exists, `cp -a garage backup` writes to `backup/garage`, and `backup` itself still holds the first backup.
