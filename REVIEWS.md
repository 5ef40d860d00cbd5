# Reviews

## 2027-01-06, at 3ff2e0b
I ran the built program on a real disk. A horizon that was renamed ahead stood in for a clock rollback. I didn't try a power cut or a full disk.

These gave no wrong answer:
- `history --as-of` and the three reports, against a model of my own on 150 random stores, with ties, repeated loads and expired events.
- 320 loads, four at once, killed at random between purges.
- Odd times, retentions and paths, links, a store inside another, one replaced while an add waited, closed streams, and piping the program into itself.
- A million bays (1 s for a report), a 50 MB name, and 61,320 buckets (27 s to load, 0.5 s to look up).

### Bug 1: a catalog that lacks an acknowledged add is accepted, and the event is lost with no warning
An operator restores a backup to undo a wrong event, adds the right one, and sends the next event again. Later a backup from before that restore is copied over the store.

    baystore garage init
    baystore garage add A1 filled 100y --at 2027-01-05T06:10:00Z
    flock garage cp -a garage early
    baystore garage add B1 filled 100y --at 2027-01-05T08:00:00Z
    baystore garage add A1 emptied 100y --at 2027-01-05T06:40:00Z
    flock garage cp -a garage late
    cp -a early/. garage
    baystore garage restored
    baystore garage add C7 filled 100y --at 2027-01-05T09:00:00Z
    baystore garage add A1 emptied 100y --at 2027-01-05T06:40:00Z
    cp -a late/. garage          # or just: cp late/catalog garage/
    baystore garage history C7
    baystore garage bays
    baystore garage purge

**The right answer:** the last three commands exit with 4, say that the catalog lacks events, and change nothing. C7's event was acknowledged, and hasn't expired or been given up (rules 4, 7 and 8 in NOTES.md). They do just that if the last add's time is 06:41. README.md's warning about two copies doesn't apply, since `late` has no more events and fewer restores.

**What it did:** all three exit with 0 and no warning. `history C7` prints nothing, `bays` lists the B1 that was given up and no C7, and `purge` cuts C7's bucket to 0 bytes. `restored` says "nothing to accept".

This isn't the chance of one in forty million that README.md gave. It happened on each run, and with other events in two separate stores. Those had the same first add, one different add each, and then the same two adds. One accepted the other's catalog, though NOTES.md says that "another store's catalog counts as older", and a purge then erased its own event.

### Bug 2 (minor): a loaded bay can't be looked up by its name, and another name finds it
    printf '\364\217\273\277 filled 1d\n' | baystore garage load    # U+10FEFF, which is valid UTF-8
    baystore garage history "$(printf '\364\217\273\277')"
    baystore garage history "$(printf '\377')"

**The right answer:** the first lookup prints the event and the second prints nothing, since NOTES.md says that a name "is matched exactly".

**What it did:** the reverse, both with exit code 0. It's a private-use character, so few would meet it. But it's also how the reports print a name that isn't UTF-8, so such a name can't be copied from a report to `history`.

### For the owner to decide
I saw each of these happen. All but the last are named in README.md or NOTES.md, and each could hurt a user.
1. **`--as-of` a past time loses lines with no warning.** With `filled 30d` and then `emptied 2s`, the same question got both lines, and two seconds later just `filled`. In a dispute, that reads as if the car had still been there. This is the open question in NOTES.md.
2. **The reports are wrong in the same case.** `bays` called that bay filled. Only equal retentions prevent it, and nothing checks for them.
3. **A name in the old form, `horizon.NUMBER`, is believed even in a new store,** with no leap check. After `touch garage/horizon.2799236431122470`, a lookup warned that the clock was behind, exited with 0 and expired everything for good. README.md's recovery has the operator make such a name by hand. Cutting the real name back to that form also let an older catalog in.
4. **One changed byte hides its whole bucket,** for every bay. Every lookup then exits with 4 until that hour has passed, which may be years. Neither `restored` nor removing the file ends that.
5. **While the clock is behind, events with no time all get the same one.** A `filled`, and an `emptied` a second later, left no stay in `stays`. The commands warn only about the clock.
6. **A backup that's copied to an empty folder** opens with no warning, and lacks the later adds.
7. **A copy made by hard links damages the original.** A purge in the copy cut off the original's latest add, which made that whole bucket unreadable.
8. **A name with an invisible character is another bay.** `A1` with a zero-width space is listed as a second `A1`, and `history A1` leaves its events out.
9. **README.md's backup command only works once.** If `backup` exists, `cp -a garage backup` writes to `backup/garage`, and `backup` itself still holds the first backup.

## 2027-01-06, a second review, at 4ef90d9
I ran the built program, and looked where the review above didn't. Its two bugs are still open, since no code has changed. I didn't try a power cut or a disk that's really full.

These gave no wrong answer:
- 10,000 adds, histories and purges against a model, with the clock that the program reads set back and ahead: to 1970, 2038 and 2255, and to a microsecond either side of an expiry, an hour and the 7-day leap.
- 2,739 runs with a kill, `EIO` or `ENOSPC` injected at each file call of `init`, `load`, `history`, `purge` and `restored`, on new stores and ones that an earlier build wrote. The store was sound after each. The only panic was from failing the runtime's own check of the standard streams, which no disk can do.
- 1,000 adds, 300 at once, a 2.3 GB bucket, signals during `load`'s input, and stores and bays that are named like commands.

### Bug 3: adds that have to wait are dated late and out of order, so an empty bay is reported as filled
A car comes and goes while a backup or a long `load` has the store. Here `sleep` stands for the copy in README.md's backup command.

    baystore garage init
    flock garage sleep 5 &
    sleep 0.5; baystore garage add A1 filled 30d &
    sleep 4;   baystore garage add A1 emptied 30d
    wait
    baystore garage bays

**The right answer:** A1 is empty, after a stay of 4 s. An add with no `--at` is for an event that happens now, the clock was right, and `emptied` was sent four seconds after `filled`.

**What it did:** `bays` called A1 filled in 17 of 20 runs, with no warning. Both events get a time just after the wait ended, usually with `emptied` first. With a `load` into 20,000 buckets in place of `flock`, and the adds 3 s apart, that happened in 8 of 10 runs, and `stays` showed the stay as `ongoing`. The other two gave it as `0.008038s` and `0.014633s`. Neither README.md nor NOTES.md says that waiting changes an event's time.

### Bug 4: an earlier build's store accepts another store's catalog after it should be protected, and a purge erases its events
`oldstore` is this program built at 3fd4735, before the horizon had a checksum.

    oldstore garage init
    oldstore garage add A1 filled 30d
    baystore garage purge           # succeeds, and gives the horizon its checked name
    baystore annex init
    baystore annex add B1 filled 7d
    cp annex/catalog garage/
    baystore garage purge

**The right answer:** the last purge exits with 4 and erases nothing, as it does if `baystore` made the first add. README.md says that such a store is checked once "a command other than `init` succeeds", and NOTES.md that "another store's catalog counts as older". See also rule 8.

**What it did:** it printed `purged 0 buckets`, exited with 0, and cut A1's bucket to 0 bytes. The right catalog was then refused when I put it back. With `cp -a annex/. garage` as the copy, `history A1` printed nothing and exited with 0. Unlike bug 1, this needs no restore and no add in common. A store that had had one add by today's build refused such a copy.

### Bug 5: joining two files that each load correctly files an event under the wrong bay
The first file ends in a space after its last line ending, and the second begins with a byte-order mark.

    printf '\357\273\277A1 filled 30d 2027-01-05T06:00:00Z\r\n ' > mon
    printf '\357\273\277A1 emptied 30d 2027-01-05T07:00:00Z\r\n' > tue
    baystore garage init
    cat mon tue | baystore garage load
    baystore garage history A1
    baystore garage bays

**The right answer:** A1 has both events and is empty, as when the files are loaded in turn. NOTES.md allows a last line of white space with no ending, and says that byte-order marks are skipped "so files can be joined".

**What it did:** `load` printed `added 2 events`, but `history A1` shows only `filled`. `bays` calls A1 filled, and lists an empty second bay that looks the same, whose name begins with U+FEFF. Nothing warns.

### More for the owner to decide
I saw each of these happen. The first three are named in NOTES.md.

10. **The advice for a lost horizon loses events with no warning.** After a backup was copied over such a store, `history` lacked the later add and exited with 0, and `restored` said "nothing to accept". Making a horizon by hand, with the name that README.md gives for a damaged one, kept every event.
11. **A clock that's 6 days ahead is believed.** One purge deleted a new `5d` event for good, and exited with 0. So the default leap doesn't protect retentions of under a week.
12. **A first `init` on a wrong clock spoils the store.** After one that was ten years ahead, a `30d` event with today's time wasn't stored, as "already expired". The command warned, but exited with 0, so a script wouldn't notice.
13. **README.md's backup command copies nothing if `garage` is a symbolic link.** `backup` is then just another link to the live store, so a lookup in it works, and it passes for a backup.
14. **`load` gives all lines with no time the same one, after its input ends.** A `filled`, and an `emptied` piped in 3 s later, left no stay in `stays`. README.md's own `load` example has such a pair.
15. **`restored` doesn't sync the buckets that were just copied in,** only the catalog, the horizon and their folder, and README.md's steps have no `sync`. I saw that in its system calls. I didn't test whether a power cut then damages them.
