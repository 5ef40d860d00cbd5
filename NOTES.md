# Notes

## Open questions about the spec
- **What time does an event get while the clock is behind the horizon?** The horizon, unless the sensor's own time is given. The clock's time could make a fresh event expire on arrival. The cost is that, after a clock that was ahead is put right, such an event is kept longer than its retention, by up to the size of the correction.
- **Must a purge erase every expired event?** It's taken to delete whole buckets only. So an expired event's bytes can stay on disk, invisible, until the first purge after its bucket's hour has ended.
- **Should a wrong horizon or an older catalog be detected?** Neither is, which falls short of rule 7. One changed bit in the horizon's name can have a purge delete every event, after only a warning that the clock is behind. With an older catalog, `history` leaves out the later events and exits with 0, and the next purge erases them. A checksum and a count of events in the horizon's name would catch both. But earlier builds couldn't open the store, and restoring a backup would need a command of its own.
- **Is 7 days the right default leap?** A clock that's wrong by less is believed. One that's 6 days ahead for a single command expires 6 days of events for good. Once it's put right, new events with their own time and a shorter retention than the gap aren't stored. A store that's purged hourly could use `--max-leap 2h`, but would then need the operator after every longer outage.
- **Should bays' names be limited to visible characters?** They aren't, so `A1` followed by a zero-width space is another bay. `add` also takes a name that isn't UTF-8, and prints stand-ins for its bad bytes, though `load` refuses one. A tighter rule would turn away events that are stored today.
- **Should a bucket that the disk can't read count as damaged?** It counts as a disk error, which may pass, so `history` names it, prints no events and exits with 1. If it doesn't pass, removing the file lets the other buckets be read.

## Rules that must always hold
1. A lookup shows me an event only if it expires after the horizon, purged or not.
2. Once a lookup has treated an event as expired, I never see it again, however the clock is set back and whenever the program is killed or the power fails.
3. The horizon never moves back.
4. An event that was acknowledged is in its bay's history until it expires, whatever crashes.
5. A purge never deletes an event that I could still look up.
6. A clock that leaps far ahead doesn't wipe out my events unless I say that it's right.
7. If the files are damaged I'm told so, and never given a wrong history as if it were whole.

## Other rules
- A bay's name is one word with no ASCII control characters, and is matched exactly, so `a1` isn't `A1`.
- `load` skips blank lines, and byte-order marks at the start of a line, so files can be joined. A line of just white space and byte-order marks is blank, and needs no line ending.
- `load` stops at the first line that it can't read, so a cut-off last line is only named if those before it are sound.
- A retention is longer than 0s, and an event's time and expiry are in the years 0 to 9999.
- An event that has already expired when it arrives isn't stored. The command says so, and exits with 0.
- An event whose own time is more than `--max-leap` ahead of the horizon is refused, with exit code 2.
- Events are kept as they're reported. Repeats aren't merged, and those at the same time are listed in the order they were added.
- An add that was killed, failed on a disk error or couldn't print may still have been stored whole. Sending it again then stores it twice.
- A bucket that only a failed add wrote to is emptied by the next purge. The empty file stays until its hour has passed.
- A purge leaves a file in `buckets/` alone unless its name is a whole hour, in seconds.
- While the clock is behind the horizon, commands warn on standard error, and nothing more expires.
- A first `init` believes the clock, since there's no horizon to compare it with. A later one leaves an existing store as it is, and keeps any horizon that an unfinished one saved.
- If a bucket is damaged, `history` prints the events in the others, names it and exits with 4, and adds to that bucket are refused. That ends when its hour has passed.
- A store that has lost its horizon, or whose catalog is lost or damaged, has to be restored from a backup. If the horizon was lost, set the clock right first, since only the backup's is left, and rules 2 and 3 then rest on the clock. A store with no catalog and no buckets is taken for an unfinished `init`. If a backup is copied over a store, the later horizon wins, and the next command removes the other.
