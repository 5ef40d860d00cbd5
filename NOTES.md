# Notes

## Open questions about the spec
- **What time does an event get while the clock is behind the horizon?** The horizon, unless the sensor's own time is given. The clock's time could make a fresh event expire on arrival. The cost is that, after a clock that was ahead is put right, such an event is kept longer than its retention, by up to the size of the correction.
- **Must a purge erase every expired event?** It's taken to delete whole buckets only. So an expired event's bytes can stay on disk, invisible, until the first purge after its bucket's hour has ended.

## Rules that must always hold
1. A lookup shows me an event only if it expires after the horizon, purged or not.
2. Once a lookup has treated an event as expired, I never see it again, however the clock is set back and whenever the program is killed or the power fails.
3. The horizon never moves back.
4. An event that was acknowledged is in its bay's history until it expires, whatever crashes.
5. A purge never deletes an event that I could still look up.
6. A clock that leaps far ahead doesn't wipe out my events unless I say that it's right.
7. If the files are damaged I'm told so, and never given a wrong history as if it were whole.

## Other rules
- A bay's name is one word with no ASCII control characters, and is matched exactly, so `a1` isn't `A1`.
- `load` skips blank lines, and byte-order marks at the start of a line, so files can be joined.
- A retention is longer than 0s, and an event's time and expiry are in the years 0 to 9999.
- An event that has already expired when it arrives isn't stored. The command says so, and exits with 0.
- An event whose own time is more than `--max-leap` ahead of the horizon is refused, with exit code 2.
- Events are kept as they're reported. Repeats aren't merged, and those at the same time are listed in the order they were added.
- An add that was killed, or failed on a disk error, may still have been stored whole. Sending it again then stores it twice.
- A bucket that only a failed add wrote to is emptied by the next purge. The empty file stays until its hour has passed.
- A purge leaves a file in `buckets/` alone unless its name is a whole hour, in seconds.
- While the clock is behind the horizon, commands warn on standard error, and nothing more expires.
- A first `init` believes the clock, since there's no horizon to compare it with. A later one leaves an existing store as it is, and keeps any horizon that an unfinished one saved.
- If a bucket is damaged, `history` prints the events in the others, names it and exits with 4, and adds to that bucket are refused. That ends when its hour has passed.
- A store that has lost its horizon, or whose catalog is lost or damaged, has to be restored from a backup. But one with no catalog and no buckets is taken for an unfinished `init`. If a backup is copied over a store, the later horizon wins, and the next command removes the other.
