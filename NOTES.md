# Notes

## Open questions about the spec
None.

## Rules that must always hold
1. A lookup (`history`, `bays`, `stays` or `use`) tells me of an event only if it expires after the horizon, purged or not, whatever time I ask about.
2. The horizon never moves back, so once a lookup has treated an event as expired, I never see it again. That holds however the clock is set back, whenever the program is killed or the power fails, and after `restored`.
3. An event that was acknowledged is in its bay's history until it expires, whatever crashes. No purge, and no question about a time, however late, costs me an event that I could still look up.
4. A clock that leaps far ahead doesn't wipe out my events unless I say that it's right.
5. If the files are damaged I'm told so, and never given a wrong history as if it were whole. That includes a changed horizon and a catalog that lacks an acknowledged add, and neither costs me an unexpired event unless I run `restored`.
6. No kill, power cut or failed disk call makes a sound store look damaged, even during `restored` or an old store's first command.
7. `history --as-of TIME` shows just those of the bay's visible events whose own time is at or before TIME and whose expiry is after it, in the history's order.
8. A bay's filled, empty and unknown time add up to exactly the period, and splitting a period in two changes no sum.
9. The three reports never disagree about the same events.
10. Files that each load give the same events when they're joined.
11. An event with no time is never dated after the horizon. With a right clock, waiting for the store never changes its time, and causes no warning. Putting a wrong clock right while it waits doesn't cost me the event.

Rules 2 and 5 rest on the horizon's file. README.md says what can happen if that's made by hand or left out of a restore, and under "Limits" has one way of restoring twice that breaks rules 3 and 5.

## Other rules
### Input
- A bay's name is one word with no ASCII control characters, and is matched exactly, so `a1` isn't `A1`. There's no other limit, so it may have invisible characters.
- `add` takes a name that isn't UTF-8, though `load` doesn't. Each such byte is printed as the character U+10FE00 plus that byte, and reports order bays by the bytes that are printed.
- `load` skips any mix of ASCII white space and byte-order marks at the start of a line. A line of nothing else is blank, and needs no line ending. Any other mark in a name is part of it.
- `load` stops at the first line that it can't read, so a cut-off last line is only named if those before it are sound.
- A retention is longer than 0s, an event's time and expiry are in the years 0 to 9999, and its time is at most `--max-leap` ahead of the horizon. Any other event is refused, with exit code 2.

### Adding
- An event that has already expired when its turn comes isn't stored. The command says so, and exits with 0.
- Repeated events aren't merged, and those at the same time are listed in the order they were added.
- An add that was killed, failed on a disk error or couldn't print may still have been stored whole. Sending it again then stores it twice. It counts as acknowledged once a later command other than `init` has opened the store.

### Clocks
- A first `init` believes the clock, since there's no horizon to compare it with. After an unfinished one, it keeps any horizon that was saved.
- A clock that's ahead by no more than `--max-leap` is believed, so it can expire an event that much too early, for good.
- While the clock is behind the horizon, commands warn on standard error, and nothing more expires. So an event with no time is then kept longer than its retention, by up to that gap and its wait.
- If the clock is set by more than 0.1 s while a command waits, an event with no time is dated by the new setting, less the time that it waited. Suspending the machine during the wait may count as setting the clock forward.

### Purging
- An expired event's bytes stay on disk until the first purge after its bucket's hour has ended. Those of an event that `restored` gave up stay until the next purge, or the next add to their bucket.
- A bucket that only a failed add wrote to is emptied by the next purge. The empty file stays until its hour has passed.
- A purge leaves a file in `buckets/` alone unless its name is a whole hour, in seconds.

### Lookups
- Which bays a report lists doesn't depend on the time that it's asked about. A bay whose events all come after that time is unknown.
- A stretch that's left out still ends the one before it. So `filled`, and then `emptied` and `filled` at one moment, is two stays.
- A stay that begins exactly at the horizon is in `bays` and `stays`, but not yet in `use`, whose period ends there.
- A TIME that can't be read is refused before the horizon moves, and a report's other wrong times after. A leap, a changed horizon or a catalog that lacks adds is reported before those, then a time after the horizon, and then a period that doesn't end after it begins.

### Damage
- If a bucket is damaged, a lookup prints what's in the others, names it and exits with 4, and adds to that bucket are refused. That ends when the horizon reaches the end of its hour.
- A bucket that the disk can't read is a disk error: a lookup names it, prints nothing and exits with 1. Removing the file lets the other buckets be read.
- `history --as-of` reports a damaged or unreadable bucket even if all of that bucket's events expire before TIME.
- A store with no catalog and no buckets is taken for an unfinished `init` only if it has never acknowledged an event.
- A changed horizon or a catalog that lacks adds is reported before the clock is looked at, and the command changes nothing. That holds even if the horizon is the older of two, or the missing events have all expired.
- A file such as `horizon.bak`, or the horizon's name with something added at the end, is ignored.

### Backups and copies
- If a store has several horizons, the latest wins, whichever build wrote it. The next command that accepts the catalog, other than `init`, removes the rest.
- Another store's catalog is refused, unless this store has had no add, or the other has had all the same ones first. That holds even if its horizon is copied in with it, and for a copy of this store that has had other adds.
- A catalog that can't be traced back to the horizon's is refused too, and `restored` then gives up nothing. That's one that's 100 or more adds ahead of a horizon that was put back from a backup (99 if a second-generation build wrote that), or one that a first- or second-generation build took further than the backup that's now in use.
- A copy that has only been read can be brought up to date by copying the store over it. A folder is known by its device and inode, so if the store's have changed, that may need `restored`.
