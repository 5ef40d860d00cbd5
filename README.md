# baystore

A crash-safe store for parking bay sensor events. Each event has its own retention period, and once it has expired it stays gone, through clock rollbacks and restarts.

## Using it
Build it with `stet build -o tmp/baystore`, and put that on your PATH.

    baystore garage init
    baystore garage add A1 filled 30d
    baystore garage add A1 emptied 2y --at 2027-01-06T06:00:00Z
    printf 'B2 filled 90m\nB2 emptied 7d\n' | baystore garage load
    baystore garage history A1
    baystore garage purge

- `add` stores one event, and `load` stores all of its lines (`BAY STATE RETENTION [TIME]`) or none. An event is acknowledged when the command prints `added`. It expires at its time plus its retention.
- `history` prints a bay's visible events, oldest first.
- `purge` deletes the buckets whose events have all expired, and frees the space that failed adds took, in buckets and in temporary files. Run it regularly, such as every hour. It works on a full disk, and so does `history`.

Each of those first moves the **horizon** up to the clock, and makes that durable. An event is visible only if it expires after the horizon. A clock that's more than 7 days ahead of the horizon is refused, since acting on it couldn't be undone. If the store has just been idle, allow the gap once, as in `baystore garage purge --max-leap 30d`.

The exit code is 1 for a disk error or a missing store, 2 for bad input, 3 for a clock leap and 4 for damaged files. NOTES.md has the finer rules.

## The files
| In the store | What it holds |
|-|-|
| `horizon.MICROSECONDS` | Nothing. Its name is the horizon, so a rename moves it atomically. |
| `buckets/SECONDS` | The events that expire in the hour up to that time. |
| `catalog` | Each bucket's committed size and checksum. An add appends to buckets, syncs them, and commits by replacing this file. |

Commands take turns, by a lock on the folder. A lookup reads every live bucket, which took 0.6 s for ten million events (400 MB). Loading those at once took 5 s and 2 GB of memory.

## What's proved, and what's tested
Proved, for all inputs:
- A command's horizon is the later of the one that it read and the clock. The store doesn't open until the rename or sync that saves it has succeeded, and a refused leap doesn't move it.
- The events that a lookup returns are all for that bay, and all expire after the horizon. An event that's hidden by one horizon is hidden by the next.
- A purge removes a bucket only if every expiry that belongs in it is at or before the horizon. It trims one that's in the catalog only to the size that's listed there.
- The event that's made from a report expires exactly its retention after its time, and its encoding reads back unchanged.
- An add that stores anything succeeds only after it has saved the catalog. That comes after its appends to buckets, each of which was synced.

Only tested:
- That those steps add up to crash safety. Simulations kill the program, cut the power and fail the disk at its file operations, set the clock back and run commands at once. A script kills the real program.
- That a history is complete and in order, and that events are filed in the right buckets. Random sequences of commands and clock changes are compared with a plain list.
- File names, the catalog's format, parsing and printing.

Checked at run time: the checksums of the catalog and of each bucket, whenever they're read. The horizon's name has none.
