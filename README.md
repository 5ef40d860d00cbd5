# baystore

baystore keeps the events that a parking garage's sensors send when a bay fills or empties. An operator uses it to look up a bay's history, and to report on how the garage was used. Each event comes with a **retention**, which is how long it may be kept. Until that's over, the event survives any crash. After that it stays gone, even if the clock is set back or the program is restarted.

## A first run
Build the program with `stet build -o tmp/baystore`, and put it on your PATH. These commands make a store in the folder `garage`, add four events, and look up one bay. The events are kept for 100 years, so that you get this same output whenever you try them.

    $ baystore garage init
    $ baystore garage add A1 filled 100y --at 2020-01-01T06:00:00Z
    added 2020-01-01T06:00:00.000Z A1 filled expires 2119-12-08T06:00:00.000Z
    $ baystore garage add A1 emptied 100y --at 2020-01-01T07:30:00Z
    added 2020-01-01T07:30:00.000Z A1 emptied expires 2119-12-08T07:30:00.000Z
    $ echo 'B2 emptied 100y 2020-01-01T06:30:00Z' > events
    $ echo 'B2 filled 100y 2020-01-01T07:00:00Z' >> events
    $ baystore garage load < events
    added 2 events, and left out 0 that had already expired
    $ baystore garage history A1
    2020-01-01T06:00:00.000Z A1 filled expires 2119-12-08T06:00:00.000Z
    2020-01-01T07:30:00.000Z A1 emptied expires 2119-12-08T07:30:00.000Z

In daily use, you can leave out the time of an event that has just happened, as in `baystore garage add A1 filled 30d`. Run `baystore garage purge` regularly, such as every hour, to erase expired events from the disk.

## The commands
- `add` stores one event, and `load` stores all of its lines (`BAY STATE RETENTION [TIME]`) or none. An event is **acknowledged** when the command prints `added`. It expires at its time plus its retention, in which `y` is 365 days.
- An event with no time is dated when its `add` started, or its `load`'s input ended, however long the command then waits for the store. **All of a load's lines with no time share one,** so to fill and empty a bay in one load, give each line its time.
- `load` refuses input whose last line has no line ending, since that line may have been cut off. A cut exactly between lines can't be noticed, so check the counts that it prints. Every count is written in plain digits, as in `added 12345 events`.
- `history` prints a bay's events that haven't expired, oldest first.
- `bays`, `stays` and `use` are the three **reports**. They and `history` are all **lookups**.
- `purge` deletes each **bucket** whose events have all expired. A bucket is the file of the events that expire in one hour. A purge also frees the space that failed adds took.
- `restored` accepts a backup that you've copied over the store, and gives up the adds that it lacks. See "Backups and recovery".

Lookups, `purge` and `restored` all work on a full disk.

The store remembers the latest clock time that it has ever acted on, which is called the **horizon**. Each of those commands first moves the horizon up to the clock, and saves it. An event is **visible** only if it expires after the horizon. A clock that's more than 7 days ahead of the horizon is refused, since acting on it couldn't be undone. If the store has just been idle, allow the gap once, as in `baystore garage purge --max-leap 30d`.

The exit code is 1 for a disk error or a missing store, 2 for bad input, 3 for a clock leap, 4 for damaged files and 101 if the output couldn't be written. NOTES.md has the finer rules.

## A history as of a time
`history BAY --as-of TIME` prints the bay's visible events whose retention covers TIME: those whose own time is at or before it, and whose expiry is after it. When an event was added makes no difference.

    $ baystore garage history A1 --as-of 2020-01-01T07:00:00Z
    2020-01-01T06:00:00.000Z A1 filled expires 2119-12-08T06:00:00.000Z
    $ baystore garage history A1 --as-of 2119-12-08T07:00:00Z
    2020-01-01T07:30:00.000Z A1 emptied expires 2119-12-08T07:30:00.000Z

TIME may be any distance from the horizon, and needs no `--max-leap`. The horizon moves up to the clock and no further, so asking about a late TIME costs no event.

**An event that has expired stays gone, even if it was on record at TIME.** So the answer for a past TIME loses lines as its events expire, with no warning. If a charge may be disputed, give its events a retention that outlasts the dispute.

## Reports
A report uses the visible events whose time isn't after the horizon, so a report on last week changes as last week's events expire. It lists the bays that have any such events, ordered by their names' bytes.

In history's order, each event begins a **stretch**, which lasts up to but not including the bay's next event. The last is ongoing, and one that ends when it begins is left out, so a repeated event counts once. During a stretch the bay is filled or empty, as its event says. But if the next event has the same state, something between was lost or has expired, and the state is unknown throughout. It's also unknown before the first event. A **stay** is any stretch that begins with `filled`.

`bays [--at TIME]` prints each bay's state at TIME, by default the horizon, and then the counts. A bay whose state is unknown has a line such as `A3 unknown`.

    $ baystore garage bays
    A1 empty since 2020-01-01T07:30:00.000Z
    B2 filled since 2020-01-01T07:00:00.000Z
    1 filled, 1 empty, 0 unknown

`stays [BAY] [--from TIME] [--to TIME]` prints the stays that begin in the period, by start and then by bay. A bound that's left out sets no limit. Each stay is shown whole, even if it ends after the period. One that's followed by another `filled` has `unknown` in place of its end and length.

    $ baystore garage stays
    A1 2020-01-01T06:00:00.000Z 2020-01-01T07:30:00.000Z 5400s
    B2 2020-01-01T07:00:00.000Z ongoing

`use --from TIME [--to TIME]` prints how many stays each bay began in the period, and how long it spent in each state. `--to` is the horizon by default. Then come the sums, and the most bays known to be filled at once, at the earliest such moment.

    $ baystore garage use --from 2020-01-01T06:00:00Z --to 2020-01-01T08:00:00Z
    A1 stays 1 filled 5400s empty 1800s unknown 0s
    B2 stays 1 filled 3600s empty 1800s unknown 1800s
    all bays: stays 2 filled 9000s empty 3600s unknown 1800s
    peak 2 at 2020-01-01T07:00:00.000Z

A period includes `--from` and excludes `--to`. One that doesn't end after it begins is refused with exit code 2, and so is any time after the horizon. If a bucket is damaged, the report is made from the others and exits with 4. Any line of it may then be wrong.

**Other missing events can't be noticed.** If a bay's last `emptied` expires before its `filled`, the bay reads as filled. The other way round, it reads as empty, and if an `emptied` and the next `filled` both go, or were never sent, the time between isn't shown as empty.

To keep expiry from doing that, **give all of a bay's events the same retention,** whether they're `filled` or `emptied`. They then expire oldest first, and the time that they covered just becomes unknown. You can lengthen the retention whenever you like. To shorten it, do so gradually, so that no event expires before an earlier one of its bay. Also make it longer than the longest stay or vacancy, since a bay whose events have all expired isn't listed, even if a car is still in it.

## The files
| In the store | What it holds |
|-|-|
| `horizon.MICROSECONDS.….mark` | Nothing. Its name has the horizon, the counts of restores and events, the catalog's fingerprint, the folder that last changed it and a checksum, so a rename changes them all atomically. |
| `buckets/SECONDS` | The events that expire in the hour up to that time. |
| `catalog` | Each bucket's committed size and checksum, and the catalog's fingerprint from before each of the last 99 adds. An add appends to buckets, syncs them, commits by replacing this file, and then renames the horizon. |

Commands take turns, by a lock on the folder. A lookup reads every live bucket, which took 0.6 s for ten million events (400 MB). Loading those at once took 5 s and 2 GB of memory. A report on all bays holds every visible event in memory, and took 1 to 2 s and 0.5 GB for two million.

A store or a backup that any earlier build wrote opens as it is. The first generation of builds named the horizon just `horizon.MICROSECONDS`, which has no checks at all. The second added the counts, a weaker fingerprint and the checksum, and could still pass a wrong catalog. An old store has only those checks until a command other than `init` succeeds on it, so **after an upgrade, run one lookup.** That needs no free space. From then on the store is fully checked, and you can't go back to a build of those generations.

## Backups and recovery
### Making a backup
This copies the whole store to a new folder, while other commands wait. You can run it as often as you like, and it works if `garage` is a symbolic link.

    backup=$(mktemp -d "backup-$(date +%F)-XXXX") && flock garage/ cp -a garage/. "$backup" && sync

Don't copy a store by hard links (`cp -l`). Buckets are changed in place, so an add or a purge in one copy would damage the other.

### Restoring a backup
Make sure that the clock is right, and set `backup` to the name of the backup's folder. Copy it over the store without emptying the store first, so that the later horizon stays and what has expired stays gone. The `sync` is needed because `restored` doesn't make the copied buckets safe from a power cut.

    flock garage/ cp -a "${backup:?}/." garage && sync
    baystore garage restored

That gives up the adds that were made after the backup. It's also what to do **if the catalog is missing or damaged.**

If the whole store is gone, run `mkdir garage` first. **A backup that's copied to an empty folder opens with no warning,** since nothing there knows of the later adds or the later horizon. If the clock is behind, expired events can then come back.

### If the catalog lacks events that were added
The catalog has been replaced by an older one, or by another store's.
1. If you have the right catalog, put it back and run `sync`. Nothing is lost. If a whole backup was copied over the store, put back the buckets that it overwrote too. If the right catalog is still refused, a horizon that was copied in is asking for its own store's events. Run `restored`, which then gives up only those.
2. Otherwise run `sync`, and then `baystore garage restored`. The later adds are given up.

### If the horizon is damaged or lost
If the message names a horizon's file, don't delete that file, or an older horizon beside it would be used. If you know what changed, rename it back, and nothing is lost. Otherwise make sure that the clock is right, set `damaged` to the file's name, and give it the clock's time:

    mv "garage/${damaged:?}" "garage/horizon.$(date +%s)000000"

If the message says just `horizon`, the file is lost. Make sure that the clock is right, and make a new one by hand, which keeps every event that hasn't expired. **Don't copy in a backup for this,** since that drops the later adds with no warning.

    touch "garage/horizon.$(date +%s)000000"

**Check the number before any other command runs.** It counts microseconds since 1970, and has 16 digits. It's believed without any check for a leap, so **too large a number expires events for good.** Too small a one can bring expired events back if the clock is behind too.

Then run a lookup, such as `baystore garage history A1`. That saves the new horizon, and accepts the catalog that's there.

## Limits
- **While the clock is behind the horizon, a stay can vanish.** Events with no time all get the horizon's, so a bay that fills and then empties seems to do both at once, and the reports show no stay. The commands warn only about the clock. To avoid that, give each event its time.
- **`history` doesn't find a loaded name that has U+10FEFF in it,** and nor does `stays BAY`. The same goes for the other private-use characters from U+10FE80 up to that one. The reports on all bays do list such a bay.
- **One way of restoring twice loses an event with no warning.** It happens if you restore a backup into the store's own emptied folder, add an event while the clock is behind, and then copy a later backup over the store. So set the clock right before a restore, and don't empty the folder.

## What's proved, and what's only tested
What's proved has been checked by the compiler for every possible input. What's tested has been tried on examples and random inputs. The numbers in brackets are those of the rules in NOTES.md.

Each proof is about one run of one command, or one step of it, and trusts the disk to do what it reports. **So surviving a crash is only tested, and so is running several commands at once.** The proofs show that each command does things in the order that those rely on.

### Proved
- **Expired events are hidden (1).** `history` prints no event that has expired, whatever time you ask about, and no report is made from one.
- **The horizon only moves forward (2).** A command locks the store, takes the later of the saved horizon and the clock, and saves that before it reads or changes any event. An event that one horizon hides is hidden by every later one. That goes for `restored` too, and `init` never replaces a horizon or empties a store.
- **A leap is refused (4).** A clock that's more than `--max-leap` ahead doesn't move the horizon.
- **An event is on disk before it's acknowledged (3).** Each event that hasn't already expired is stored once, in the bucket for its expiry, which is exactly its retention after its time. Adding it cuts off no event that's already in that bucket, and drops no other live bucket from the catalog.
- **Files are saved in a safe order (3, 6).** An add saves the buckets, then the catalog, and then the horizon's name. That name only counts new events once the catalog that has them is safely on disk. The catalog and the name both read back as they were saved.
- **A history is complete (3, 7).** If the buckets in the catalog hold what was written to them, `history` prints each of the bay's visible events once, by time and then in the order of adding. With `--as-of`, it prints just those whose retention covers that time. Either way it changes only the horizon, and moves that no further than the clock.
- **A purge deletes only what has expired (3).** It deletes each bucket that it finds whose hour has ended by the horizon, and no other. From the rest, it cuts only what the catalog doesn't list.
- **Damage isn't passed over (5).** A catalog or a bucket is used only if it matches its checksum, which a bucket with one changed byte never does. A lookup that couldn't read a bucket that it needs ends with an error.
- **A catalog that doesn't match the horizon is refused (5).** No command but `restored` accepts one that has fewer events than the horizon's name counts. If the name counts any events and has a fingerprint, the catalog must also have that fingerprint, or remember it from a recent add. Where there are several horizons, that's proved of the one with the most restores, and then the most events. A horizon that's labeled as another folder's, or as a copy's, can't overrule the store's own.
- **Waiting doesn't change an event's time (11).** An event with no time gets the clock's time from before its command began to wait. There are two exceptions. If the clock is behind the horizon when the wait ends, the event gets the horizon's time. And if the clock was set meanwhile, by more than 0.1 s or to before that first reading, the time may differ. It's still never after the horizon, or before it by more than the wait and 0.1 s.
- **Stretches are as "Reports" describes them.** Each bay that has an event up to the horizon has its stretches, and from its first event on, each moment is in exactly one.
- **The times in `use` add up (8).** A bay's filled, empty and unknown times are those of its stretches, and come to exactly the period. Splitting a period in two changes neither their sums nor the count of stays. The totals are the sums over the bays.
- **`stays` and `use` agree (9).** `stays` lists each stay that begins in the period once, in order, and `use` counts just as many. A bay counts as filled just during those of its stays that aren't unknown. The peak is the most bays that are filled at any moment of the period, at the earliest such moment.

### Only tested
- **Crashes and power cuts lose no acknowledged event, and bring back no expired one (2, 3, 6).** Simulations kill the program, cut the power, fail the disk and set the clock back. A script also kills the real program.
- **Commands that run at once take turns.** Waiting causes no warning (11), and a command whose output isn't being read holds no other up.
- **The store stays right over many commands,** and valid commands succeed. Random sequences of commands and clock changes are compared with a plain list of events.
- **The right catalogs are accepted, and the wrong ones refused (5).** It isn't proved that a catalog which lacks an add has a different fingerprint. Tests try random backups and restores, stores that share some adds, and stores that are copied over one another.
- **A lost catalog, and a lost or changed horizon, are reported (5).** A store from an earlier build opens, and is then protected too.
- **A purge finds every bucket's file,** and frees what failed adds left. Purges, lookups and `restored` work on a full disk, and a command removes any older horizon that a backup left.
- **The reports print what was worked out,** for the times that you asked about, and `bays` agrees with the other two (9). Their output on random events is compared with a simple model's, and a script runs them on two million events.
- **Input is read correctly, and output is written correctly.** That covers the command line, the default leap of 7 days, `load`'s input when it's joined (10) or cut off, the text of each line, and the exit codes.
- **The examples and recovery commands on this page work as shown.**

The tests of whole commands are in src/scenes/, with a file for each subject, and the scripts are in test/.

### Checked as it runs
The horizon's name, the catalog and each bucket are checked against their checksums whenever they're read. Those have 32 bits, so about one in four billion random changes would pass. A name that's just `horizon.MICROSECONDS` has none, and is believed in any store. Every command also checks the catalog's fingerprint, which is 56 bits of a SHA-256, and covers the events through their buckets' checksums.
