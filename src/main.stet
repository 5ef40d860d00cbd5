// The operator's command. README.md describes it.
import cli
import io
import system
import ./batch { BadLine }
import ./bays
import ./bucket { Damaged }
import ./catalog
import ./catalog_check { CatalogLacksAdds }
import ./dating
import ./event { Bay, Event, Observation, Retention, State }
import ./expiry { ClockLeap, MaxLeap }
import ./filing { Refused }
import ./horizon
import ./period { AfterHorizon, EmptyPeriod, Period }
import ./stays
import ./store { Lookup, NoStore, Store }
import ./timeline { Timeline }
import ./usage

// Only these functions change files, and each is only called where there's a claim about when.
claim never uses files except [
  files.read,
  io.lock,
  io.make_folders,
  io.sync,
  horizon.create,
  horizon.advance,
  horizon.remove_older,
  bucket.append,
  catalog.save,
  catalog.remove_unfinished_saves,
  bucket.trim,
  bucket.remove,
]

claim never uses horizon.create except [store.create]
claim never uses horizon.advance except [store.open, Store.add]
claim never uses horizon.remove_older except [store.open]
claim never uses bucket.append except [Store.add]
claim never uses bucket.events_of except [Store.look_up]
claim never uses catalog.load except [store.create, store.open]
claim never uses catalog.save except [store.create, Store.add]
claim never uses bucket.remove except [Store.purge]
claim never uses bucket.trim except [Store.purge]

// No command shares its turn, since even a lookup moves the horizon.
claim before io.lock(_, _, is_shared) { not is_shared }

// Every command allows the leap that the operator asked for, and no other. Only `restored` accepts
// a catalog that lacks adds.
claim before store.open(_, max_leap, is_restore) {
  any cli.read<Options>(_, _, _, _, _) returned options {
    max_leap == options.max_leap and is_restore == (options.command is :restored)
  }
}

// Keeps parking bay events in the folder STORE, each until its retention period is over.
data Options {
  store: cli.File,
  max_leap: MaxLeap = 168h,  // refuse a clock that's further than this ahead of the horizon
  command: Command,
}

Options is cli.Cli {
  store as "STORE", max_leap as "--max-leap DURATION", command as "COMMAND"
}

type Command =
  | init  // make an empty store
  // store an event, as in: add A1 filled 30d
  | add(bay: Bay, state: State, retention: Retention, AddOptions)
  // store all or none of the events on standard input, one a line: BAY STATE RETENTION [TIME]
  | load
  // print a bay's events that haven't expired, oldest first
  | history(bay: Bay, HistoryOptions)
  | bays(BaysOptions)  // print which bays are filled, and since when
  // print the stays that begin in a period, in one bay or in all
  | stays(bay: Bay?, StaysOptions)
  | use(UseOptions)  // print how each bay spent a period, and how full the garage got
  | purge            // delete the buckets whose events have all expired
  | restored         // accept an older catalog, and give up the events that it lacks

data AddOptions {
  at: Moment?,  // when it happened, if not now, as in 2027-01-06T08:00:00Z
}

data HistoryOptions {
  as_of: Moment?,  // print just those whose retention covers this time, as in 2027-01-05T18:00:00Z
}

data BaysOptions {
  at: Moment?,  // the time to report on, if not the horizon
}

data StaysOptions {
  from: Moment?,  // leave out those that begin before this time
  to: Moment?,    // leave out those that begin at this time or later
}

data UseOptions {
  from: Moment,  // when the period begins
  to: Moment?,   // when it ends, if not at the horizon
}

// A lookup printed what it could without these buckets. The warning says what that may have cost.
data PartialLookup { damaged: List<Damaged>, warning: LogLine }

// Nothing is printed during a turn, so that a slow reader holds nobody up.
fn in_turn<T, E>(folder: Path, max_leap: MaxLeap, act: fn(edit Store) -> T fails E) -> T {
  var opened = store.open(folder, max_leap, is_restore: false)
  answer = act(edit opened) catch e {
    end_turn(opened)
    fail e
  }

  end_turn(opened)
  answer
}

fn end_turn(take opened: Store) {
  (clock, now) = (opened.clock.time, opened.horizon)
  _ = take opened
  if clock < now {
    Log.line("baystore: the clock is behind the horizon, so the time is taken to be {now}")
  }
}

fn add(folder: Path, max_leap: MaxLeap, observation: Observation) {
  claim before Console.print(_) {
    any Store.add(_, observations, _) returned _ { observations == [observation] }
  }

  // It's dated by a reading from before it began to wait.
  claim before Store.add(_, _, sent_clock) { dating.read_clock.calls[0].result == sent_clock }
  claim before store.open(_, _, _) { dating.read_clock returned _ }

  sent_clock = dating.read_clock()
  stored = in_turn(folder, max_leap, (edit opened) => opened.add([observation], sent_clock))
  if stored is [added] {
    Console.print("added {added.line()}")
  } else {
    Console.print("not added: it has already expired")
  }
}

// Scripts read these counts, so they can't have the commas that `with_noun` writes.
fn counted(count: Size, noun: Str) -> Text { "{count} {noun}{if count == 1 { "" } else { "s" }}" }

// The input is read first, so that a slow writer holds nobody up.
fn load(folder: Path, max_leap: MaxLeap) {
  claim before Console.print(_) { Store.add returned _ }
  claim Store.add.calls.size <= 1
  claim before Store.add(_, observations, _) {
    any batch.read_stdin() returned input { observations == input.observations }
  }

  // It's dated by a reading from after its input ended, and before it began to wait.
  claim before dating.read_clock() { batch.read_stdin returned _ }
  claim before Store.add(_, _, sent_clock) { dating.read_clock.calls[0].result == sent_clock }
  claim before store.open(_, _, _) { dating.read_clock returned _ }

  input = batch.read_stdin()
  sent_clock = dating.read_clock()
  stored = in_turn(
    folder,
    max_leap,
    (edit opened) => opened.add(input.observations, sent_clock),
  ) catch Refused(refused) {
    fail BadLine {
      line_number: input.line_number_of(refused.index),
      message: refused.reason.message,
    }
  }

  expired = input.observations.size - stored.size
  Console.print(
    "added {counted(stored.size, "event")}, and left out {expired} that had already expired"
  )
}

fn fail_if_partial(found: Lookup, warning: LogLine) {
  if not found.damaged.is_empty() { fail PartialLookup { damaged: found.damaged, warning } }
}

// The events that a history shows: all of them, unless it's asked about a time.
spec fn shown(events: [Event], as_of: Moment?) -> [Event] {
  time = as_of else return events
  events.filter(each => each.at.micros() <= time.micros() and each.expires.micros() > time.micros())
}

// `as_of` isn't a reading of the clock, so the store never sees it. It only picks among the events
// that are visible, and so can neither expire one nor bring one back.
fn history(folder: Path, max_leap: MaxLeap, bay: Bay, as_of: Moment?) {
  // It prints all that was asked for of that bay's history and nothing else, and fails if any of
  // the history is damaged.
  claim every Store.look_up(_, asked) returned found {
    asked == bay
      and succeeds == found.damaged.is_empty()
      and Console.print.calls.size == shown(found.events, as_of).size
      and every i, call in Console.print.calls {
        call.args.t == shown(found.events, as_of)[i].line()
      }
  }

  claim if succeeds { Store.look_up returned _ }

  // However early the time, it prints no event that has expired.
  claim before Console.print(line) {
    any store.open(_, _, _) returned opened {
      any Store.look_up(_, _) returned found {
        any each in found.events { line == each.line() and each.expires > opened.horizon }
      }
    }
  }

  // However late the time, it costs no event. Only the horizon changes, and only to the clock.
  claim never uses files except [
    files.read,
    io.lock,
    io.sync,
    horizon.advance,
    horizon.remove_older,
  ]
  claim before horizon.advance(_, from, to) { to.time == from.time or Clock.now returned to.time }

  var found = in_turn(folder, max_leap, (edit opened) => opened.look_up(bay))
  if as_of is some(time) { found.events.retain(each => each.covers(time)) }
  for count, each in found.events {
    invariant Console.print.calls.size == count
    invariant every i, call in Console.print.calls { call.args.t == found.events[i].line() }

    Console.print(each.line())
  }

  fail_if_partial(found, "events may be missing from this history")
}

// A report is a lookup of one bay or of all. `check` is given the horizon, and may refuse the times
// that were asked about. The lines are worked out after the turn has ended.
fn print_report<E>(
  folder: Path,
  max_leap: MaxLeap,
  bay: Bay?,
  check: fn(Moment) fails E,
  lines_of: fn([Timeline], Moment) -> List<Text>,
) {
  // It's made from the whole of one lookup, and never from an event that has expired.
  claim Store.look_up.calls.size <= 1
  claim before timeline.of_bays(events, horizon) {
    any Store.look_up(opened, asked) returned found {
      asked == bay and events == found.events and horizon == opened.horizon
    }
  }

  claim before timeline.of_bays(events, horizon) {
    any store.open(_, _, _) returned opened {
      horizon == opened.horizon and every each in events { each.expires > horizon }
    }
  }

  // It prints nothing without that lookup, and never passes for whole if a bucket is damaged.
  claim before Console.print(_) { timeline.of_bays returned _ }
  claim if succeeds {
    any Store.look_up(_, _) returned found { found.damaged.is_empty() }
  }

  (found, now) = in_turn(folder, max_leap, (edit opened) => {
    check(opened.horizon)
    (opened.look_up(bay), opened.horizon)
  })

  for line in lines_of(timeline.of_bays(found.events, now), now) { Console.print(line) }
  fail_if_partial(found, "events may be missing, so this report may be wrong")
}

fn print_bays(folder: Path, max_leap: MaxLeap, at: Moment?) {
  print_report(
    folder,
    max_leap,
    none,
    now => period.check_time(at, now),
    (timelines, now) => bays.lines(timelines, at else now),
  )
}

fn print_stays(folder: Path, max_leap: MaxLeap, bay: Bay?, asked: Period) {
  print_report(
    folder,
    max_leap,
    bay,
    now => asked.check(now),
    (timelines, _) => stays.lines(timelines, asked),
  )
}

fn print_use(folder: Path, max_leap: MaxLeap, from: Moment, to: Moment?) {
  print_report(
    folder,
    max_leap,
    none,
    now => Period { from, to: to else now }.check(now),
    (timelines, now) => usage.lines(timelines, from, to else now),
  )
}

fn purge(folder: Path, max_leap: MaxLeap) {
  (count, up_to) = in_turn(folder, max_leap, (edit opened) => (opened.purge(), opened.horizon))
  Console.print("purged {counted(count, "bucket")} up to {up_to}")
}

fn restored(folder: Path, max_leap: MaxLeap) {
  claim before Console.print(_) { store.open returned _ }

  opened = store.open(folder, max_leap, is_restore: true)
  accepted = opened.gave_up_adds
  end_turn(opened)
  Console.print(if accepted { "accepted the older catalog" } else { "nothing to accept" })
}

// The store locks its folder by adding a slash to the path. For "db/." that would give "db/./",
// which is invalid, since a Path reserves "/./" for its own use. So here the slash is added while
// the name is still a Setting, and making a Path of that shortens it to "db/".
fn folder_of(named: cli.File) -> Path {
  if not named.setting().ends_with("/.") { return named.path() }
  with_slash: system.Setting = "{named.setting()}/"
  "{with_slash}"
}

fn run(options: Options) {
  folder = folder_of(options.store)
  max_leap = options.max_leap
  match options.command {
    :init => store.create(folder)
    :add(bay, state, retention, AddOptions { at }) =>
      add(folder, max_leap, Observation { bay, state, retention, at })
    :load => load(folder, max_leap)
    :history(bay, HistoryOptions { as_of }) => history(folder, max_leap, bay, as_of)
    :bays(BaysOptions { at }) => print_bays(folder, max_leap, at)
    :stays(bay, StaysOptions { from, to }) =>
      print_stays(folder, max_leap, bay, Period { from, to })
    :use(UseOptions { from, to }) => print_use(folder, max_leap, from, to)
    :purge => purge(folder, max_leap)
    :restored => restored(folder, max_leap)
  }
}

// Returns the exit code, as the next two functions do.
fn print_error(exit_code: u8, message: LogLine) -> u8 {
  io.report(exit_code, "baystore: {message}")
}

fn print_damage(damage: Damaged) -> u8 {
  print_error(4, "the store's file {system.unquoted_line(damage.file)} is missing or damaged")
}

fn print_leap(leap: ClockLeap) -> u8 {
  days = (leap.clock - leap.horizon) / 24h + 1
  print_error(
    3,
    "the clock ({leap.clock}) is too far ahead of the horizon ({leap.horizon}). If it's right, pass --max-leap {days}d",
  )
}

pub fn main() -> u8 {
  options = cli.read<Options>("baystore") catch e { return cli.report(e) }
  run(options) catch e {
    return match e {
      io.Error(failure) => print_error(1, "{failure}")
      NoStore(_) => print_error(1, "there's no store in {options.store}. Make one with init")
      Refused(refused) => print_error(2, "{refused.reason.message}")
      BadLine(bad) => print_error(2, "line {bad.line_number}: {bad.message}")
      AfterHorizon(late) => print_error(2, "{late.time} is after the horizon ({late.horizon})")
      EmptyPeriod(_) => print_error(2, "the period has to end after it begins")
      ClockLeap(leap) => print_leap(leap)
      Damaged(damage) => print_damage(damage)
      CatalogLacksAdds(_) => print_error(
        4,
        "the store's file catalog lacks events that were added. Put the right one back, or give those events up with the command restored",
      )
      PartialLookup(partial) => {
        for damage in partial.damaged { _ = print_damage(damage) }
        print_error(4, "{partial.warning}")
      }
    }
  }

  0
}
