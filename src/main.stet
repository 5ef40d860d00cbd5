// The operator's command. README.md describes it.
import cli
import io
import ./expiry { ClockLeap, MaxLeap }
import ./store { NoStore, Store }

// Keeps parking bay events in the folder STORE, each until its retention period is over.
data Options {
  store: cli.File,
  max_leap: MaxLeap = 168h,  // refuse a clock that's further than this ahead of the horizon
  command: Command,
}

Options is cli.Cli {
  store as "STORE", max_leap as "--max-leap DURATION", command as "COMMAND"
}

type Command =
  | init   // make an empty store
  | purge  // move the horizon up to the clock

fn open_store(folder: Path, max_leap: MaxLeap) -> Store {
  opened = store.open(folder, max_leap)
  if opened.clock < opened.horizon {
    Log.line(
      "baystore: the clock is behind the horizon, so the time is taken to be {opened.horizon}"
    )
  }

  opened
}

fn purge(folder: Path, max_leap: MaxLeap) {
  horizon = open_store(folder, max_leap).horizon
  Console.print("the horizon is {horizon}")
}

fn run(options: Options) {
  folder = options.store.path()
  match options.command {
    :init => store.create(folder)
    :purge => purge(folder, options.max_leap)
  }
}

fn report_leap(leap: ClockLeap) -> u8 {
  days = (leap.clock - leap.horizon) / 24h + 1
  io.report(
    3,
    "baystore: the clock ({leap.clock}) is too far ahead of the horizon ({leap.horizon}). If it's right, pass --max-leap {days}d",
  )
}

fn main() -> u8 {
  options = cli.read<Options>("baystore") catch e { return cli.report(e) }
  run(options) catch e {
    return match e {
      io.Error(failure) => io.report(1, "baystore: {failure}")
      NoStore(_) =>
        io.report(1, "baystore: there's no store in {options.store}. Make one with init")
      ClockLeap(leap) => report_leap(leap)
    }
  }

  0
}
