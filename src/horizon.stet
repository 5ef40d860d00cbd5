// Keeps the horizon on disk, as the name of an empty file: horizon.MICROSECONDS.
//
// A rename moves it in one step, which can't be torn and needs no free space. So a purge, which has
// to move the horizon before it can delete anything, still works on a full disk.
import io

const prefix = "horizon."

fn file_name(horizon: Moment) -> Text { "{prefix}{horizon.micros()}" }

fn parse_file_name(name: Str) -> Moment? {
  micros = try (try name.strip_prefix(prefix)).to_int()
  horizon = try Moment.checked_from_micros(micros)
  if file_name(horizon) == name { horizon } else { none }
}

// Copying a backup over the store can leave an older mark beside the current one. The latest wins.
pub fn load(folder: Path) -> Moment? { io.list_names(folder).filter_map(parse_file_name).max() }

pub fn create(folder: Path, horizon: Moment) { io.save_new("{folder}/{file_name(horizon)}", []) }

// When this returns, `to` survives a power cut.
pub fn advance(folder: Path, from: Moment, to: Moment) {
  proved require from <= to
  claim if succeeds {
    io.rename(_, _, true) returned _ or (to == from and io.sync returned _)
  }

  if to > from {
    io.rename("{folder}/{file_name(from)}", "{folder}/{file_name(to)}")
  } else {
    // The run that moved it here may have been killed before it synced.
    io.sync(folder)
  }
}
