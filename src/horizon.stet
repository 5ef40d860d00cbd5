// Keeps the horizon on disk, as the name of an empty file: horizon.MICROSECONDS.
//
// A rename moves it in one step, which can't be torn and needs no free space. So a purge, which has
// to move the horizon before it can delete anything, still works on a full disk.
import io

const prefix = "horizon."

fn file_name(horizon: Moment) -> Text { "{prefix}{horizon.micros()}" }

fn path(folder: Path, horizon: Moment) -> Path { "{folder}/{file_name(horizon)}" }

fn parse_file_name(name: Str) -> Moment? {
  claim every horizon: Moment { (result == horizon) == (name == file_name(horizon)) }

  micros = try (try name.strip_prefix(prefix)).to_int()
  horizon = try Moment.checked_from_micros(micros)
  if file_name(horizon) == name { horizon } else { none }
}

spec fn is_latest_mark(found: Moment?, names: [Text]) -> Bool {
  if found is some(latest) {
    names.has(file_name(latest))
      and every other: Moment { other <= latest or not names.has(file_name(other)) }
  } else {
    every other: Moment { not names.has(file_name(other)) }
  }
}

// Copying a backup over the store can leave an older mark beside the current one. The latest wins.
pub fn load(folder: Path) -> Moment? {
  claim if succeeds {
    any io.list_names(listed) returned names {
      identical(listed, folder) and is_latest_mark(result, names)
    }
  }

  io.list_names(folder).filter_map(parse_file_name).max()
}

pub fn create(folder: Path, horizon: Moment) {
  claim if succeeds { io.save_new(path(folder, horizon), _, _) returned _ }
  claim io.save_new.calls.size <= 1
  claim never uses files except [io.save_new]

  io.save_new(path(folder, horizon), [])
}

// When this returns, `to` survives a power cut.
pub fn advance(folder: Path, from: Moment, to: Moment) {
  proved require from <= to
  claim if succeeds {
    io.rename(path(folder, from), path(folder, to), true) returned _
      or (to == from and io.sync(folder) returned _)
  }

  // Nothing else is done to the mark, so it's never moved back or left missing.
  claim before io.rename(source, target, _) {
    identical(source, path(folder, from)) and identical(target, path(folder, to))
  }

  claim never uses files except [io.rename, io.sync]

  if to > from {
    io.rename(path(folder, from), path(folder, to))
  } else {
    // The run that moved it here may have been killed before it synced.
    io.sync(folder)
  }
}

// An older mark that stayed would pass for the horizon if the current one were lost.
pub fn remove_older(folder: Path, current: Moment) {
  claim before io.remove(removed, _) {
    any mark: Moment { mark < current and identical(removed, path(folder, mark)) }
  }

  claim never uses files except [files.read, io.remove, io.sync]

  older = io.list_names(folder).filter_map(parse_file_name).filter(mark => mark < current)
  for mark in older { io.remove(path(folder, mark), durable: false) }
  if not older.is_empty() { io.sync(folder) }
}
