// The storage engine. A store is a folder, and every command takes its turn at it through `open`.
import io
import ./expiry { MaxLeap }
import ./horizon

pub data NoStore {}

// One command's turn at a store. Its horizon is already durable, so it's safe to act on.
pub type Store {
  folder: Path,
  lock: io.Lock,
  pub readonly horizon: Moment,
  pub readonly clock: Moment,
}

// Makes an empty store. One that's there already is left as it is.
pub fn create(folder: Path) {
  io.make_folders(folder)
  _lock = io.lock("{folder}/")
  if horizon.load(folder) is none { horizon.create(folder, Clock.now()) }
  io.sync(folder)
}

// Waits for other commands, and then moves the horizon up to the clock.
pub fn open(folder: Path, max_leap: MaxLeap) -> Store {
  if not io.exists(folder) { fail NoStore {} }
  lock = io.lock("{folder}/")
  saved = horizon.load(folder) else fail NoStore {}
  clock = Clock.now()
  next = expiry.next_horizon(saved, clock, max_leap)
  horizon.advance(folder, saved, next)
  Store { folder, lock, horizon: next, clock }
}
