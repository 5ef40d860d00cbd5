// The storage engine. A store is a folder, and every command takes its turn at it through `open`.
import io
import ./bucket { Damaged }
import ./catalog { Catalog }
import ./catalog_check { CatalogLacksAdds, Verdict }
import ./dating { Reading }
import ./event { Bay, Event, Observation }
import ./expiry { MaxLeap }
import ./filing { Filed }
import ./horizon { Marks }
import ./horizon_name { FolderId, Mark, Origin }

pub data NoStore {}

// What a lookup found. If any buckets are damaged, the events are just those in the others.
pub data Lookup { events: List<Event>, damaged: List<Damaged> }

// One command's turn at a store. Its horizon is already durable, so it's safe to act on.
pub type Store {
  folder: Path,
  here: FolderId,
  lock: io.Lock,
  max_leap: MaxLeap,
  pub readonly horizon: Moment,
  pub readonly clock: Reading,  // as it was when the turn began
  pub readonly gave_up_adds: Bool,
  mark: Mark,
  listed: Catalog?,  // This is none if the catalog is damaged.
}
  claim @mark.time == @horizon and @mark.generation is not :first

  // Only `open` picks a horizon, so nothing acts on one that wasn't saved.
  claim every method { @horizon == old @horizon and identical(@folder, old @folder) }

// The slash has the folder itself locked, and no file made in its place.
fn lock_path(folder: Path) -> Path { "{folder}/" }

// This is 31 years. With `forever` itself, `io.lock` would print a warning after 10 s of waiting.
const lock_wait = forever - 1s

// Whether an init has finished in the folder, which has these marks. A store that has lost its
// catalog mustn't pass for a new one, since another init would then erase its events.
fn has_store(folder: Path, marks: [Mark]) -> Bool {
  claim if succeeds { catalog.exists(folder) returned result }
  claim if succeeds and not result {
    marks.all(mark => mark.restores == 0 and mark.receipt.events == 0)
      and any bucket.on_disk(_) returned ends { ends.is_empty() }
  }

  if catalog.exists(folder) { return true }
  was_added_to = marks.any(mark => mark.was_added_to())
  if was_added_to or not bucket.on_disk(folder).is_empty() { fail catalog.damaged() }
  false
}

// A damaged catalog only stops the work that needs it, so a purge still deletes spent buckets.
fn judge_catalog(folder: Path, marks: Marks, here: FolderId) -> Verdict {
  claim if succeeds {
    if result.into_catalog() is some(listed) {
      (result is :lacks_adds(_)) == catalog_check.lacks_adds(listed, marks, here)
        and any catalog.load(read_from) returned loaded {
          identical(read_from, folder) and identical(loaded, listed)
        }
    } else {
      catalog.load(folder) failed Damaged(_)
    }
  }

  listed = catalog.load(folder) catch Damaged(_) { return :damaged }
  if catalog_check.lacks_adds(listed, marks, here) {
    :lacks_adds(listed)
  } else {
    :complete(listed)
  }
}

// Makes an empty store. One that's there already is left as it is.
pub fn create(folder: Path) {
  claim before horizon.load(read_from) {
    identical(read_from, folder) and io.lock(lock_path(folder), _, _) returned _
  }

  claim before has_store(_, marks) { horizon.load(folder) returned marks }
  claim before horizon.at_least_one(marks) { horizon.load(folder) returned marks }

  // A horizon that's there, as after an init that was cut short, is never replaced by the clock.
  claim before horizon.create(_, _) { last horizon.load(folder) returned [] }

  // A store is never emptied, and is never finished without a horizon.
  claim before catalog.save(_, _) {
    last has_store(folder, _) returned false
      and (horizon.load(folder) returned [_, ..] or horizon.create(folder, _) returned _)
  }

  claim if succeeds {
    has_store(folder, _) returned true or catalog.save(folder, _) returned _
  }

  // It doesn't succeed on a store whose catalog lacks adds.
  claim if succeeds {
    has_store(folder, _) returned false or any horizon.at_least_one(_) returned marks {
      any judge_catalog(_, _, _) returned verdict {
        any horizon.folder_id(_) returned here {
          if verdict.into_catalog() is some(listed) {
            not catalog_check.lacks_adds(listed, marks, here)
          }
        }
      }
    }
  }

  io.make_folders(folder)
  _lock = io.lock(lock_path(folder), lock_wait)
  here = horizon.folder_id(folder)
  found = horizon.load(folder)
  if has_store(folder, found) {
    marks = horizon.at_least_one(found)
    if judge_catalog(folder, marks, here) is :lacks_adds(_) { fail CatalogLacksAdds {} }
    io.sync(folder)  // The run that made it may have been killed before it synced.
    return
  }

  // The catalog comes last, since it's what marks the store as finished.
  bucket.make_folder(folder)
  if found.is_empty() {
    horizon.create(folder, Mark {
      time: Clock.now(),
      receipt: Catalog {}.receipt(),
      generation: :third(Origin { folder: here }),
    })
  }

  catalog.save(folder, Catalog {})
}

// Waits for other commands, and then moves the horizon up to the clock. A restore accepts a catalog
// that lacks adds in that same rename, and so gives them up.
pub fn open(folder: Path, max_leap: MaxLeap, is_restore: Bool) -> Store {
  claim before horizon.load(_) { io.lock(lock_path(folder), _, _) returned _ }
  claim before has_store(_, _) { io.lock(lock_path(folder), _, _) returned _ }
  claim before catalog.load(_) { io.lock(lock_path(folder), _, _) returned _ }
  claim io.lock.calls.size <= 1
  claim horizon.at_least_one.calls.size <= 1
  claim horizon.advance.calls.size <= 1
  claim if succeeds {
    identical(result.folder, folder)
      and horizon.folder_id(folder) returned result.here
      and result.max_leap == max_leap
      and Clock.now returned result.clock.time
      and Clock.monotonic returned result.clock.monotonic
  }

  claim if succeeds {
    any horizon.at_least_one(found) returned marks {
      horizon.load(folder) returned found
        and has_store(folder, found) returned true
        and result.horizon == max(horizon.latest(marks).time, result.clock.time)
        and result.clock.time - horizon.latest(marks).time <= max_leap
        and result.mark.time == result.horizon
        and horizon.advance(folder, horizon.latest(marks), result.mark) returned _
    }
  }

  claim if succeeds {
    any judge_catalog(read_from, _, _) returned verdict {
      identical(read_from, folder) and identical(verdict.into_catalog(), result.listed)
    }
  }

  // Only a restore gets past a catalog that lacks adds. The new mark has the receipt of the catalog
  // that's used.
  claim if succeeds {
    if is_restore { result.listed is not none } else { not result.gave_up_adds }
  }

  claim if succeeds and result.listed is some(listed) {
    result.mark.receipt == listed.receipt() and any horizon.at_least_one(_) returned marks {
      result.gave_up_adds == catalog_check.lacks_adds(listed, marks, result.here)
    }
  }

  // While the catalog is damaged, every mark's receipt is kept for the one that takes its place.
  claim if succeeds and result.listed is none {
    horizon.remove_older never called and any horizon.at_least_one(_) returned marks {
      result.mark.receipt == horizon.latest(marks).receipt
    }
  }

  // A mark that a crash leaves beside the new one can't get the catalog refused.
  claim if succeeds and result.listed is some(listed) {
    any horizon.at_least_one(_) returned marks {
      every left in marks {
        listed.honors(left.receipt) or catalog_check.supersedes(result.mark, left, result.here)
      }
    }
  }

  // A power cut mustn't leave a mark that asks for more than the catalog has.
  claim before horizon.advance(_, from, next) {
    catalog.sync(folder) returned _ or any horizon.at_least_one(_) returned marks {
      next.receipt == catalog_check.most_advanced(marks).receipt
        or (next.receipt == from.receipt and next.restores == from.restores)
    }
  }

  claim if fails expiry.ClockLeap(_) or fails CatalogLacksAdds(_) { horizon.advance never called }

  // No mark is removed until a later one is durable.
  claim before horizon.remove_older(tidied, current) {
    horizon.advance(tidied, _, current) returned _
  }

  if not io.exists(folder) { fail NoStore {} }
  lock = io.lock(lock_path(folder), lock_wait)
  found = horizon.load(folder)
  if not has_store(folder, found) { fail NoStore {} }

  marks = horizon.at_least_one(found)
  here = horizon.folder_id(folder)
  verdict = judge_catalog(folder, marks, here)
  match verdict {
    :complete(_) => {}
    :lacks_adds(_) => if not is_restore { fail CatalogLacksAdds {} }
    :damaged => if is_restore { fail catalog.damaged() }
  }

  clock = dating.read_clock()
  time = expiry.next_horizon(horizon.latest(marks).time, clock.time, max_leap)
  mark = catalog_check.next_mark(verdict, marks, here, time)
  save_mark(folder, marks, mark, verdict)
  Store {
    folder,
    here,
    lock,
    max_leap,
    horizon: time,
    clock,
    gave_up_adds: verdict is :lacks_adds(_),
    mark,
    listed: verdict.into_catalog(),
  }
}

// Puts the next mark in the place of the latest, and removes the others. While the catalog is
// damaged they stay, since the one that's put back has to be judged by all of their receipts.
fn save_mark(folder: Path, marks: Marks, next: Mark, verdict: Verdict) {
  proved require horizon.latest(marks).time <= next.time and next.generation is not :first

  latest = horizon.latest(marks)
  if verdict is :damaged {
    horizon.advance(folder, latest, next)
  } else {
    if next.receipt != catalog_check.most_advanced(marks).receipt { catalog.sync(folder) }
    horizon.advance(folder, latest, next)
    horizon.remove_older(folder, next)
  }
}

// Whether a new catalog commits what was filed for a bucket, or else lists it just as it was.
spec fn is_carried_over(
  folder: Path,
  end: Moment,
  was: Catalog,
  filed: Filed,
  now: Catalog,
) -> Bool {
  if filed.records.get(end) is some(records) {
    now.buckets.get(end) is some(extent)
      and bucket.append(folder, end, was.committed(end), records) returned extent
  } else {
    now.buckets.get(end) == was.buckets.get(end)
  }
}

// Stores all of the observations or none, and returns their events once they're durable. Those that
// have already expired are left out. `sent_clock` is the reading from when the command was sent.
pub fn Store.add(edit self, observations: [Observation], sent_clock: Reading) -> List<Event> {
  claim before catalog.save(_, _) { bucket.append never failed }
  claim before bucket.append(_, _, _, _) { catalog.save never called }
  claim if succeeds and not result.is_empty() { catalog.save(@folder, _) returned _ }

  // The catalog is sound with the old mark too, in case the command ends here.
  claim before catalog.save(_, saved) { old @listed is some(was) and saved.honors(was.receipt()) }

  // The mark gets the new catalog's receipt after that's durable, and before any event is
  // acknowledged. The horizon stays where it is.
  claim before horizon.advance(folder, from, to) {
    identical(folder, old @folder)
      and from == old @mark
      and to.time == from.time
      and to.origin() == Origin { folder: old @here }
      and any catalog.save(_, saved) returned _ { to.receipt == saved.receipt() }
  }

  claim if succeeds and not result.is_empty() { horizon.advance returned _ }

  // What it returns is what was filed, from these observations and with ids that haven't been used.
  claim if succeeds {
    old @listed is some(was)
      and any filing.file_observations(given, first_id, dated, at, max_leap) returned filed {
        given == observations
          and first_id == was.next_id
          and dated == dating.time_sent(sent_clock, @clock, @horizon)
          and at == @horizon
          and max_leap == @max_leap
          and result == filed.events
      }
  }

  claim filing.file_observations.calls.size <= 1

  // Each bucket is added to just once, after its committed part, so none of that is cut off.
  claim before bucket.append(_, end, extent, _) {
    bucket.append(_, end, _, _) never called
      and old @listed is some(was)
      and extent == was.committed(end)
  }

  claim before catalog.save(_, saved) {
    old @listed is some(was) and any filing.file_observations(_, _, _, _, _) returned filed {
      saved.next_id == was.next_id + filed.events.size and every end: Moment {
        if end <= old @horizon {
          not saved.buckets.has(end)
        } else {
          is_carried_over(old @folder, end, was, filed, saved)
        }
      }
    }
  }

  var listed = @listed else fail catalog.damaged()
  sent_at = dating.time_sent(sent_clock, @clock, @horizon)
  Filed { events, records } =
    filing.file_observations(observations, listed.next_id, sent_at, @horizon, @max_leap)
  if events.is_empty() { return events }

  bucket.make_folder(@folder)  // It may have been lost, or left out of a copy while it was empty.
  spec was = listed
  spec filed = Filed { events, records }
  listed.count_add(events.size)
  for end, encoded in records {
    invariant every other: Moment {
      if _rest.has(other) {
        listed.buckets.get(other) == was.buckets.get(other)
          and bucket.append(_, other, _, _) never called
      } else {
        is_carried_over(@folder, other, was, filed, listed)
      }
    }

    listed.buckets[end] = bucket.append(@folder, end, listed.committed(end), encoded)
  }

  listed.drop_spent(@horizon)
  catalog.save(@folder, listed)
  mark = Mark { ..@mark, receipt: listed.receipt(), generation: :third(Origin { folder: @here }) }
  horizon.advance(@folder, @mark, mark)
  @mark = mark
  @listed = listed
  events
}

// The events that have been read from buckets so far, and that expire after the horizon.
spec fn found_after(horizon: Moment) -> [Event] {
  bucket.events_of.calls.flat_map(
    call => (call.result else []).filter(each => each.expires > horizon)
  )
}

// Returns a bay's visible events, or those of all bays if it's none, oldest first.
pub fn Store.look_up(self, bay: Bay?) -> Lookup {
  claim if succeeds {
    every each in result.events { each.is_in(bay) and each.expires > @horizon }
  }

  // It reads every bucket in the catalog that could hold a visible event, and each just once.
  claim if succeeds {
    @listed is some(listed) and every end, extent in listed.buckets {
      end <= @horizon or bucket.events_of(@folder, end, extent, bay) called
    }
  }

  claim before bucket.events_of(_, end, extent, _) {
    bucket.events_of(_, end, _, _) never called
      and @listed is some(listed)
      and listed.buckets.get(end) == extent
  }

  // The result is exactly the visible events that were found there, in order.
  claim if succeeds { is_permutation(result.events, found_after(@horizon)) }
  claim if succeeds {
    every i in 1..result.events.size {
      (result.events[i - 1].at, result.events[i - 1].id)
        <= (result.events[i].at, result.events[i].id)
    }
  }

  claim if succeeds { event.is_in_time_order(result.events) }

  // A lookup that lacks a bucket never passes for a whole one.
  claim if succeeds { result.damaged.is_empty() == bucket.events_of never failed }
  claim never uses files except [files.read]

  var events = List<Event>(), damaged = List<Damaged>()
  listed = @listed else fail catalog.damaged()
  for end, extent in listed.buckets {
    invariant events == found_after(@horizon)

    if expiry.is_spent(end, @horizon) { continue }
    found = bucket.events_of(@folder, end, extent, bay) catch Damaged(damage) {
      damaged.push(damage)
      continue
    }

    events.append(found.filter(each => expiry.is_visible(each.expires, @horizon)))
  }

  events.sort_by(each => (each.at, each.id))
  Lookup { events, damaged }
}

// Deletes the spent buckets, and returns how many there were. It also frees what unfinished adds
// left behind. It needs no room, so that it can free a full disk, and so it leaves the next add to
// drop spent buckets from the catalog.
pub fn Store.purge(edit self) -> Size {
  claim before bucket.remove(_, end) {
    every expires: Moment {
      if expiry.bucket_end(expires) == end { expires <= old @horizon }
    }
  }

  claim before bucket.trim(folder, end, extent) {
    old @listed is some(listed) and folder == old @folder and extent == listed.committed(end)
  }

  // It never deletes or cuts a file that an add couldn't have made.
  claim before bucket.remove(_, end) { expiry.bucket_end(end) == end }
  claim before bucket.trim(_, end, _) { expiry.bucket_end(end) == end }

  // Every spent bucket that it finds is removed, durably.
  claim if succeeds {
    any bucket.on_disk(folder) returned ends {
      folder == @folder
        and every end in ends { end > @horizon or bucket.remove(@folder, end) returned _ }
    }
  }

  claim if succeeds {
    after bucket.remove(_, _) returned _ { bucket.sync_removals(@folder) returned _ }
  }

  spent = bucket.on_disk(@folder).filter(end => expiry.is_spent(end, @horizon))
  for count, end in spent {
    invariant every done in spent[..count] { bucket.remove(@folder, done) returned _ }

    bucket.remove(@folder, end)
  }

  bucket.sync_removals(@folder)
  catalog.remove_unfinished_saves(@folder)

  listed = @listed else fail catalog.damaged()
  for end in bucket.on_disk(@folder) { bucket.trim(@folder, end, listed.committed(end)) }
  spent.size
}
